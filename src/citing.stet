// What a reference is, as README.md has it. Only claims use this.
part of references

// A number is a run of digits, and of dots that have a digit after them. It begins with a digit, or
// with a capital that no letter or digit follows.
pub spec fn is_in_number(text: [u8], at: Int) -> Bool {
  is_digit_at(text, at)
    or (at > 0 and text.get(at) == '.' and is_digit_at(text, at + 1))
    or (at == 0 and is_capital_at(text, 0) and not is_alphanumeric_at(text, 1))
}

pub spec fn is_digit_at(text: [u8], at: Int) -> Bool {
  0 <= at < text.size and '0' <= text[at] <= '9'
}

pub spec fn is_capital_at(text: [u8], at: Int) -> Bool {
  0 <= at < text.size and 'A' <= text[at] <= 'Z'
}

pub spec fn is_alphanumeric_at(text: [u8], at: Int) -> Bool {
  0 <= at < text.size and text[at] is '0'..='9' | 'A'..='Z' | 'a'..='z'
}

// The size of the number that `text` begins with.
pub spec fn number_size(text: [u8]) -> Int { number_end(text, 0) }

pub spec fn number_end(text: [u8], from: Int) -> Int {
  require 0 <= from <= text.size
  decreases text.size - from
  claim from <= result <= text.size and not is_in_number(text, result)
  claim every at in from..result { is_in_number(text, at) }

  if is_in_number(text, from) { number_end(text, from + 1) } else { from }
}

// Whether `text` is one whole number, such as "4.2" or "A.1".
pub spec fn is_number(text: [u8]) -> Bool { 0 < number_size(text) == text.size }

// Whether a number has the form that this kind of reference takes.
pub spec fn is_number_of(kind: Kind, number: [u8]) -> Bool {
  match kind {
    :sign => true
    :annex => is_capital_at(number, 0)
    :table | :figure => {
      // It's digits, which may come after a capital and a dot.
      start = if is_capital_at(number, 0) { 2 } else { 0 }
      start < number.size and every at in start..number.size { is_digit_at(number, at) }
    }
  }
}

pub spec fn space_size(text: [u8], at: Int) -> Int {
  if appears_at(text, " ", at) { 1 } else if appears_at(text, "\u{a0}", at) { 2 } else { 0 }
}

// The kind of the lead that `text` begins with, if it begins with one.
pub spec fn kind_of(text: [u8]) -> Kind? {
  if appears_at(text, "§", 0) { return :sign }
  if appears_at(text, "Annex", 0) and space_size(text, 5) > 0 { return :annex }
  if appears_at(text, "Table", 0) and space_size(text, 5) > 0 { return :table }
  if appears_at(text, "Figure", 0) and space_size(text, 6) > 0 { return :figure }
  none
}

// The size of the longest lead that `text` begins with, or 0 if it doesn't begin with one.
pub spec fn lead_size(text: [u8]) -> Int {
  claim 0 <= result <= text.size

  kind = kind_of(text) else return 0
  kind.word.size + space_size(text, kind.word.size)
}

// Whether `text` is one whole lead of this kind.
pub spec fn is_lead(text: [u8], kind: Kind) -> Bool {
  kind_of(text) == kind and lead_size(text) == text.size
}

// Whether `text`, coming after a word and its number, goes on with an ASCII letter or with `-` and
// a digit, or cites another document.
pub spec fn goes_on(text: [u8]) -> Bool {
  (is_alphanumeric_at(text, 0) and not is_digit_at(text, 0))
    or (text.get(0) == '-' and is_digit_at(text, 1))
    or (appears_at(text, " of ", 0) and is_capital_at(text, 4))
}

// Whether `text` begins with `Annex` and a lettered number that nothing after it makes text.
pub spec fn begins_annex(text: [u8]) -> Bool {
  rest = text[lead_size(text)..]
  size = number_size(rest)
  kind_of(text) == :annex and size > 0 and is_capital_at(rest, 0) and not goes_on(rest[size..])
}

// Whether `after` makes text of a word and its number. A table or a figure of an annex is this
// draft's own, as in "Table A.1 of Annex A".
pub spec fn is_made_text(kind: Kind, after: [u8]) -> Bool {
  goes_on(after)
    and not (kind is :table | :figure and appears_at(after, " of ", 0) and begins_annex(after[4..]))
}

// `is_joined` says that an ASCII letter or digit comes just before `text`.
pub spec fn begins_reference(text: [u8], is_joined: Bool) -> Bool {
  kind = kind_of(text) else return false
  rest = text[lead_size(text)..]
  size = number_size(rest)
  size > 0
    and is_number_of(kind, rest[..size])
    and (kind == :sign or not (is_joined or is_made_text(kind, rest[size..])))
}

// The text with a blank for each reference's number, and every other byte as it was.
pub spec fn blanked(text: [u8]) -> [u8] { blanked_rest(text, false) }

pub spec fn blanked_rest(text: [u8], is_joined: Bool) -> [u8] {
  decreases text.size

  if text.is_empty() { return [] }
  if begins_reference(text, is_joined) and kind_of(text) is some(kind) {
    rest = text[lead_size(text)..]
    return text[..lead_size(text)] + kind.blank + blanked_rest(rest[number_size(rest)..], true)
  }

  [text[0]] + blanked_rest(text[1..], is_alphanumeric_at(text, 0))
}

pub spec fn name_of(reference: Reference) -> [u8] {
  match reference.kind {
    :sign => "§" + reference.number.bytes
    :annex => "Annex " + reference.number.bytes
    :table => "Table " + reference.number.bytes
    :figure => "Figure " + reference.number.bytes
  }
}

// `at` is where its blank is in the wording.
pub spec data Citation { kind: Kind, number: List<u8>, at: Int }

pub spec fn Reference.citation(self) -> Citation {
  Citation { kind: @kind, number: @number.bytes, at: @at }
}

// Each reference in the text, in order.
pub spec fn cited(text: [u8]) -> [Citation] { cited_rest(text, false, 0) }

// `offset` is how much wording comes before the text.
pub spec fn cited_rest(text: [u8], is_joined: Bool, offset: Int) -> [Citation] {
  decreases text.size

  if text.is_empty() { return [] }
  if begins_reference(text, is_joined) and kind_of(text) is some(kind) {
    rest = text[lead_size(text)..]
    size = number_size(rest)
    at = offset + lead_size(text)
    return [Citation { kind, number: rest[..size], at }] + cited_rest(rest[size..], true, at + 1)
  }

  cited_rest(text[1..], is_alphanumeric_at(text, 0), offset + 1)
}

// Whether these make a reference when they're put together.
pub spec fn is_reference(before: [u8], kind: Kind, lead: [u8], number: [u8], after: [u8]) -> Bool {
  is_joined = is_alphanumeric_at(before, before.size - 1)
  is_lead(lead, kind)
    and is_number(number)
    and is_number_of(kind, number)
    and not continues_number(number, after)
    and (kind == :sign or not (is_joined or is_made_text(kind, after)))
}

// Whether `after` would be read as more of the number, or would make a word of its one letter.
pub spec fn continues_number(number: [u8], after: [u8]) -> Bool {
  is_digit_at(after, 0)
    or (after.get(0) == '.' and is_digit_at(after, 1))
    or (is_capital_at(number, number.size - 1) and is_alphanumeric_at(after, 0))
}

// However a reference is spelled and wherever it stands, its number is blanked, and is cited.
pub proof fn any_number_is_blanked(
  before: [u8],
  kind: Kind,
  lead: [u8],
  number: [u8],
  after: [u8],
) {
  require is_reference(before, kind, lead, number, after)

  spec text = before + lead + number + after

  // What's before it is read the same whatever its number is, and whatever comes after it.
  spec head = before + lead + kind.blank
  spec at = blanked(head).size - 1
  claim blanked(head).last() == kind.blank[0]
  claim blanked(text) == blanked(head) + blanked_rest(after, true)
  claim cited(text)
    == all_but_last(cited(head)) + [Citation { kind, number, at }] + cited_rest(after, true, at + 1)

  reads_each_side(before, false, 0, kind, lead, number, after)
}

pub spec fn all_but_last(citations: [Citation]) -> [Citation] {
  citations[..max(citations.size - 1, 0)]
}

// Blanking hides nothing but the numbers: texts that differ in any other byte are blanked
// differently.
pub proof fn only_numbers_are_blanked(first: [u8], second: [u8]) {
  require blanked(first) == blanked(second)
  claim are_alike(cited(first), cited(second))
  claim if cited(first) == cited(second) { first == second }

  reads_alike(first, second, false, 0)
}

// Whether two lists have the same kinds of reference in the same places.
pub spec fn are_alike(first: [Citation], second: [Citation]) -> Bool {
  first.size == second.size
    and every index, it in first { it.kind == second[index].kind and it.at == second[index].at }
}
