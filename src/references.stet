// References in a section's text. A reference is a lead and a number, as in §4.2 or Table 3. A lead
// is a sign or a word, and then one space or no-break space, which a sign can do without.
part citing, proofs/references

pub const sign = "§"

// `blank` stands in for the number in a wording. It reads as a number of its kind too, so no other
// text in a wording can be mistaken for a blank.
pub table Kind | word: Str | blank: Str | noun: Str | is_of_section: Bool {
  sign         | "§"       | "0"        | "section" | true
  annex        | "Annex"   | "A"        | "section" | true
  table        | "Table"   | "0"        | "table"   | false
  figure       | "Figure"  | "0"        | "figure"  | false
}

// `at` is where its blank is in the wording. A caption begins as a reference to itself would, so
// its number is set aside in the same way, and it's marked `is_caption`.
pub data Reference { kind: Kind, number: Text, at: Size, is_caption: Bool = false }

// How a list names it, whatever space it was written with.
pub fn Reference.name(self) -> Text {
  claim result == name_of(self)

  if @kind == :sign { "{sign}{@number}" } else { "{@kind.word} {@number}" }
}

const no_break_space = "\u{a0}"
const digits = ascii_set("0123456789")
const begins_no_lead = ascii_set_where(byte => byte is not 'A' | 'F' | 'T')

// Returns the number that `text` begins with, such as "4.2" of "4.2. Then" or "A.1" of "A.1)", or
// "" if it has none.
pub fn leading_number(text: Str) -> Str {
  claim result == text.bytes[..number_size(text)]

  has_letter = text.get(0) is some('A'..='Z') and not is_alphanumeric(text, 1)
  var end = if has_letter { 1 } else { text.skip(0, digits) }
  while end > 0 and text.get(end) == '.' and text.get(end + 1) is some(next) and next.is_digit() {
    invariant end == text.size or not text[end].is_digit()

    end = text.skip(end + 1, digits)
  }

  text[..end]
}

pub fn is_lettered(number: Str) -> Bool { number.get(0) is some('A'..='Z') }

fn is_alphanumeric(text: [u8], at: Int) -> Bool {
  text.get(at) is some(byte) and (byte.is_letter() or byte.is_digit())
}

// Returns the kind and the size of the lead that `text` begins with.
pub fn lead_of(text: [u8]) -> (Kind, Size)? {
  claim result?.0 == kind_of(text) and (result?.1 else 0) == lead_size(text)

  kind: Kind = match try text.first() {
    'A' => :annex
    'T' => :table
    'F' => :figure
    else => :sign
  }

  rest = try text.strip_prefix(kind.word)
  if rest.starts_with(" ") { return (kind, kind.word.size + 1) }
  if rest.starts_with(no_break_space) { return (kind, kind.word.size + no_break_space.size) }
  if kind == :sign { (kind, kind.word.size) } else { none }
}

// Whether what comes after a word and its number carries on from them, as in "Annex A-1" or
// "Annex A of RFC 9110".
fn runs_on(after: [u8]) -> Bool {
  claim result == goes_on(after)

  after.get(0) is some('A'..='Z' | 'a'..='z')
    or (after.get(0) == '-' and after.get(1) is some('0'..='9'))
    or (after.starts_with(" of ") and after.get(4) is some('A'..='Z'))
}

// Whether what comes after a number is " of " and a reference to an annex, which is this draft's.
fn is_of_annex(after: Str) -> Bool {
  claim result == (appears_at(after, " of ", 0) and begins_annex(after.bytes[4..]))

  owner = after.strip_prefix(" of ") else return false
  some((:annex, lead)) = lead_of(owner) else return false
  number = leading_number(owner[lead..])
  is_lettered(number) and not runs_on(owner.bytes[lead + number.size..])
}

// Whether what comes after a word and its number keeps them from being a reference.
fn makes_text(kind: Kind, after: Str) -> Bool {
  claim result == is_made_text(kind, after)

  runs_on(after) and (kind.is_of_section or not is_of_annex(after))
}

fn Kind.takes(self, number: Str) -> Bool {
  claim if is_number(number) { result == is_number_of(self, number) }

  match self {
    :sign => true
    :annex => is_lettered(number)
    :table | :figure if is_lettered(number) => number.size > 2 and not number.bytes[2..].has('.')
    :table | :figure => not number.has('.')
  }
}

// A reference that begins at `at` in its text, and whose number is from `start` to `end`.
data Found { kind: Kind, at: Size, start: Size, end: Size }

// Returns the reference that begins at `at`, if one does.
fn reference_at(text: Str, at: Size) -> Found? {
  require at < text.size
  claim (result is not none) == has_reference_at(text, at)
  claim if result is some(found) { found.at == at and found.is_in(text) }

  (kind, lead) = try lead_of(text.bytes[at..])
  start = at + lead
  number = leading_number(text[start..])
  end = start + number.size
  if number.is_empty() or not kind.takes(number) { return none }
  if kind != :sign and (is_alphanumeric(text, at - 1) or makes_text(kind, text[end..])) {
    return none
  }

  Found { kind, at, start, end }
}

// Skips to the next byte that a lead can begin with, or to the text's end.
fn next_initial(text: [u8], from: Size) -> Size {
  require from <= text.size
  claim from <= result <= text.size
  claim every at in from..result { text[at] is not 'A' | 'F' | 'T' | 0xc2 }

  var at = from
  loop {
    at = text.skip(at, begins_no_lead)
    if at == text.size or text[at] is 'A' | 'F' | 'T' | 0xc2 { return at }

    // A set can only skip ASCII. A sign's first byte is 0xc2.
    while at < text.size and text[at] >= 0x80 and text[at] != 0xc2 { at += 1 }
  }
}

// Returns the first reference that begins at or after `from`.
fn next_reference(text: Str, from: Size) -> Found? {
  require from <= text.size
  claim if result is some(found) { from <= found.at and found.is_in(text) }
  claim every at in from..(result?.at else text.size) { not has_reference_at(text, at) }

  var at = next_initial(text, from)
  while at < text.size {
    invariant from <= at and every earlier in from..at { not has_reference_at(text, earlier) }

    if reference_at(text, at) is some(found) { return found }
    at = next_initial(text, at + 1)
  }

  none
}

// Returns the text's wording, in which every reference is blank, and its references.
pub fn split(text: Str) -> (Text, List<Reference>) {
  claim result.0 == blanked(text)
  claim result.1.map(reference => reference.citation()) == cited(text)
  claim every reference in result.1 { not reference.is_caption }

  var wording = "", references = List<Reference>(), done: Size = 0
  wording.reserve(text.size)
  while next_reference(text, done) is some(found) {
    // What's done and what's left make up the whole.
    invariant done <= text.size and wording + blanked_from(text, done) == blanked(text)
    invariant references.map(it => it.citation()) + cited_from(text, done, wording.size)
      == cited(text)

    proof reads_reference(text, done, found, wording.size)
    wording.add(text[done..found.start])
    number = text[found.start..found.end]
    references.push(Reference { kind: found.kind, number, at: wording.size })
    wording.add(found.kind.blank)
    done = found.end
  }

  proof skips_plain_text(text, done, text.size, wording.size)
  (wording + text[done..], references)
}

// Undoes `split` for the part of a wording from `start` to `end`, given the references in that
// part.
pub fn fill(wording: Str, references: [Reference], start: Size, end: Size) -> Text {
  var text = "", done = start
  for reference in references {
    text.add(wording[done..reference.at])
    text.add(reference.number)
    done = reference.at + reference.kind.blank.size
  }

  text + wording[done..end]
}

// Returns the rest of a wording's line from `start`, filled with what `update` makes of each of its
// references.
pub fn fill_line(
  wording: Str,
  references: [Reference],
  start: Size,
  update: fn(Reference) -> Reference,
) -> Text {
  end = start + wording[start..].find_or_end('\n')
  fill(wording, in_line(wording, references, start).map(update), start, end)
}

// Returns the references in the rest of a wording's line from `start`.
pub fn in_line(wording: Str, references: [Reference], start: Size) -> [Reference] {
  end = start + wording[start..].find_or_end('\n')
  first = references.partition_point(it => it.at < start)
  references[first..references.partition_point(it => it.at < end)]
}
