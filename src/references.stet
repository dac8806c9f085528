// References in a section's text. A reference is a section sign and a number, as in §4.2. One space
// or no-break space may come between them.
part proofs/references

pub const sign = "§"

// What stands in for each reference's number. It reads as a number too, so no other text in a
// wording can be mistaken for a blank.
const blank = "0"

const no_break_space = "\u{a0}"
const digits = ascii_set("0123456789")

// Returns the number that `text` begins with, such as "4.2" of "4.2. Then" or "A.1" of "A.1)", or
// "" if it has none.
pub fn leading_number(text: Str) -> Str {
  claim result == text.bytes[..number_size(text)]

  has_letter = text.get(0) is some('A'..='Z') and not is_alphanumeric(text, 1)
  var end = if has_letter { 1 } else { text.skip(0, digits) }
  while end > 0 and text.get(end) == '.' and text.get(end + 1) is some(next) and next.is_digit() {
    invariant every at in 0..end { is_in_number(text, at) }
    invariant end == text.size or not text[end].is_digit()

    end = text.skip(end + 1, digits)
  }

  text[..end]
}

pub fn is_lettered(number: Str) -> Bool { number.get(0) is some('A'..='Z') }

fn is_alphanumeric(text: [u8], at: Int) -> Bool {
  text.get(at) is some(byte) and (byte.is_letter() or byte.is_digit())
}

// A text that's cut at its first sign. `before` ends with the sign or the space after it, and
// `number` may be "".
data Cut { before: Str, number: Str, after: Str }

fn cut_at_sign(text: Str) -> Cut? {
  claim if result is some(cut) {
    blanked(text)
      == cut.before + (if cut.number.is_empty() { "" } else { "0" }) + blanked(cut.after)
  } else {
    blanked(text) == text
  }

  claim if result is some(cut) {
    if cut.number.is_empty() {
      cited(text) == cited(cut.after)
    } else {
      cited(text) == [cut.number.bytes] + cited(cut.after)
    }
  } else {
    cited(text).is_empty()
  }

  at = text.find_bytes(sign) else return none

  proof skips_plain_text(text, at)
  after_sign = text[at + sign.size..]
  rest = after_sign.strip_prefix(" ") else after_sign.trim_prefix(no_break_space)
  number = leading_number(rest)
  Cut { before: text[..text.size - rest.size], number, after: rest[number.size..] }
}

// Returns the text's wording, in which every reference is blank, and the numbers that it referred
// to.
pub fn split(text: Str) -> (Text, List<Text>) {
  claim result.0 == blanked(text)
  claim result.1.map(target => target.bytes) == cited(text)

  var wording = "", targets = List<Text>(), rest = text
  while cut_at_sign(rest) is some(cut) {
    // What's done and what's left make up the whole.
    invariant wording + blanked(rest) == blanked(text)
    invariant targets.map(target => target.bytes) + cited(rest) == cited(text)

    wording.add(cut.before)
    if not cut.number.is_empty() {
      wording.add(blank)
      targets.push(cut.number)
    }

    rest = cut.after
  }

  (wording + rest, targets)
}

pub fn count(text: Str) -> Size { split(text).1.size }

// Undoes `split`.
pub fn fill(wording: Str, targets: [Text]) -> Text {
  require count(wording) <= targets.size

  var text = "", used = 0, rest = wording
  while cut_at_sign(rest) is some(cut) {
    text.add(cut.before)
    if not cut.number.is_empty() {
      text.add(targets[used])
      used += 1
    }

    rest = cut.after
  }

  text + rest
}

// ## What the claims mean

// A number is a run of digits, and of dots that have a digit after them. It begins with a digit, or
// with a capital that no letter or digit follows.
pub spec fn is_in_number(text: [u8], at: Int) -> Bool {
  is_digit_at(text, at)
    or (at > 0 and text.get(at) == '.' and is_digit_at(text, at + 1))
    or (at == 0 and is_capital_at(text, 0) and not is_alphanumeric_at(text, 1))
}

pub spec fn is_digit_at(text: [u8], at: Int) -> Bool {
  0 <= at < text.size and '0' <= text[at] <= '9'
}

pub spec fn is_capital_at(text: [u8], at: Int) -> Bool {
  0 <= at < text.size and 'A' <= text[at] <= 'Z'
}

pub spec fn is_alphanumeric_at(text: [u8], at: Int) -> Bool {
  0 <= at < text.size and text[at] is '0'..='9' | 'A'..='Z' | 'a'..='z'
}

// The size of the number that `text` begins with.
pub spec fn number_size(text: [u8]) -> Int { number_end(text, 0) }

pub spec fn number_end(text: [u8], from: Int) -> Int {
  require 0 <= from <= text.size
  decreases text.size - from
  claim from <= result <= text.size and not is_in_number(text, result)
  claim every at in from..result { is_in_number(text, at) }

  if is_in_number(text, from) { number_end(text, from + 1) } else { from }
}

// What comes before a reference's number: a sign, and perhaps one space or no-break space.
pub spec fn is_lead(text: [u8]) -> Bool { text == "§" or text == "§ " or text == "§\u{a0}" }

// The size of the longest lead that `text` begins with, or 0 if it doesn't begin with a sign.
pub spec fn lead_size(text: [u8]) -> Int {
  claim 0 <= result <= text.size and (result == 0 or is_lead(text[..result]))

  if not appears_at(text, "§", 0) { return 0 }
  if appears_at(text, " ", 2) { 3 } else if appears_at(text, "\u{a0}", 2) { 4 } else { 2 }
}

// The text with 0 for each reference's number, and every other byte as it was.
pub spec fn blanked(text: [u8]) -> [u8] {
  decreases text.size

  if text.is_empty() { return [] }
  if lead_size(text) == 0 { return [text[0]] + blanked(text[1..]) }
  lead = text[..lead_size(text)]
  rest = text[lead.size..]
  size = number_size(rest)
  if size == 0 { lead + blanked(rest) } else { lead + "0" + blanked(rest[size..]) }
}

// The number of each reference in the text, in order.
pub spec fn cited(text: [u8]) -> [[u8]] {
  decreases text.size

  if text.is_empty() { return [] }
  if lead_size(text) == 0 { return cited(text[1..]) }
  rest = text[lead_size(text)..]
  size = number_size(rest)
  if size == 0 { cited(rest) } else { [rest[..size]] + cited(rest[size..]) }
}

// Whether `text` is one whole number, such as "4.2".
pub spec fn is_number(text: [u8]) -> Bool { 0 < number_size(text) == text.size }

// Whether `text` would be read as more of a number that came just before it.
pub spec fn continues_number(text: [u8]) -> Bool {
  is_digit_at(text, 0) or (text.get(0) == '.' and is_digit_at(text, 1))
}

// However a reference is spelled and wherever it stands, its number is blanked, and is cited.
pub proof fn any_number_is_blanked(before: [u8], lead: [u8], number: [u8], after: [u8]) {
  require is_lead(lead), is_number(number), not continues_number(after)
  claim blanked(before + lead + number + after) == blanked(before) + lead + "0" + blanked(after)
  claim cited(before + lead + number + after) == cited(before) + [number] + cited(after)

  reads_each_side(before, lead + number + after)

  prove lead_size(lead + number + after) == lead.size
  prove number_size(number + after) == number.size
}

// Blanking hides nothing but the numbers: texts that differ in any other byte are blanked
// differently.
pub proof fn only_numbers_are_blanked(first: [u8], second: [u8]) {
  require blanked(first) == blanked(second)
  claim cited(first).size == cited(second).size
  claim if cited(first) == cited(second) { first == second }

  restores(first)
  restores(second)
}

expect split("See §4.2, §10. Or § 3 and §§7.")
  == ("See §0, §0. Or § 0 and §§0.", ["4.2", "10", "3", "7"])

expect split("§\u{a0}1 §  2 §\t3 § \u{a0}4 §\n5 §§ 6-7 § ")
  == ("§\u{a0}0 §  2 §\t3 § \u{a0}4 §\n5 §§ 0-7 § ", ["1", "6"])

expect split("§0 §1..2 §.5") == ("§0 §0..2 §.5", ["0", "1"])

expect split("§A, § B.1.2x, §C.D and §Z..1")
  == ("§0, § 0x, §0.D and §0..1", ["A", "B.1.2", "C", "Z"])

expect split("§ABNF §A1 §Ab §a §É") == ("§ABNF §A1 §Ab §a §É", [])
expect fill("See §0 and §0.", ["2.1", "3"]) == "See §2.1 and §3."
