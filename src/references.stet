// References in a section's text. A reference is a section sign and a number, as in §4.2.

pub const sign = "§"

// What stands in for each reference's number. It reads as a number too, so no other text in a
// wording can be mistaken for a blank.
const blank = "0"

const digits = ascii_set("0123456789")

// Returns the number that `text` begins with, such as "4.2" of "4.2. Then", or "" if it has none.
pub fn leading_number(text: Str) -> Str {
  var end = text.skip(0, digits)
  while end > 0 and text.get(end) == '.' and text.get(end + 1) is some(next) and next.is_digit() {
    end = text.skip(end + 1, digits)
  }

  text[..end]
}

// Copies `text`, with each reference's number replaced by what `replacement` returns for it.
fn replace_numbers(text: Str, replacement: fn(Str) -> Text) -> Text {
  var output = "", rest = text
  while rest.find_bytes(sign) is some(at) {
    output.add(rest[..at + sign.size])
    rest = rest[at + sign.size..]
    number = leading_number(rest)
    if not number.is_empty() { output.add(replacement(number)) }
    rest = rest[number.size..]
  }

  output + rest
}

// Returns the text's wording, in which every reference is blank, and the numbers that it referred
// to.
pub fn split(text: Str) -> (Text, List<Text>) {
  var targets = List<Text>()
  wording = replace_numbers(text, number => {
    targets.push(number)
    blank
  })

  (wording, targets)
}

pub fn count(text: Str) -> Size { split(text).1.size }

// Undoes `split`.
pub fn fill(wording: Str, targets: [Text]) -> Text {
  require count(wording) <= targets.size

  var used = 0
  replace_numbers(wording, _ => {
    used += 1
    targets[used - 1]
  })
}

expect split("See §4.2, §10. Or § 3 and §§7.")
  == ("See §0, §0. Or § 3 and §§0.", ["4.2", "10", "7"])

expect split("§0 §1..2 §.5") == ("§0 §0..2 §.5", ["0", "1"])
expect fill("See §0 and §0.", ["2.1", "3"]) == "See §2.1 and §3."
