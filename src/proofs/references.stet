part of references

// Text before the first sign is left as it is.
proof fn skips_plain_text(text: [u8], size: Int) {
  require 0 <= size <= text.size, every at in 0..size { not appears_at(text, "§", at) }
  decreases size
  claim blanked(text) == text[..size] + blanked(text[size..])
  claim cited(text) == cited(text[size..])

  if size > 0 { skips_plain_text(text[1..], size - 1) }
}

// No reference or number runs on past a sign.
proof fn blanks_each_side(before: [u8], after: [u8]) {
  decreases before.size
  claim blanked(before + ("§" + after)) == blanked(before) + blanked("§" + after)

  tail = "§" + after
  if before.is_empty() { return }

  if not appears_at(before, "§", 0) {
    blanks_each_side(before[1..], after)
    return
  }

  rest = before[2..]
  size = number_size(rest)
  prove number_size(rest + tail) == size
  blanks_each_side(rest[size..], after)
}

// Puts the numbers back in a wording's blanks.
spec fn restored(wording: [u8], numbers: [[u8]]) -> [u8] {
  decreases wording.size

  if wording.is_empty() { return [] }
  if not appears_at(wording, "§", 0) { return [wording[0]] + restored(wording[1..], numbers) }
  if wording.get(2) != '0' or numbers.is_empty() { return "§" + restored(wording[2..], numbers) }
  "§" + numbers[0] + restored(wording[3..], numbers[1..])
}

spec fn count_blanks(wording: [u8]) -> Int {
  decreases wording.size

  if wording.is_empty() { return 0 }
  if not appears_at(wording, "§", 0) { return count_blanks(wording[1..]) }
  if wording.get(2) != '0' { count_blanks(wording[2..]) } else { 1 + count_blanks(wording[3..]) }
}

proof fn restores(text: [u8]) {
  decreases text.size
  claim restored(blanked(text), cited(text)) == text
  claim count_blanks(blanked(text)) == cited(text).size

  if text.is_empty() { return }
  if not appears_at(text, "§", 0) {
    prove not appears_at(blanked(text), "§", 0)
    prove blanked(text)[1..] == blanked(text[1..])
    restores(text[1..])
    return
  }

  rest = text[2..]
  size = number_size(rest)
  restores(rest[size..])
}
