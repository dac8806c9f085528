part of references

// Text before the first sign is left as it is.
proof fn skips_plain_text(text: [u8], size: Int) {
  require 0 <= size <= text.size, every at in 0..size { not appears_at(text, "§", at) }
  decreases size
  claim blanked(text) == text[..size] + blanked(text[size..])
  claim cited(text) == cited(text[size..])

  if size > 0 { skips_plain_text(text[1..], size - 1) }
}

// No reference or number runs on past a sign.
proof fn reads_each_side(before: [u8], after: [u8]) {
  require appears_at(after, "§", 0)
  decreases before.size
  claim blanked(before + after) == blanked(before) + blanked(after)
  claim cited(before + after) == cited(before) + cited(after)

  if before.is_empty() { return }

  prove lead_size(before + after) == lead_size(before)
  if lead_size(before) == 0 {
    reads_each_side(before[1..], after)
    return
  }

  rest = before[lead_size(before)..]
  size = number_size(rest)
  prove number_size(rest + after) == size
  reads_each_side(rest[size..], after)
}

// Puts the numbers back in a wording's blanks.
spec fn restored(wording: [u8], numbers: [[u8]]) -> [u8] {
  decreases wording.size

  if wording.is_empty() { return [] }
  if lead_size(wording) == 0 { return [wording[0]] + restored(wording[1..], numbers) }
  lead = wording[..lead_size(wording)]
  rest = wording[lead.size..]
  if rest.get(0) != '0' or numbers.is_empty() { return lead + restored(rest, numbers) }
  lead + numbers[0] + restored(rest[1..], numbers[1..])
}

spec fn count_blanks(wording: [u8]) -> Int {
  decreases wording.size

  if wording.is_empty() { return 0 }
  if lead_size(wording) == 0 { return count_blanks(wording[1..]) }
  rest = wording[lead_size(wording)..]
  if rest.get(0) != '0' { count_blanks(rest) } else { 1 + count_blanks(rest[1..]) }
}

// Blanking leaves a text's first two bytes alone, so what follows a sign is read as it was.
proof fn keeps_first_bytes(text: [u8]) {
  claim blanked(text).get(0) == text.get(0) and blanked(text).get(1) == text.get(1)
}

proof fn restores(text: [u8]) {
  decreases text.size
  claim restored(blanked(text), cited(text)) == text
  claim count_blanks(blanked(text)) == cited(text).size

  if text.is_empty() { return }

  keeps_first_bytes(text)
  keeps_first_bytes(text[lead_size(text)..])
  prove lead_size(blanked(text)) == lead_size(text)
  if lead_size(text) == 0 {
    prove blanked(text)[1..] == blanked(text[1..])
    restores(text[1..])
    return
  }

  rest = text[lead_size(text)..]
  size = number_size(rest)
  restores(rest[size..])
}
