part of references

spec fn has_reference_at(text: [u8], at: Int) -> Bool {
  0 <= at <= text.size and begins_reference(text[at..], is_alphanumeric_at(text, at - 1))
}

spec fn blanked_from(text: [u8], at: Int) -> [u8] {
  if 0 <= at <= text.size { blanked_rest(text[at..], is_alphanumeric_at(text, at - 1)) } else { [] }
}

spec fn cited_from(text: [u8], at: Int, offset: Int) -> [Citation] {
  if 0 <= at <= text.size {
    cited_rest(text[at..], is_alphanumeric_at(text, at - 1), offset)
  } else {
    []
  }
}

// Text before the next reference is left as it is.
proof fn skips_plain_text(text: [u8], from: Int, to: Int, offset: Int) {
  require 0 <= from <= to <= text.size, every at in from..to { not has_reference_at(text, at) }
  decreases to - from
  claim blanked_from(text, from) == text[from..to] + blanked_from(text, to)
  claim cited_from(text, from, offset) == cited_from(text, to, offset + to - from)

  if from == to { return }

  skips_plain_text(text, from + 1, to, offset + 1)
}

spec fn Found.is_in(self, text: [u8]) -> Bool {
  has_reference_at(text, @at)
    and @kind == kind_of(text[@at..])
    and @start == @at + lead_size(text[@at..])
    and @end == @start + number_size(text[@start..])
}

proof fn reads_reference(text: [u8], from: Int, found: Found, offset: Int) {
  require 0 <= from <= found.at, found.is_in(text)
  require every at in from..found.at { not has_reference_at(text, at) }

  spec blank_at = offset + found.start - from
  claim from <= found.start < found.end <= text.size
  claim blanked_from(text, from)
    == text[from..found.start] + found.kind.blank + blanked_from(text, found.end)
  claim cited_from(text, from, offset)
    == [Citation { kind: found.kind, number: text[found.start..found.end], at: blank_at }]
      + cited_from(text, found.end, blank_at + 1)

  skips_plain_text(text, from, found.at, offset)
}

// Whether two texts are the same until two bytes into a lead that begins at `at`.
spec fn agree_until_lead(first: [u8], second: [u8], at: Int) -> Bool {
  0 <= at
    and at + 2 <= first.size
    and at + 2 <= second.size
    and (every index in 0..at + 2 { first[index] == second[index] })
    and (first[at], first[at + 1]) is (0xc2, 0xa7) | ('A', 'n') | ('T', 'a') | ('F', 'i')
}

// Reading a lead and its number never looks further than that.
proof fn number_stops_at_lead(first: [u8], second: [u8], at: Int) {
  require at > 0, agree_until_lead(first, second, at)

  spec lead = lead_size(first)
  spec size = number_size(first[lead..])
  claim kind_of(second) == kind_of(first) and lead_size(second) == lead and lead <= at
  claim number_size(second[lead..]) == size and lead + size <= at
  claim goes_on(second[lead..][size..]) == goes_on(first[lead..][size..])
  claim begins_annex(second) == begins_annex(first)

  prove kind_of(second) == kind_of(first)
}

// Nor does reading a reference, except to see whether that lead begins a reference to an annex.
proof fn stops_at_lead(first: [u8], second: [u8], at: Int, is_joined: Bool) {
  require at > 0, agree_until_lead(first, second, at)
  require begins_annex(first[at..]) == begins_annex(second[at..])

  spec lead = lead_size(first)
  spec size = number_size(first[lead..])
  claim kind_of(second) == kind_of(first) and lead_size(second) == lead and lead <= at
  claim number_size(second[lead..]) == size and lead + size <= at
  claim begins_reference(second, is_joined) == begins_reference(first, is_joined)

  number_stops_at_lead(first, second, at)
  owner = lead + size + 4
  if not appears_at(first[lead..][size..], " of ", 0) { return }
  if owner < at {
    number_stops_at_lead(first[owner..], second[owner..], at - owner)
  }
}

proof fn reads_parts(kind: Kind, lead: [u8], number: [u8], after: [u8], is_joined: Bool) {
  require is_reference([], kind, lead, number, after), kind == :sign or not is_joined

  spec text = lead + number + after
  claim kind_of(text) == kind and lead_size(text) == lead.size
  claim text[lead.size..] == number + after and number_size(number + after) == number.size
  claim begins_reference(text, is_joined) and begins_annex(text) == (kind == :annex)
}

proof fn reads_blank(kind: Kind, lead: [u8], is_joined: Bool) {
  require is_lead(lead, kind), kind == :sign or not is_joined

  spec text = lead + kind.blank
  claim kind_of(text) == kind and lead_size(text) == lead.size
  claim text[lead.size..] == kind.blank and number_size(kind.blank) == 1
  claim begins_reference(text, is_joined) and begins_annex(text) == (kind == :annex)
}

// A lead keeps what's before it from being read with what's after it.
proof fn reads_each_side(
  before: [u8],
  is_joined: Bool,
  offset: Int,
  kind: Kind,
  lead: [u8],
  number: [u8],
  after: [u8],
) {
  require is_reference(before, kind, lead, number, after)
  require not (before.is_empty() and is_joined and kind != :sign)
  decreases before.size

  spec text = before + lead + number + after
  spec head = before + lead + kind.blank
  spec wording = blanked_rest(head, is_joined)
  spec citations = cited_rest(head, is_joined, offset)
  spec at = offset + wording.size - 1
  claim wording.last() == kind.blank[0] and not citations.is_empty()
  claim blanked_rest(text, is_joined) == wording + blanked_rest(after, true)
  claim cited_rest(text, is_joined, offset)
    == all_but_last(citations) + [Citation { kind, number, at }] + cited_rest(after, true, at + 1)

  if before.is_empty() {
    reads_blank(kind, lead, is_joined)
    reads_parts(kind, lead, number, after, is_joined)
    return
  }

  reads_blank(kind, lead, false)
  reads_parts(kind, lead, number, after, false)
  prove head[before.size..] == lead + kind.blank and text[before.size..] == lead + number + after
  stops_at_lead(head, text, before.size, is_joined)
  if not begins_reference(text, is_joined) {
    prove text[1..] == before[1..] + lead + number + after
      and head[1..] == before[1..] + lead + kind.blank
    reads_each_side(
      before[1..],
      is_alphanumeric_at(before, 0),
      offset + 1,
      kind,
      lead,
      number,
      after,
    )
    return
  }

  start = lead_size(text)
  size = number_size(text[start..])
  rest = before[start + size..]
  prove is_in_number(text[start..], size - 1)
  prove is_alphanumeric_at(before, start + size - 1)
  prove text[start..][size..] == rest + lead + number + after
  prove head[start..][size..] == rest + lead + kind.blank
  prove text[..start] == head[..start] and text[start..][..size] == head[start..][..size]
  reads_each_side(rest, true, offset + start + 1, kind, lead, number, after)
}

// How much text comes before its first reference.
spec fn plain_size(text: [u8], is_joined: Bool) -> Int {
  decreases text.size
  claim result >= 0

  if text.is_empty() or begins_reference(text, is_joined) { return 0 }
  1 + plain_size(text[1..], is_alphanumeric_at(text, 0))
}

proof fn keeps_plain_text(text: [u8], is_joined: Bool) {
  decreases text.size

  spec wording = blanked_rest(text, is_joined)
  claim wording == text or agree_until_lead(text, wording, plain_size(text, is_joined))

  if text.is_empty() or begins_reference(text, is_joined) { return }

  keeps_plain_text(text[1..], is_alphanumeric_at(text, 0))
}

// Whatever let a reference end just before a text, does so before its wording.
proof fn keeps_ending(after: [u8]) {
  spec wording = blanked_rest(after, true)
  claim wording.get(0) == after.get(0) and goes_on(wording) == goes_on(after)
  claim (wording.get(0) == '.' and is_digit_at(wording, 1))
    == (after.get(0) == '.' and is_digit_at(after, 1))

  keeps_plain_text(after, true)
}

// A reference's wording begins with a reference to an annex just when it's one.
proof fn keeps_annex(text: [u8], is_joined: Bool) {
  require begins_reference(text, is_joined)
  claim begins_annex(blanked_rest(text, is_joined)) == begins_annex(text)

  kind = kind_of(text) else return
  rest = text[lead_size(text)..]
  after = rest[number_size(rest)..]
  if kind != :annex { return }
  keeps_ending(after)
  reads_parts(kind, text[..lead_size(text)], kind.blank, blanked_rest(after, true), is_joined)
}

// So does the wording of a text's first reference, wherever that is.
proof fn keeps_first_annex(text: [u8], is_joined: Bool) {
  decreases text.size

  spec wording = blanked_rest(text, is_joined)
  spec at = plain_size(text, is_joined)
  claim at <= text.size and at <= wording.size
  claim begins_annex(wording[at..]) == begins_annex(text[at..])

  if text.is_empty() { return }
  if begins_reference(text, is_joined) {
    keeps_annex(text, is_joined)
    return
  }

  keeps_first_annex(text[1..], is_alphanumeric_at(text, 0))
}

proof fn keeps_of_annex(after: [u8]) {
  require appears_at(after, " of ", 0), begins_annex(after[4..])

  spec wording = blanked_rest(after, true)
  claim appears_at(wording, " of ", 0) and begins_annex(wording[4..])

  skips_plain_text(after, 1, 4, 0)
  prove wording == after[..4] + blanked_rest(after[4..], false)
  keeps_annex(after[4..], false)
}

// A wording begins with a reference just when its text does, and then with the same lead.
proof fn reads_as_its_text(text: [u8], is_joined: Bool) {
  spec wording = blanked_rest(text, is_joined)
  claim begins_reference(wording, is_joined) == begins_reference(text, is_joined)
  claim if begins_reference(text, is_joined) {
    kind_of(wording) == kind_of(text) and lead_size(wording) == lead_size(text)
  }

  if not begins_reference(text, is_joined) {
    keeps_plain_text(text, is_joined)
    keeps_first_annex(text, is_joined)
    if wording != text {
      stops_at_lead(text, wording, plain_size(text, is_joined), is_joined)
    }

    return
  }

  kind = kind_of(text) else return
  rest = text[lead_size(text)..]
  after = rest[number_size(rest)..]

  // What comes after it doesn't make it text in the wording either, even if that's an annex.
  keeps_ending(after)
  if appears_at(after, " of ", 0) and begins_annex(after[4..]) { keeps_of_annex(after) }
  reads_parts(kind, text[..lead_size(text)], kind.blank, blanked_rest(after, true), is_joined)
}

proof fn reads_alike(first: [u8], second: [u8], is_joined: Bool, offset: Int) {
  require blanked_rest(first, is_joined) == blanked_rest(second, is_joined)
  decreases first.size
  claim are_alike(cited_rest(first, is_joined, offset), cited_rest(second, is_joined, offset))
  claim if cited_rest(first, is_joined, offset) == cited_rest(second, is_joined, offset) {
    first == second
  }

  reads_as_its_text(first, is_joined)
  reads_as_its_text(second, is_joined)
  if first.is_empty() or second.is_empty() { return }

  if not begins_reference(first, is_joined) {
    reads_alike(first[1..], second[1..], is_alphanumeric_at(first, 0), offset + 1)
    return
  }

  start = lead_size(first)
  first_size = number_size(first[start..])
  second_size = number_size(second[start..])
  first_after = first[start..][first_size..]
  second_after = second[start..][second_size..]
  reads_alike(first_after, second_after, true, offset + start + 1)
}

// Spaces and line ends at the end of what comes after a reference aren't what makes it one.
pub proof fn ignores_last_spaces(kind: Kind, after: [u8], end: Int) {
  require 0 <= end <= after.size, not is_made_text(kind, after)
  require every at in end..after.size { after[at] is '\r' | '\n' | ' ' | '\t' }
  claim not is_made_text(kind, after[..end])
}
