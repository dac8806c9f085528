// The captions of tables and figures in a section's text, as in "Table 3: Sizes".
import ./blocks
import ./draft { Section }
import ./references { Reference }

const dash = " —"

// Returns a section's wording, and its references with its captions among them.
pub fn split(text: Str, is_front: Bool) -> (Text, List<Reference>) {
  claim result.0 == references.blanked(text)
  claim result.1.map(reference => reference.citation()) == references.cited(text)
  claim every reference in result.1 {
    reference.is_caption == is_caption(result.0, is_front, reference)
  }

  var (wording, found) = references.split(text)
  if is_front or found.all(reference => reference.kind.is_of_section) { return (wording, found) }

  blanks = Set.of(blanks_in(wording))
  for edit reference in found {
    reference.is_caption = not reference.kind.is_of_section and blanks.has(reference.at)
  }

  (wording, found)
}

// Returns where each caption's blank is. The wording's first line is the rest of a heading's.
fn blanks_in(wording: Str) -> List<Int> {
  claim result == caption_blanks(wording)

  var blanks = List<Int>(), fence: Str? = none, start = wording.find_or_end('\n') + 1
  while start < wording.size {
    invariant blanks + caption_blanks_from(wording, start, fence?.bytes) == caption_blanks(wording)

    line = wording[start..].cut('\n').0
    if fence is some(open) {
      if blocks.is_closed_by(open, line, is_last: false) { fence = none }
    } else {
      if blank_in(line) is some(at) { blanks.push(start + at) }
      fence = blocks.opened_by(line)
    }

    start += line.size + 1
  }

  blanks
}

fn blank_in(line: [u8]) -> Size? {
  claim result == if begins_caption(line) { some(references.lead_size(line)) } else { none }

  (kind, size) = try references.lead_of(line)
  rest = try line[size..].strip_prefix(kind.blank)
  if not kind.is_of_section and (rest.starts_with(":") or rest.starts_with(dash)) {
    size
  } else {
    none
  }
}

// Returns a caption's title, with what `update` makes of each reference in it.
pub fn title(section: Section, label: Reference, update: fn(Reference) -> Reference) -> Text {
  line = references.fill_line(
    section.wording,
    section.mentions,
    label.at + label.kind.blank.size,
    update,
  )
  (line.strip_prefix(":") else line.trim_prefix(dash)).trim()
}

// Returns the references in a caption's title.
pub fn cited_in_title(section: Section, label: Reference) -> [Reference] {
  references.in_line(section.wording, section.mentions, label.at + label.kind.blank.size)
}

// ## What the claims mean

pub spec fn is_caption(wording: [u8], is_front: Bool, reference: Reference) -> Bool {
  not is_front and reference.kind is :table | :figure and caption_blanks(wording).has(reference.at)
}

// Whether a line of a wording begins with `Table` or `Figure`, a space, a blank, and `:` or ` —`.
pub spec fn begins_caption(line: [u8]) -> Bool {
  at = references.lead_size(line)
  references.kind_of(line) is some(:table | :figure)
    and (appears_at(line, "0:", at) or appears_at(line, "0 —", at))
}

// Where the blanks are on such lines, apart from the first line and those in code blocks.
pub spec fn caption_blanks(wording: [u8]) -> [Int] {
  caption_blanks_from(wording, wording.find_or_end('\n') + 1, none)
}

pub spec fn caption_blanks_from(wording: [u8], start: Int, fence: [u8]?) -> [Int] {
  decreases wording.size - start

  if not 0 <= start < wording.size { return [] }
  line = wording[start..].cut('\n').0
  later =
    caption_blanks_from(wording, start + line.size + 1, blocks.fence_after(fence, line, false))
  if fence is none and begins_caption(line) {
    [start + references.lead_size(line)] + later
  } else {
    later
  }
}
