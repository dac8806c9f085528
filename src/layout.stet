// Where a text's sections are and what their wordings are, as README.md has it. Only claims use
// this.
part of draft

// Where the first line starts, which is after any byte order mark.
pub spec fn first_line(text: [u8]) -> Int {
  if appears_at(text, "\u{feff}", 0) { 3 } else { 0 }
}

pub spec fn is_line_start(text: [u8], at: Int) -> Bool {
  0 <= at <= text.size and (at == first_line(text) or (at > 0 and text[at - 1] == '\n'))
}

pub spec fn line_at(text: [u8], at: Int) -> [u8] {
  if 0 <= at <= text.size { text[at..].cut('\n').0 } else { [] }
}

pub spec fn is_annex_line(line: [u8]) -> Bool { appears_at(line, "# Annex ", 0) }

// Where a heading's number begins.
pub spec fn number_start(line: [u8]) -> Int {
  if is_annex_line(line) { 8 } else { line.skip(0, hashes) + 1 }
}

// How much of a line its numbering takes, or none if it can't be a heading. That's its hashes, any
// `Annex`, its number, and any dot just after that, or a colon after an annex's letter.
pub spec fn heading_size(line: [u8]) -> Int? {
  claim if result is some(size) {
    line.skip(0, hashes) < number_start(line) < size <= line.size
  }

  // So nothing that's joined to the number is left for the wording.
  claim if result is some(size) and line.get(size) is some(byte) { byte.is_space() }

  depth = line.skip(0, hashes)
  if depth == 0 or line.get(depth) != ' ' { return none }
  start = number_start(line)
  end = start + references.number_size(line[start..])
  is_letter = end == start + 1 and references.is_capital_at(line, start)
  if end == start or is_letter != is_annex_line(line) { return none }

  size = if line.get(end) == '.' or (is_letter and line.get(end) == ':') { end + 1 } else { end }
  if line.get(size) is some(byte) and not byte.is_space() { none } else { size }
}

// The number that a heading's line shows.
pub spec fn heading_number(line: [u8]) -> [u8] {
  start = number_start(line)
  if heading_size(line) is none { return [] }
  line[start..start + references.number_size(line[start..])]
}

// The fence of the code block that's open after all the lines that start before `at`.
pub spec fn open_fence(text: [u8], at: Int) -> [u8]? {
  decreases at

  if at <= 0 { return none }
  open = open_fence(text, at - 1)
  if not is_line_start(text, at - 1) { return open }
  line = line_at(text, at - 1)
  blocks.fence_after(open, line, is_last: at + line.size > text.size)
}

// A heading can only be lettered from the first annex on.
pub spec fn is_heading_line(line: [u8], rules: Rules, is_in_annexes: Bool) -> Bool {
  opaque

  heading_size(line) is not none
    and if is_annex_line(line) {
      rules.has_annexes
    } else {
      is_in_annexes or not references.is_capital_at(line, number_start(line))
    }
}

// Whether a line starts at `at`, outside any code block.
pub spec fn is_unfenced_line(text: [u8], at: Int, rules: Rules) -> Bool {
  is_line_start(text, at) and (not rules.has_blocks or open_fence(text, at) is none)
}

pub spec fn has_annex_before(text: [u8], at: Int, rules: Rules) -> Bool {
  decreases at

  if at <= 0 { return false }
  line = line_at(text, at - 1)
  has_annex_before(text, at - 1, rules)
    or (is_unfenced_line(text, at - 1, rules)
      and is_annex_line(line)
      and is_heading_line(line, rules, false))
}

pub spec fn is_heading_at(text: [u8], at: Int, rules: Rules) -> Bool {
  is_unfenced_line(text, at, rules)
    and is_heading_line(line_at(text, at), rules, has_annex_before(text, at, rules))
}

// Where each heading starts, in order.
pub spec fn headings(text: [u8], rules: Rules) -> [Int] { headings_from(text, 0, rules) }

pub spec fn headings_from(text: [u8], at: Int, rules: Rules) -> [Int] {
  decreases text.size - at

  if at >= text.size { return [] }
  later = headings_from(text, at + 1, rules)
  if is_heading_at(text, at, rules) { [at] + later } else { later }
}

// Each section's depth, beginning with the front matter's, given where the headings start.
pub spec fn depths_in(text: [u8], starts: [Int]) -> [Int] {
  [0] + starts.map(at => line_at(text, at).skip(0, hashes))
}

// A section's text runs from just after its heading's numbering to the next heading.
pub spec fn section_text(text: [u8], starts: [Int], index: Int) -> [u8] {
  start = start_of(text, starts, index)
  end = starts.get(index) else text.size
  if 0 <= start <= end <= text.size { text[start..end] } else { [] }
}

pub spec fn start_of(text: [u8], starts: [Int], index: Int) -> Int {
  heading = starts.get(index - 1) else return 0
  heading + (heading_size(line_at(text, heading)) else 0)
}

// Whether a section's last line has nothing but spaces and tabs. Only the front matter's first line
// is a whole one, as any other section's goes on from its numbering.
pub spec fn ends_in_empty_line(text: [u8], is_front: Bool) -> Bool {
  decreases text.size

  if text.last() is some(' ' | '\t') { return ends_in_empty_line(text[..text.size - 1], is_front) }
  text.last() == '\n' or (is_front and text.size == first_line(text))
}

// A section's text without the CRs, LFs and lines of only spaces and tabs at its end.
pub spec fn trimmed(text: [u8], is_front: Bool) -> [u8] {
  decreases text.size
  claim result.is_prefix_of(text)

  // No word is ever trimmed off.
  claim every at in result.size..text.size { text[at] is '\r' | '\n' | ' ' | '\t' }

  last = text.last() else return text
  is_gap = last is '\r' | '\n' or (last is ' ' | '\t' and ends_in_empty_line(text, is_front))
  if is_gap { trimmed(text[..text.size - 1], is_front) } else { text }
}

pub spec fn wording_of(text: [u8], is_front: Bool) -> [u8] {
  references.blanked(trimmed(text, is_front))
}

pub spec fn wording_at(text: [u8], starts: [Int], index: Int) -> [u8] {
  wording_of(section_text(text, starts, index), is_front: index == 0)
}

pub spec fn Section.is_read_from(self, text: [u8]) -> Bool {
  @wording == wording_of(text, @depth == 0)
    and @mentions.map(mention => mention.citation()) == references.cited(trimmed(text, @depth == 0))
    and every mention in @mentions {
      mention.is_caption == captions.is_caption(@wording, @depth == 0, mention)
    }
}

pub spec fn Draft.is_read_from(self, text: [u8], rules: Rules) -> Bool {
  starts = headings(text, rules)

  // Each section is read from its own text alone, whatever its number is and wherever it stands.
  has_sections = @sections.size == starts.size + 1 and every index, section in @sections {
    section.is_read_from(section_text(text, starts, index))
  }

  // Only the first is read as front matter.
  has_one_front = every index, section in @sections { (section.depth == 0) == (index == 0) }

  // The depths are the headings', and give each section the number that its heading shows.
  has_numbers = @depths() == depths_in(text, starts)
    and every index, at in starts { heading_number(line_at(text, at)) == @number_at(index + 1) }

  // Every code block is closed, so none runs on into whatever section comes next.
  is_closed = not rules.has_blocks or open_fence(text, text.size + 1) is none

  has_sections and has_one_front and has_numbers and is_closed
}

// ## What a move can do to a section's text
// Its heading's numbering isn't part of that text, so a move can only change the numbers in its
// references and captions, and the line ends and empty lines after it. None of those changes its
// wording.

pub proof fn renumbering_keeps_the_wording(
  before: [u8],
  kind: references.Kind,
  lead: [u8],
  was: [u8],
  now: [u8],
  after: [u8],
  is_front: Bool,
) {
  require references.is_reference(before, kind, lead, was, after)
  require references.is_reference(before, kind, lead, now, after)
  claim wording_of(before + lead + was + after, is_front)
    == wording_of(before + lead + now + after, is_front)

  // The old text has the wordings of its two sides, with a blank between them.
  wording_around(before, kind, lead, was, after, is_front)

  // So does the new one.
  wording_around(before, kind, lead, now, after, is_front)
}

// A caption's number is one that can be changed in that way.
pub proof fn a_caption_begins_as_a_reference(
  before: [u8],
  kind: references.Kind,
  lead: [u8],
  number: [u8],
  after: [u8],
) {
  require before.last() == '\n', references.is_lead(lead, kind)
  require references.is_number(number), references.is_number_of(kind, number)
  require appears_at(after, ":", 0) or appears_at(after, " —", 0)
  claim references.is_reference(before, kind, lead, number, after)
}

pub proof fn line_ends_keep_the_wording(text: [u8], gap: [u8], is_front: Bool) {
  require every byte in gap { byte is '\r' | '\n' }
  decreases gap.size
  claim wording_of(text + gap, is_front) == wording_of(text, is_front)

  if gap.is_empty() { return }

  line_ends_keep_the_wording(text, gap[..gap.size - 1], is_front)
}

// `text` ends where a line begins.
pub proof fn a_line_of_spaces_keeps_the_wording(text: [u8], line: [u8], is_front: Bool) {
  require text.last() == '\n' or (is_front and text.size == first_line(text))
  require every byte in line { byte is ' ' | '\t' }
  decreases line.size
  claim ends_in_empty_line(text + line, is_front)
  claim wording_of(text + line, is_front) == wording_of(text, is_front)

  if line.is_empty() { return }

  a_line_of_spaces_keeps_the_wording(text, line[..line.size - 1], is_front)
}

// ## What else can

pub proof fn spaces_after_text_are_wording(text: [u8], spaces: [u8], is_front: Bool) {
  require text.size > first_line(text), text.last() is not some('\r' | '\n' | ' ' | '\t')
  require every byte in spaces { byte is ' ' | '\t' }
  decreases spaces.size
  claim not ends_in_empty_line(text + spaces, is_front)
  claim trimmed(text + spaces, is_front) == text + spaces

  if spaces.is_empty() { return }

  spaces_after_text_are_wording(text, spaces[..spaces.size - 1], is_front)
}

// Any other difference between two sections' texts shows in their wordings or their mentions.
pub proof fn any_other_edit_shows(was: Section, old_text: [u8], now: Section, new_text: [u8]) {
  require was.is_read_from(old_text), now.is_read_from(new_text)
  require was.wording == now.wording, was.mentions == now.mentions
  claim trimmed(old_text, was.depth == 0) == trimmed(new_text, now.depth == 0)

  references.only_numbers_are_blanked(
    trimmed(old_text, was.depth == 0),
    trimmed(new_text, now.depth == 0),
  )
}

// So comparing two such sections' references one by one leaves none out, and never takes a
// caption for a reference.
pub proof fn same_wording_has_as_many_mentions(
  was: Section,
  old_text: [u8],
  now: Section,
  new_text: [u8],
) {
  require was.is_read_from(old_text), now.is_read_from(new_text), was.wording == now.wording
  claim was.mentions.size == now.mentions.size
  claim every index, mention in was.mentions {
    mention.kind == now.mentions[index].kind
      and if (was.depth == 0) == (now.depth == 0) {
        mention.is_caption == now.mentions[index].is_caption
      }
  }

  references.only_numbers_are_blanked(
    trimmed(old_text, was.depth == 0),
    trimmed(new_text, now.depth == 0),
  )
}
