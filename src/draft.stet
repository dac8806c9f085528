// A draft as a list of sections with their numbering set aside, and how it's read and written.
import ./blocks
import ./captions
import ./references { Kind, Reference }

part layout, numbering, proofs/draft

pub const max_size = 32 << 20  // About 10,000 pages.
pub const max_sections = 200_000
pub const max_references = 1_000_000  // Counting captions. It's also the most signs.
pub const max_depth = 16

const byte_order_mark = "\u{feff}"
const annex_word = "Annex "
const annex_letters = "ABCDEFGHIJKLMNOPQRSTUVWXYZ"
const hashes = ascii_set("#")
const line_ends = ascii_set("\r\n")
const space_or_tab = ascii_set(" \t")

pub type Depth = Int where 0 <= it <= max_depth

// What follows a heading's number. Only an annex's letter can have a colon.
pub table Punctuation | text: Str {
  bare                | ""
  dot                 | "."
  colon               | ":"
}

// A section's own content, without its subsections. Moving it never changes its `wording`. It
// mentions a number in each of its references, and at the start of each of its captions.
pub data Section {
  depth: Depth,
  punctuation: Punctuation,
  wording: Text,              // All that follows its heading's numbering, with each mention blank.
  mentions: List<Reference>,  // What goes in those blanks, in order.
  gap: Text,                  // The line ends and empty lines after it, which a move may change.
}

// The sections are in reading order. The first is the front matter, which has depth 0 and no
// heading, and is the parent of the top-level sections.
pub data Draft {
  sections: List<Section>,
  annexes_after: Size? = none,  // How many clauses come before Annex A, if there is one.
}

pub type Invalid =
  | too_large
  | misplaced(line: Int)
  | misnumbered(line: Int, expected: Text)
  | misnumbered_caption(line: Int, expected: Text)
  | past_last_annex(line: Int)
  | unclosed(line: Int)

pub Invalid is Shown {
  fn text(self) -> LogLine {
    match self {
      :too_large => "the draft has too many bytes, sections or references"
      :misplaced(line) => "the heading on line {line} is nested too deeply"
      :misnumbered(line, expected) => "the heading on line {line} should be numbered {expected}"
      :misnumbered_caption(line, expected) =>
        "the caption on line {line} should be numbered {expected}"
      :past_last_annex(line) => "the heading on line {line} comes after Annex Z"
      :unclosed(line) => "the code block that opens on line {line} is never closed"
    }
  }
}

// ## Numbering

// Hands out the sections' and the captions' numbers in reading order.
type Counter {
  parts: List<Int> = [],  // The first counts the clauses and the annexes together.
  annexes_after: Size? = none,
  tables: Int = 0,
  figures: Int = 0,
}

fn Counter.allows(self, depth: Int) -> Bool { depth <= min(@parts.size + 1, max_depth) }

fn Counter.next(edit self, depth: Depth) -> Text {
  require @allows(depth)
  claim @parts == next_path(old @parts, depth) and result == spelled(@parts, @annexes_after)
  claim @annexes_after == old @annexes_after

  @parts.truncate(depth)
  if depth > @parts.size { @parts.push(0) }
  if depth > 0 { @parts[depth - 1] += 1 }
  if depth == 1 and @annex_letter() is not none {
    @tables = 0
    @figures = 0
  }

  var names = @parts.map(part => "{part}")
  if @annex_letter() is some(letter) { names[0] = letter }
  names.join(".")
}

// The letter of the annex that the last number was in.
fn Counter.annex_letter(self) -> Str? {
  count = (try @parts.first()) - (try @annexes_after)
  annex_letters.slice(count - 1, count)
}

fn Counter.next_caption(edit self, kind: Kind) -> Text {
  edit count = if kind == :table { @tables } else { @figures }
  count += 1
  number = "{count}"
  if @annex_letter() is some(letter) { "{letter}.{number}" } else { number }
}

// Gives each caption the number that follows from its position.
pub fn Draft.number_captions(edit self) {
  var counter = Counter { annexes_after: @annexes_after }
  for edit section in @sections {
    _ = counter.next(section.depth)
    for edit mention in section.mentions {
      if mention.is_caption { mention.number = counter.next_caption(mention.kind) }
    }
  }
}

// Each section's number, which is "" for the front matter.
pub fn Draft.numbers(self) -> List<Text> {
  claim result.size == @sections.size
  claim every index, number in result { number == @number_at(index) }

  var counter = Counter { annexes_after: @annexes_after }, numbers = List<Text>()
  for index, section in @sections {
    invariant counter.parts == path(@depths(), index - 1) and numbers.size == index

    numbers.push(counter.next(section.depth))
  }

  numbers
}

// ## Reading

// `size` is how much of the line its numbering takes.
data Heading { depth: Int, is_annex: Bool, number: Str, punctuation: Punctuation, size: Int }

fn heading_of(line: Str, rules: Rules, is_in_annexes: Bool) -> Heading? {
  claim (result is not none) == is_heading_line(line, rules, is_in_annexes)
  claim if result is some(heading) {
    heading.size == heading_size(line)
      and heading.depth == line.skip(0, hashes)
      and heading.is_annex == is_annex_line(line)
      and heading.number == heading_number(line)
  }

  depth = line.skip(0, hashes)
  if depth == 0 or line.get(depth) != ' ' { return none }
  is_annex = depth == 1 and line[2..].starts_with(annex_word)
  start = depth + 1 + (if is_annex { annex_word.size } else { 0 })
  number = references.leading_number(line[start..])
  is_lettered = references.is_lettered(number)
  if number.is_empty() or is_annex != (is_lettered and number.size == 1) { return none }

  // A lettered subheading before the first annex is text.
  allows_letters = if is_annex { rules.has_annexes } else { is_in_annexes }
  if is_lettered and not allows_letters { return none }

  punctuation: Punctuation = match line.get(start + number.size) {
    some('.') => :dot
    some(':') if is_annex => :colon
    else => :bare
  }

  size = start + number.size + punctuation.text.size
  if line.get(size) is some(byte) and not byte.is_space() { return none }
  Heading { depth, is_annex, number, punctuation, size }
}

fn byte_order_mark_size(text: Str) -> Size {
  claim result == first_line(text)

  text.size - text.trim_prefix(byte_order_mark).size
}

// Where the line ends and the empty lines at the end of a section's text begin.
fn gap_start(text: Str, is_front: Bool) -> Size {
  claim result <= text.size and text.bytes[..result] == trimmed(text, is_front)

  var end = text.size
  while end > 0 {
    if line_ends.has(text[end - 1]) {
      end -= 1
      continue
    }

    var start = end
    while start > 0 and space_or_tab.has(text[start - 1]) { start -= 1 }

    starts_line = text.get(start - 1) == '\n' or (is_front and start == byte_order_mark_size(text))
    proof trims_spaces(text.bytes[..end], start, is_front)
    if start == end or not starts_line { break }
    end = start
  }

  end
}

fn section_of(depth: Depth, punctuation: Punctuation, text: Str) -> Section {
  claim result.is_read_from(text) and result.depth == depth

  end = gap_start(text, is_front: depth == 0)
  (wording, mentions) = captions.split(text[..end], is_front: depth == 0)
  Section { depth, punctuation, wording, mentions, gap: text[end..] }
}

// How a text is read. Only a stored draft that the current rules refuse needs the others, which
// take any number of references in words, and let each caption keep the number that it shows.
// Without the checks, no stored text is refused, but its sections may not make a draft, so just
// their wordings are of use.
pub table Rules   | has_blocks: Bool | has_annexes: Bool | is_checked: Bool {
  current         | true             | true              | true
  unchecked       | true             | true              | false
  any_captions    | true             | true              | true
  without_annexes | true             | false             | true
  without_blocks  | false            | false             | true
}

// Fails unless every heading and caption has the number that its position gives it, and every block
// is closed.
pub fn parse(text: Str, rules: Rules = :current) -> Draft {
  spec starts = headings(text, rules)
  spec depths = depths_in(text, starts)

  // Each section is read from its own text alone, whatever its number is and wherever it stands.
  claim if succeeds {
    result.sections.size == starts.size + 1 and every index, section in result.sections {
      section.is_read_from(section_text(text, starts, index))
    }
  }

  // Only the first is read as front matter.
  claim if succeeds {
    every index, section in result.sections { (section.depth == 0) == (index == 0) }
  }

  // The depths are the headings', and give each section the number that its heading shows.
  claim if succeeds and rules.is_checked { result.depths() == depths }
  claim if succeeds and rules.is_checked {
    every index, at in starts {
      heading_number(line_at(text, at)) == result.number_at(index + 1)
    }
  }

  // Every code block is closed, so none runs on into whatever section comes next.
  claim if succeeds and rules == :current { open_fence(text, text.size + 1) is none }

  if text.size > max_size or text.count(references.sign) > max_references { fail Invalid.too_large }

  var sections = List<Section>(), counter = Counter {}
  var depth: Depth = 0, punctuation = Punctuation.bare, section_start = 0
  var line_number = 0, section_line_number = 1
  var fence: Str? = none, fence_line_number = 0
  var line_start: Int = byte_order_mark_size(text)
  proof skips_no_line(text, 0, line_start, rules)
  for line in text[line_start..].split('\n') {
    invariant first_line(text) <= line_start <= text.size + 1
    invariant if line_start <= text.size {
      is_line_start(text, line_start) and _rest.remaining() == text.bytes[line_start..].parts('\n')
    } else {
      _rest.remaining().is_empty()
    }

    invariant fence?.bytes == if rules.has_blocks { open_fence(text, line_start) } else { none }
    invariant (counter.annexes_after is not none) == has_annex_before(text, line_start, rules)
    invariant sections.size <= starts.size
    invariant starts[sections.size..] == headings_from(text, line_start, rules)
    invariant section_start == start_of(text, starts, sections.size)
    invariant every index, section in sections {
      section.is_read_from(section_text(text, starts, index))
    }

    invariant (depth == 0) == sections.is_empty()
    invariant every index, section in sections { (section.depth == 0) == (index == 0) }
    invariant if rules.is_checked { depth == depths[sections.size] }
    invariant if rules.is_checked {
      every index, section in sections { section.depth == depths[index] }
    }

    invariant if rules.is_checked { counter.parts == path(depths, sections.size) }
    invariant if rules.is_checked {
      every index in 0..sections.size {
        heading_number(line_at(text, starts[index]))
          == spelled(path(depths, index + 1), counter.annexes_after)
      }
    }

    prove line == line_at(text, line_start)
    proof reads_line(text, line_start, rules)
    line_number += 1
    if fence is some(open) {
      is_last = line_start + line.size == text.size
      if blocks.is_closed_by(open, line, is_last) { fence = none }
    } else if heading_of(line, rules, counter.annexes_after is not none) is some(heading) {
      section = section_of(depth, punctuation, text[section_start..line_start])
      if rules == :current { counter.check_captions(section, section_line_number) }
      sections.push(section)
      section_line_number = line_number
      punctuation = heading.punctuation
      section_start = line_start + heading.size
      if heading.is_annex and counter.annexes_after is none {
        counter.annexes_after = counter.parts.first() else 0
        prove every index in 1..sections.size {
          if rules.is_checked {
            spelled(path(depths, index), counter.annexes_after)
              == spelled(path(depths, index), none)
          }
        } by {
          if rules.is_checked { clauses_keep_their_numbers(depths, index, sections.size - 1) }
        }
      }

      if rules.is_checked and sections.size >= max_sections { fail Invalid.too_large }
      depth = if rules.is_checked { counter.check(heading, line_number) } else { 1 }
    } else if rules.has_blocks {
      fence = blocks.opened_by(line)
      fence_line_number = line_number
    }

    line_start += line.size + 1
  }

  last_section = section_of(depth, punctuation, text[section_start..])
  if rules == :current { counter.check_captions(last_section, section_line_number) }
  sections.push(last_section)

  if rules.is_checked and fence is not none { fail Invalid.unclosed(fence_line_number) }
  if rules == :current and sections.sum(section => section.mentions.size) > max_references {
    fail Invalid.too_large
  }

  Draft { sections, annexes_after: counter.annexes_after }
}

// Returns the next heading's depth. Fails unless its number is the next one at that depth.
fn Counter.check(edit self, heading: Heading, line_number: Int) -> Depth {
  depth = Depth.of(heading.depth) else fail Invalid.misplaced(line_number)
  if not @allows(depth) { fail Invalid.misplaced(line_number) }

  expected = @next(depth)
  if @annexes_after is not none and @annex_letter() is none {
    fail Invalid.past_last_annex(line_number)
  }

  if heading.number != expected { fail Invalid.misnumbered(line_number, expected) }
  depth
}

// Fails unless each of the section's captions has the next number of its kind.
fn Counter.check_captions(edit self, section: Section, first_line_number: Int) {
  for mention in section.mentions {
    if not mention.is_caption { continue }
    expected = @next_caption(mention.kind)
    if mention.number != expected {
      line_number = first_line_number + section.wording[..mention.at].count("\n")
      fail Invalid.misnumbered_caption(line_number, expected)
    }
  }
}

// ## Writing

// Writes the draft out, with every heading's number regenerated from its position.
pub fn Draft.render(self) -> Text {
  var output = "", counter = Counter { annexes_after: @annexes_after }
  for section in @sections {
    number = counter.next(section.depth)
    word = if section.depth == 1 and references.is_lettered(number) { annex_word } else { "" }
    if section.depth > 0 { output.add("{"#".repeat(section.depth)} {word}{number}") }
    output.add(section.punctuation.text)
    output.add(references.fill(section.wording, section.mentions, 0, section.wording.size))
    output.add(section.gap)
  }

  output
}
