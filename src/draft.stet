// A draft as a list of sections with their numbering set aside, and how it's read and written.
import ./blocks
import ./captions
import ./references { Kind, Reference }

part cutting, stored, layout, numbering, proofs/draft

pub const max_size = 32 << 20  // About 10,000 pages.
pub const max_sections = 200_000
pub const max_references = 1_000_000  // Counting captions. It's also the most signs.
pub const max_depth = 16

const byte_order_mark = "\u{feff}"
const annex_word = "Annex "
const annex_letters = "ABCDEFGHIJKLMNOPQRSTUVWXYZ"
const hashes = ascii_set("#")
const line_ends = ascii_set("\r\n")
const space_or_tab = ascii_set(" \t")

pub type Depth = Int where 0 <= it <= max_depth

// What follows a heading's number. Only an annex's letter can have a colon.
pub table Punctuation | text: Str {
  bare                | ""
  dot                 | "."
  colon               | ":"
}

// A section's own content, without its subsections. Moving it never changes its `wording`. It
// mentions a number in each of its references, and at the start of each of its captions.
pub data Section {
  depth: Depth,
  punctuation: Punctuation,
  wording: Text,              // All that follows its heading's numbering, with each mention blank.
  mentions: List<Reference>,  // What goes in those blanks, in order.
  gap: Text,                  // The line ends and empty lines after it, which a move may change.
}

// The sections are in reading order. The first is the front matter, which has depth 0 and no
// heading, and is the parent of the top-level sections.
pub data Draft {
  sections: List<Section>,
  annexes_after: Size? = none,  // How many clauses come before Annex A, if there is one.
}

pub type Invalid =
  | too_large
  | misplaced(line: Int)
  | misnumbered(line: Int, expected: Text)
  | misnumbered_caption(line: Int, expected: Text)
  | past_last_annex(line: Int)
  | unclosed(line: Int)

pub Invalid is Shown {
  fn text(self) -> LogLine {
    match self {
      :too_large => "the draft has too many bytes, sections or references"
      :misplaced(line) => "the heading on line {line} is nested too deeply"
      :misnumbered(line, expected) => "the heading on line {line} should be numbered {expected}"
      :misnumbered_caption(line, expected) =>
        "the caption on line {line} should be numbered {expected}"
      :past_last_annex(line) => "the heading on line {line} comes after Annex Z"
      :unclosed(line) => "the code block that opens on line {line} is never closed"
    }
  }
}

// ## Numbering

// Hands out the sections' and the captions' numbers in reading order.
type Counter {
  parts: List<Int> = [],  // The first counts the clauses and the annexes together.
  annexes_after: Size? = none,
  tables: Int = 0,
  figures: Int = 0,
}

fn Counter.allows(self, depth: Int) -> Bool { depth <= min(@parts.size + 1, max_depth) }

fn Counter.next(edit self, depth: Depth) -> Text {
  require @allows(depth)
  claim @parts == next_path(old @parts, depth) and result == spelled(@parts, @annexes_after)
  claim @annexes_after == old @annexes_after

  @parts.truncate(depth)
  if depth > @parts.size { @parts.push(0) }
  if depth > 0 { @parts[depth - 1] += 1 }
  if depth == 1 and @annex_letter() is not none {
    @tables = 0
    @figures = 0
  }

  var names = @parts.map(part => "{part}")
  if @annex_letter() is some(letter) { names[0] = letter }
  names.join(".")
}

// The letter of the annex that the last number was in.
fn Counter.annex_letter(self) -> Str? {
  count = (try @parts.first()) - (try @annexes_after)
  annex_letters.slice(count - 1, count)
}

fn Counter.next_caption(edit self, kind: Kind) -> Text {
  edit count = if kind == :table { @tables } else { @figures }
  count += 1
  number = "{count}"
  if @annex_letter() is some(letter) { "{letter}.{number}" } else { number }
}

// Gives each caption the number that follows from its position.
pub fn Draft.number_captions(edit self) {
  var counter = Counter { annexes_after: @annexes_after }
  for edit section in @sections {
    _ = counter.next(section.depth)
    for edit mention in section.mentions {
      if mention.is_caption { mention.number = counter.next_caption(mention.kind) }
    }
  }
}

// Each section's number, which is "" for the front matter.
pub fn Draft.numbers(self) -> List<Text> {
  claim result.size == @sections.size
  claim every index, number in result { number == @number_at(index) }

  var counter = Counter { annexes_after: @annexes_after }, numbers = List<Text>()
  for index, section in @sections {
    invariant counter.parts == path(@depths(), index - 1) and numbers.size == index

    numbers.push(counter.next(section.depth))
  }

  numbers
}

// ## Reading

// Fails unless every heading and caption has the number that its position gives it, and every block
// is closed. stored.stet reads the drafts that earlier builds accepted, and this doesn't.
pub fn parse(text: Str) -> Draft {
  claim if succeeds { result.is_read_from(text, :current) }

  // No block is left open, whatever the table of rules says.
  claim if succeeds { open_fence(text, text.size + 1) is none }

  whole = parse_by(:current, text)
  if whole.sections.sum(section => section.mentions.size) > max_references {
    fail Invalid.too_large
  }

  whole
}

fn parse_by(rules: Rules, text: Str) -> Draft {
  claim if succeeds { result.is_read_from(text, rules) }

  if text.size > max_size or text.count(references.sign) > max_references { fail Invalid.too_large }

  spec starts = headings(text, rules)
  spec depths = depths_in(text, starts)
  var sections = List<Section>(), cutter = Cutter(text, rules), counter = Counter {}
  var depth: Depth = 0, punctuation = Punctuation.bare
  loop {
    invariant cutter.text == text and cutter.rules == rules and cutter.has_passed(sections.size)
    invariant every index, section in sections {
      section.is_read_from(section_text(text, starts, index))
    }

    invariant (depth == 0) == sections.is_empty() and depth == depths[sections.size]
    invariant every index, section in sections {
      section.depth == depths[index] and (section.depth == 0) == (index == 0)
    }

    invariant counter.parts == path(depths, sections.size)
    invariant every index in 0..sections.size {
      heading_number(line_at(text, starts[index]))
        == spelled(path(depths, index + 1), counter.annexes_after)
    }

    cut = cutter.next()
    section = section_of(depth, punctuation, cut.text)
    if rules.checks_captions { counter.check_captions(section, cut.line_number) }
    sections.push(section)

    match cut.ending {
      :end => return Draft { sections, annexes_after: counter.annexes_after }
      :open_block(line_number) => fail Invalid.unclosed(line_number)
      :heading(heading, line_number) => {
        if sections.size >= max_sections { fail Invalid.too_large }
        if heading.is_annex and counter.annexes_after is none {
          counter.annexes_after = counter.parts.first() else 0
          prove every index in 1..sections.size {
            spelled(path(depths, index), counter.annexes_after)
              == spelled(path(depths, index), none)
          } by {
            clauses_keep_their_numbers(depths, index, sections.size - 1)
          }
        }

        depth = counter.check(heading, line_number)
        punctuation = heading.punctuation
      }
    }
  }
}

// Returns the next heading's depth. Fails unless its number is the next one at that depth.
fn Counter.check(edit self, heading: Heading, line_number: Int) -> Depth {
  depth = Depth.of(heading.depth) else fail Invalid.misplaced(line_number)
  if not @allows(depth) { fail Invalid.misplaced(line_number) }

  expected = @next(depth)
  if @annexes_after is not none and @annex_letter() is none {
    fail Invalid.past_last_annex(line_number)
  }

  if heading.number != expected { fail Invalid.misnumbered(line_number, expected) }
  depth
}

// Fails unless each of the section's captions has the next number of its kind.
fn Counter.check_captions(edit self, section: Section, first_line_number: Int) {
  for mention in section.mentions {
    if not mention.is_caption { continue }
    expected = @next_caption(mention.kind)
    if mention.number != expected {
      line_number = first_line_number + section.wording[..mention.at].count("\n")
      fail Invalid.misnumbered_caption(line_number, expected)
    }
  }
}

fn section_of(depth: Depth, punctuation: Punctuation, text: Str) -> Section {
  claim result.is_read_from(text) and result.depth == depth

  end = gap_start(text, is_front: depth == 0)
  (wording, mentions) = captions.split(text[..end], is_front: depth == 0)
  Section { depth, punctuation, wording, mentions, gap: text[end..] }
}

// Where the line ends and the empty lines at the end of a section's text begin.
fn gap_start(text: Str, is_front: Bool) -> Size {
  claim result <= text.size and text.bytes[..result] == trimmed(text, is_front)

  var end = text.size
  while end > 0 {
    if line_ends.has(text[end - 1]) {
      end -= 1
      continue
    }

    var start = end
    while start > 0 and space_or_tab.has(text[start - 1]) { start -= 1 }

    starts_line = text.get(start - 1) == '\n' or (is_front and start == byte_order_mark_size(text))
    proof trims_spaces(text.bytes[..end], start, is_front)
    if start == end or not starts_line { break }
    end = start
  }

  end
}

// ## Writing

// Writes the draft out, with every heading's number regenerated from its position.
pub fn Draft.render(self) -> Text {
  var output = "", counter = Counter { annexes_after: @annexes_after }
  for section in @sections {
    number = counter.next(section.depth)
    word = if section.depth == 1 and references.is_lettered(number) { annex_word } else { "" }
    if section.depth > 0 { output.add("{"#".repeat(section.depth)} {word}{number}") }
    output.add(section.punctuation.text)
    output.add(references.fill(section.wording, section.mentions, 0, section.wording.size))
    output.add(section.gap)
  }

  output
}
