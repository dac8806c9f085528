// Cuts a text at its headings. It refuses nothing, and doesn't look at whether a number is right.
part of draft

// One section's text, the line that it starts on, and what comes after it.
data Cut { text: Str, line_number: Int, ending: Ending }

type Ending =
  | heading(Heading, line_number: Int)
  | end
  | open_block(line_number: Int)  // The text ends inside the code block that opens on this line.

// It's always at the start of a section's text, where no code block is open.
type Cutter {
  text: Str,
  rules: Rules,
  start: Int = 0,
  line_number: Int = 1,  // The line that `start` is on.
  unread: Int,           // Where the first line starts that could be the next heading.
  is_in_annexes: Bool = false,
  passed: Size = 0,  // How many headings come before `start`.
}

fn Cutter.new(text: Str, rules: Rules) -> Cutter {
  claim result.text == text and result.rules == rules and result.has_passed(0)

  Cutter { text, rules, unread: byte_order_mark_size(text) }
}

// Returns the next section. Unless that ends at a heading, it's the last.
fn Cutter.next(edit self) -> Cut {
  spec index = old @passed
  spec starts = headings(old @text, old @rules)
  proved require @has_passed(@passed)
  claim @text == old @text and @rules == old @rules
  claim result.text == section_text(@text, starts, index)
  claim match result.ending {
    :heading(heading, _) => @has_passed(index + 1) and heading.is_of(line_at(@text, starts[index]))
    :end =>
      index == starts.size and (not @rules.has_blocks or open_fence(@text, @text.size + 1) is none)
    :open_block(_) => index == starts.size
  }

  // Only the front matter starts with a whole line, which could itself be a heading.
  var at = @unread, line_number = if @passed == 0 { 1 } else { @line_number + 1 }
  var fence: Str? = none, fence_line_number = 0
  while at <= @text.size {
    invariant first_line(@text) <= at <= @text.size + 1
      and (at > @text.size or is_line_start(@text, at))
    invariant fence?.bytes == if @rules.has_blocks { open_fence(@text, at) } else { none }
    invariant @is_in_annexes == has_annex_before(@text, at, @rules)
    invariant starts[index..] == headings_from(@text, at, @rules)

    line = @text[at..].cut('\n').0
    proof reads_line(@text, at, @rules)
    if fence is some(open) {
      if blocks.is_closed_by(open, line, is_last: at + line.size == @text.size) { fence = none }
    } else if heading_of(line, @rules, @is_in_annexes) is some(heading) {
      cut = Cut {
        text: @text[@start..at],
        line_number: @line_number,
        ending: :heading(heading, line_number),
      }

      @start = at + heading.size
      @line_number = line_number
      @unread = at + line.size + 1
      @is_in_annexes = @is_in_annexes or heading.is_annex
      @passed += 1
      return cut
    } else if @rules.has_blocks {
      fence = blocks.opened_by(line)
      fence_line_number = line_number
    }

    at += line.size + 1
    line_number += 1
  }

  ending: Ending = if fence is none { :end } else { :open_block(fence_line_number) }
  Cut { text: @text[@start..], line_number: @line_number, ending }
}

// `size` is how much of the line its numbering takes.
data Heading { depth: Int, is_annex: Bool, number: Str, punctuation: Punctuation, size: Int }

fn heading_of(line: Str, rules: Rules, is_in_annexes: Bool) -> Heading? {
  claim (result is not none) == is_heading_line(line, rules, is_in_annexes)
  claim if result is some(heading) { heading.is_of(line) }

  depth = line.skip(0, hashes)
  if depth == 0 or line.get(depth) != ' ' { return none }
  is_annex = depth == 1 and line[2..].starts_with(annex_word)
  start = depth + 1 + (if is_annex { annex_word.size } else { 0 })
  number = references.leading_number(line[start..])
  is_lettered = references.is_lettered(number)
  if number.is_empty() or is_annex != (is_lettered and number.size == 1) { return none }

  // A lettered subheading before the first annex is text.
  allows_letters = if is_annex { rules.has_annexes } else { is_in_annexes }
  if is_lettered and not allows_letters { return none }

  punctuation: Punctuation = match line.get(start + number.size) {
    some('.') => :dot
    some(':') if is_annex => :colon
    else => :bare
  }

  size = start + number.size + punctuation.text.size
  if line.get(size) is some(byte) and not byte.is_space() { return none }
  Heading { depth, is_annex, number, punctuation, size }
}

fn byte_order_mark_size(text: Str) -> Size {
  claim result == first_line(text)

  text.size - text.trim_prefix(byte_order_mark).size
}

// ## What the claims mean

spec fn Heading.is_of(self, line: [u8]) -> Bool {
  @size == heading_size(line)
    and @depth == line.skip(0, hashes)
    and @is_annex == is_annex_line(line)
    and @number == heading_number(line)
}

// Whether it's just after this many of the text's headings.
spec fn Cutter.has_passed(self, count: Int) -> Bool {
  starts = headings(@text, @rules)
  @passed == count
    and count <= starts.size
    and @start == start_of(@text, starts, count)
    and starts[count..] == headings_from(@text, @unread, @rules)
    and first_line(@text) <= @unread <= @text.size + 1
    and (@unread > @text.size or is_line_start(@text, @unread))
    and (not @rules.has_blocks or open_fence(@text, @unread) is none)
    and @is_in_annexes == has_annex_before(@text, @unread, @rules)
}
