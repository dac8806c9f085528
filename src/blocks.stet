// Fenced code blocks, in which no line is a heading. A block's fence is the backticks or tildes
// that opened it. A line is given without its LF, and `is_last` says that it had none.

const max_indent = 3
const min_fence_size = 3

// Returns the backticks or tildes that a line begins with, which may be none, and the rest of it.
fn cut_marks(line: Str) -> (Str, Str) {
  claim result.0 == marks_in(line) and result.1 == after_marks(line)

  indent = line.skip(0, " ")
  rest = line[indent..]
  if indent > max_indent { return ("", rest) }
  size = if rest.starts_with("`") { rest.skip(0, "`") } else { rest.skip(0, "~") }
  (rest[..size], rest[size..])
}

// Returns the fence of the block that a line opens, if it's read outside any block.
pub fn opened_by(line: Str) -> Str? {
  claim (result is not none) == opens(line)
  claim if result is some(fence) { fence == marks_in(line) }

  (marks, rest) = cut_marks(line)
  if marks.size < min_fence_size or (marks.starts_with("`") and rest.has('`')) { return none }
  marks
}

pub fn is_closed_by(fence: Str, line: Str, is_last: Bool) -> Bool {
  claim result == closes(line, is_last, fence)

  (marks, rest) = cut_marks(line)
  padding = if is_last { rest } else { rest.trim_suffix("\r") }
  marks.starts_with(fence) and padding.bytes.all(byte => byte is ' ' | '\t')
}

// ## What the claims mean

// The backticks or the tildes that a line begins with, after at most three spaces.
pub spec fn marks_in(line: [u8]) -> [u8] {
  start = line.skip(0, " ")
  if start > 3 {
    []
  } else {
    line[start..max(line.skip(start, "`"), line.skip(start, "~"))]
  }
}

pub spec fn after_marks(line: [u8]) -> [u8] {
  line.slice(line.skip(0, " ") + marks_in(line).size, line.size) else []
}

pub spec fn opens(line: [u8]) -> Bool {
  marks_in(line).size >= 3 and not (marks_in(line)[0] == '`' and after_marks(line).has('`'))
}

pub spec fn closes(line: [u8], is_last: Bool, fence: [u8]) -> Bool {
  rest = after_marks(line)
  fence.is_prefix_of(marks_in(line)) and every at, byte in rest {
    byte is ' ' | '\t' or (byte == '\r' and at == rest.size - 1 and not is_last)
  }
}

// The fence of the block that's open after a line, given that of the one that was open before it.
pub spec fn fence_after(open: [u8]?, line: [u8], is_last: Bool) -> [u8]? {
  if open is some(fence) {
    return if closes(line, is_last, fence) { none } else { fence }
  }

  if opens(line) { marks_in(line) } else { none }
}
