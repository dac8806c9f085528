// Fenced code blocks, in which no line is a heading. A block's fence is the backticks or tildes
// that opened it.

// ## What the claims mean
// A line is given without its LF, and `is_last` says that it had none.

// The backticks or the tildes that a line begins with, after at most three spaces.
pub spec fn marks_in(line: [u8]) -> [u8] {
  start = line.skip(0, " ")
  if start > 3 {
    []
  } else {
    line[start..max(line.skip(start, "`"), line.skip(start, "~"))]
  }
}

pub spec fn after_marks(line: [u8]) -> [u8] {
  line.slice(line.skip(0, " ") + marks_in(line).size, line.size) else []
}

pub spec fn opens(line: [u8]) -> Bool {
  marks_in(line).size >= 3 and not (marks_in(line)[0] == '`' and after_marks(line).has('`'))
}

pub spec fn closes(line: [u8], is_last: Bool, fence: [u8]) -> Bool {
  rest = after_marks(line)
  fence.is_prefix_of(marks_in(line)) and every at, byte in rest {
    byte is ' ' | '\t' or (byte == '\r' and at == rest.size - 1 and not is_last)
  }
}

// The fence of the block that's open after a line, given that of the one that was open before it.
pub spec fn fence_after(open: [u8]?, line: [u8], is_last: Bool) -> [u8]? {
  if open is some(fence) {
    return if closes(line, is_last, fence) { none } else { fence }
  }

  if opens(line) { marks_in(line) } else { none }
}
