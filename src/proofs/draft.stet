part of draft

proof fn skips_no_heading(text: [u8], from: Int, to: Int) {
  require from <= to, every at in from..to { not is_heading_at(text, at) }
  decreases to - from
  claim headings_from(text, from) == headings_from(text, to)

  if from < to { skips_no_heading(text, from + 1, to) }
}

// A line has at most one heading, which is at its start.
proof fn reads_line(text: [u8], start: Int) {
  require first_line(text) <= start, is_line_start(text, start)

  spec line = line_at(text, start)
  spec next = start + line.size + 1
  claim next <= text.size + 1
  claim headings_from(text, start)
    == if heading_size(line) is none {
      headings_from(text, next)
    } else {
      [start] + headings_from(text, next)
    }

  claim text[start..].parts('\n')
    == [line] + if next <= text.size { text[next..].parts('\n') } else { [] }
  claim next > text.size or is_line_start(text, next)

  prove every at in start..next - 1 { text[at] == line[at - start] and text[at] != '\n' }
  skips_no_heading(text, start + 1, next)
  prove if next <= text.size { text[start..][line.size + 1..] == text[next..] }
}

proof fn trims_only_the_end(start: [u8], end: [u8]) {
  require start.last() is not some('\r' | '\n')
  decreases end.size
  claim trimmed(start + end) == start + trimmed(end)

  if end.is_empty() {
    prove start + end == start
    return
  }

  prove (start + end)[..start.size + end.size - 1] == start + end[..end.size - 1]
  trims_only_the_end(start, end[..end.size - 1])
}

proof fn wording_around(before: [u8], number: [u8], after: [u8]) {
  require references.is_number(number), not references.continues_number(after)
  claim wording_of(before + "§" + number + after)
    == references.blanked(before) + "§0" + wording_of(after)

  prove references.is_in_number(number, number.size - 1)

  trims_only_the_end(before + "§" + number, after)
  references.any_number_is_blanked(before, number, trimmed(after))
}

// Whether `later` goes on from `earlier`, or has a larger part where they first differ.
spec fn is_later(later: [Int], earlier: [Int]) -> Bool {
  any at in 0..later.size {
    at <= earlier.size
      and (every i in 0..at { later[i] == earlier[i] })
      and (at == earlier.size or earlier[at] < later[at])
  }
}

proof fn stays_later(later: [Int], earlier: [Int], depth: Int) {
  require depth > 0, later == earlier or is_later(later, earlier)
  claim is_later(next_path(later, depth), earlier)

  next = next_path(later, depth)
  last = next.size - 1
  prove every i in 0..last { next[i] == later[i] }
  prove last == later.size or later[last] < next[last]
}

proof fn paths_rise(depths: [Int], first: Int, second: Int) {
  require 0 <= first < second < depths.size
  require every index in 1..depths.size { depths[index] > 0 }
  decreases second
  claim is_later(path(depths, second), path(depths, first))

  if first < second - 1 { paths_rise(depths, first, second - 1) }
  stays_later(path(depths, second - 1), path(depths, first), depths[second])
}

proof fn dotted_parts(parts: [Int]) {
  require not parts.is_empty()
  decreases parts.size
  claim dotted(parts).parts('.') == parts.map(part => signed_decimal(part))

  prove not signed_decimal(parts[0]).has('.')

  if parts.size == 1 {
    parts_one(signed_decimal(parts[0]), '.')
    return
  }

  parts_join(signed_decimal(parts[0]), '.', dotted(parts[1..]))
  dotted_parts(parts[1..])
}

proof fn dotted_differently(first: [Int], second: [Int]) {
  claim if dotted(first) == dotted(second) { first == second }

  if not first.is_empty() { dotted_parts(first) }
  if not second.is_empty() { dotted_parts(second) }
}
