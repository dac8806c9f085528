part of draft

proof fn skips_no_line(text: [u8], from: Int, to: Int, rules: Rules) {
  require from <= to, every at in from..to { not is_line_start(text, at) }
  decreases to - from
  claim headings_from(text, from, rules) == headings_from(text, to, rules)
  claim open_fence(text, from) == open_fence(text, to)
  claim has_annex_before(text, from, rules) == has_annex_before(text, to, rules)

  if from < to { skips_no_line(text, from + 1, to, rules) }
}

// The annexes' letters change none of the clauses' numbers.
proof fn clauses_keep_their_numbers(depths: [Int], index: Int, last: Int) {
  require 0 < index <= last < depths.size, every at in 1..=last { depths[at] > 0 }
  decreases last

  spec clause_count = path(depths, last).first() else 0
  claim not path(depths, index).is_empty() and path(depths, index)[0] <= clause_count
  claim spelled(path(depths, index), clause_count) == spelled(path(depths, index), none)

  if index < last { clauses_keep_their_numbers(depths, index, last - 1) }
}

// A line has at most one heading, which is at its start.
proof fn reads_line(text: [u8], start: Int, rules: Rules) {
  require first_line(text) <= start, is_line_start(text, start)

  spec line = line_at(text, start)
  spec next = start + line.size + 1
  claim next <= text.size + 1
  claim headings_from(text, start, rules)
    == if is_heading_at(text, start, rules) {
      [start] + headings_from(text, next, rules)
    } else {
      headings_from(text, next, rules)
    }

  claim open_fence(text, next)
    == blocks.fence_after(open_fence(text, start), line, next > text.size)
  claim has_annex_before(text, next, rules)
    == (has_annex_before(text, start, rules)
      or (is_heading_at(text, start, rules) and is_annex_line(line)))
  claim if heading_size(line) is not none { not blocks.opens(line) }

  claim text[start..].parts('\n')
    == [line] + if next <= text.size { text[next..].parts('\n') } else { [] }
  claim next > text.size or is_line_start(text, next)

  skips_no_line(text, start + 1, next, rules)
}

// The spaces and tabs at a text's end are trimmed together or not at all.
proof fn trims_spaces(text: [u8], start: Int, is_front: Bool) {
  require 0 <= start <= text.size, every at in start..text.size { text[at] is ' ' | '\t' }
  decreases text.size

  spec is_empty_line = ends_in_empty_line(text[..start], is_front)
  claim ends_in_empty_line(text, is_front) == is_empty_line
  claim if is_empty_line { trimmed(text, is_front) == trimmed(text[..start], is_front) }

  if start < text.size { trims_spaces(text[..text.size - 1], start, is_front) }
}

proof fn wording_around(
  before: [u8],
  kind: references.Kind,
  lead: [u8],
  number: [u8],
  after: [u8],
  is_front: Bool,
) {
  require references.is_reference(before, kind, lead, number, after)
  claim wording_of(before + lead + number + after, is_front)
    == references.blanked(before + lead + kind.blank)
      + references.blanked_rest(trimmed(after, false), true)

  trims_after_number(before + lead + number, after, is_front)
  if kind != :sign {
    references.ignores_last_spaces(kind, after, trimmed(after, false).size)
  }

  references.any_number_is_blanked(before, kind, lead, number, trimmed(after, false))
}

// Trimming never goes back past a letter or a digit, and doesn't depend on what's before it.
proof fn trims_after_number(before: [u8], after: [u8], is_front: Bool) {
  require references.is_alphanumeric_at(before, before.size - 1)
  decreases after.size
  claim ends_in_empty_line(before + after, is_front) == ends_in_empty_line(after, false)
  claim trimmed(before + after, is_front) == before + trimmed(after, false)

  if not after.is_empty() {
    trims_after_number(before, after[..after.size - 1], is_front)
  }
}

// Whether `later` goes on from `earlier`, or has a larger part where they first differ.
spec fn is_later(later: [Int], earlier: [Int]) -> Bool {
  any at in 0..later.size {
    at <= earlier.size
      and (every i in 0..at { later[i] == earlier[i] })
      and (at == earlier.size or earlier[at] < later[at])
  }
}

proof fn paths_rise(depths: [Int], first: Int, second: Int) {
  require 0 <= first < second < depths.size
  require every index in 1..depths.size { depths[index] > 0 }
  decreases second
  claim is_later(path(depths, second), path(depths, first))

  if first < second - 1 { paths_rise(depths, first, second - 1) }
}

proof fn dotted_parts(names: [[u8]]) {
  require not names.is_empty(), every name in names { not name.has('.') }
  decreases names.size
  claim names.join(".").parts('.') == names

  if names.size == 1 { return }

  dotted_parts(names[1..])
}

proof fn spelled_differently(first: [Int], second: [Int], annexes_after: Int?) {
  claim if spelled(first, annexes_after) == spelled(second, annexes_after) { first == second }

  // Each can be split at its dots and read back.
  if not first.is_empty() { dotted_parts(part_names(first, annexes_after)) }
  if not second.is_empty() { dotted_parts(part_names(second, annexes_after)) }
}
