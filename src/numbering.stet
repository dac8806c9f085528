// The number that follows from a section's position. Only claims use this.
part of draft

pub spec fn Draft.depths(self) -> [Int] { @sections.map(section => Int(section.depth)) }

pub spec fn Draft.number_at(self, index: Int) -> [u8] {
  spelled(path(@depths(), index), @annexes_after)
}

// A section's position at each level, such as [4, 2]. The annexes count on from the clauses.
pub spec fn path(depths: [Int], index: Int) -> [Int] {
  decreases index + 1

  depth = depths.get(index) else return []
  next_path(path(depths, index - 1), depth)
}

pub spec fn next_path(previous: [Int], depth: Int) -> [Int] {
  if depth <= 0 { return [] }
  if depth > previous.size { return previous + [1] }
  previous[..depth - 1] + [previous[depth - 1] + 1]
}

pub spec fn spelled(parts: [Int], annexes_after: Int?) -> [u8] {
  part_names(parts, annexes_after).join(".")
}

pub spec fn part_names(parts: [Int], annexes_after: Int?) -> [[u8]] {
  first = parts.first() else return []
  [top_name(first, annexes_after)] + parts[1..].map(part => signed_decimal(part))
}

// The 26 top-level sections after the last clause are lettered from A to Z.
pub spec fn top_name(position: Int, annexes_after: Int?) -> [u8] {
  if annexes_after is some(clauses) and 1 <= position - clauses <= 26 {
    [u8(64 + position - clauses)]
  } else {
    signed_decimal(position)
  }
}

// No two sections have the same number, as long as only the first is front matter.
pub proof fn numbers_differ(whole: Draft, first: Int, second: Int) {
  require 0 <= first < second < whole.sections.size
  require every index in 1..whole.sections.size { whole.sections[index].depth > 0 }
  claim whole.number_at(first) != whole.number_at(second)

  paths_rise(whole.depths(), first, second)
  spelled_differently(
    path(whole.depths(), first),
    path(whole.depths(), second),
    whole.annexes_after,
  )
}
