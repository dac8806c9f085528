// The number that follows from a section's position. Only claims use this.
part of draft

pub spec fn Draft.depths(self) -> [Int] { @sections.map(section => Int(section.depth)) }

pub spec fn number_of(depths: [Int], index: Int) -> [u8] { dotted(path(depths, index)) }

// The parts of a section's number, such as [4, 2].
pub spec fn path(depths: [Int], index: Int) -> [Int] {
  decreases index + 1

  depth = depths.get(index) else return []
  next_path(path(depths, index - 1), depth)
}

pub spec fn next_path(previous: [Int], depth: Int) -> [Int] {
  if depth <= 0 { return [] }
  if depth > previous.size { return previous + [1] }
  previous[..depth - 1] + [previous[depth - 1] + 1]
}

pub spec fn dotted(parts: [Int]) -> [u8] { parts.map(part => signed_decimal(part)).join(".") }

// No two sections have the same number, as long as only the first is front matter.
pub proof fn numbers_differ(depths: [Int], first: Int, second: Int) {
  require 0 <= first < second < depths.size
  require every index in 1..depths.size { depths[index] > 0 }
  claim number_of(depths, first) != number_of(depths, second)

  paths_rise(depths, first, second)
  dotted_differently(path(depths, first), path(depths, second))
}
