// Which section of one revision is which section of the next. Captions are paired in the same way.
import ./contents { Index }

pub type Pairs {
  pub readonly successors: List<Index?>,    // For each old section, the new one that it became.
  pub readonly predecessors: List<Index?>,  // For each new section, the old one that it was.
}
  // No two sections are ever merged into one, and none is split in two, even if they read the same.
  claim every before, successor in @successors {
    if successor is some(after) {
      after < @predecessors.size and @predecessors[after] == before
    }
  }
  claim every after, predecessor in @predecessors {
    if predecessor is some(before) { before < @successors.size and @successors[before] == after }
  }

pub fn Pairs.new(old_count: Size, new_count: Size) -> Pairs {
  Pairs {
    successors: List<Index?>.filled(old_count, none),
    predecessors: List<Index?>.filled(new_count, none),
  }
}

// Returns false, and does nothing, if either section already has a partner.
pub fn Pairs.join(edit self, before: Index, after: Index) -> Bool {
  if @successors[before] is not none or @predecessors[after] is not none { return false }
  @successors[before] = after
  @predecessors[after] = before
  true
}
