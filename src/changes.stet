// Sorts the differences between two revisions into real edits, moves and renumbering.
import diff
import ./contents { Index }
import ./draft { Draft }
import ./matching { Matching }

pub type Change =
  | added(after: Index)
  | removed(before: Index)
  | reworded(before: Index, after: Index)
  | retargeted(before: Index, after: Index)  // One of its references points somewhere else.
  | moved(before: Index, after: Index)
  | renumbered(before: Index, after: Index)
  | references_renumbered(before: Index, after: Index)

pub data Comparison { before: read Draft, after: read Draft, matching: Matching }

pub fn Comparison.new(before: Draft, after: Draft) -> Comparison {
  Comparison { before, after, matching: Matching(before, after) }
}

// Whether a reference that gave one number and now gives another still means the same section.
pub fn Comparison.keeps_target(self, was: Str, now: Str) -> Bool {
  match (@matching.before.resolve(was), @matching.after.resolve(now)) {
    (some(before), some(after)) => @matching.pairs.successors[before] == after
    (none, none) => was == now
    else => false
  }
}

// The old and new number of each reference in a section, or nothing if it was reworded.
pub fn Comparison.references(self, before: Index, after: Index) -> List<(Text, Text)> {
  was = @before.sections[before]
  now = @after.sections[after]
  if was.wording != now.wording { return [] }
  List.filled_by(was.targets.size, at => (was.targets[at], now.targets[at]))
}

// Whether a new section says what its old one did, and each of its references means what it did.
spec fn Comparison.is_unedited(self, after: Index) -> Bool {
  some(some(before)) = @matching.pairs.predecessors.get(after) else return false
  was = @before.sections.get(before) else return false
  now = @after.sections.get(after) else return false
  was.wording == now.wording and every at, target in was.targets {
    now.targets.get(at) is some(new_target) and @means_the_same(target, new_target)
  }
}

spec fn Comparison.means_the_same(self, was: Text, now: Text) -> Bool {
  new_section = @matching.after.by_number.get(now)
  old_section = @matching.before.by_number.get(was) else return new_section is none and was == now
  new_section is not none and @matching.pairs.successors.get(old_section) == some(new_section)
}

spec fn is_edit_of(change: Change, after: Index) -> Bool {
  match change {
    :added(index) | :reworded(_, index) | :retargeted(_, index) => index == after
    else => false
  }
}

fn Comparison.edit_of(self, after: Index) -> Change? {
  claim (result is none) == @is_unedited(after)
  claim if result is some(change) { is_edit_of(change, after) }

  before = @matching.pairs.predecessors[after] else return :added(after)
  if @before.sections[before].wording != @after.sections[after].wording {
    return :reworded(before, after)
  }

  if @references(before, after).all(((was, now)) => @keeps_target(was, now)) { return none }
  :retargeted(before, after)
}

pub fn Comparison.edits(self) -> List<Change> {
  // However the sections were matched, no edit is left out.
  claim every after in 0..@after.sections.size {
    @is_unedited(after) or any change in result { is_edit_of(change, after) }
  }

  claim every before in 0..@before.sections.size {
    @matching.pairs.successors.get(before) is some(some(_)) or result.has(:removed(before))
  }

  var found = List<Change>()
  for after in 0..@after.sections.size {
    if @edit_of(after) is some(change) { found.push(change) }
  }

  for before in 0..@before.sections.size {
    if @matching.pairs.successors[before] is none { found.push(:removed(before)) }
  }

  found
}

// A section has moved if it has another parent, or is out of order among its siblings. Its
// subsections, and the siblings that it passed, have only been renumbered.
pub fn Comparison.moves(self) -> List<Change> {
  predecessors = @matching.pairs.predecessors
  var has_stayed = List.filled(@before.sections.size, false)
  for parent, children in @matching.after.children {
    old_parent = predecessors[parent] else continue
    old_children = @matching.before.children[old_parent]
    for step in diff.items(old_children, children.filter_map(child => predecessors[child])) {
      if step is :same(at, _) { has_stayed[old_children[at]] = true }
    }
  }

  var found = List<Change>()
  for after in 1..@after.sections.size {
    before = predecessors[after] else continue
    if not has_stayed[before] { found.push(:moved(before, after)) }
  }

  found
}

pub fn Comparison.renumbering(self) -> List<Change> {
  var found = List<Change>()
  for after, predecessor in @matching.pairs.predecessors {
    before = predecessor else continue
    if @matching.before.numbers[before] != @matching.after.numbers[after] {
      found.push(:renumbered(before, after))
    }

    if @references(before, after).any(((was, now)) => was != now and @keeps_target(was, now)) {
      found.push(:references_renumbered(before, after))
    }
  }

  found
}
