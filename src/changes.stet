// Sorts the differences between two revisions into real edits, moves and renumbering.
import diff
import ./contents { Index }
import ./draft { Draft }
import ./matching { Matching }
import ./references { Reference }

part meaning, proofs/changes

pub type Change =
  | added(after: Index)
  | removed(before: Index)
  | reworded(before: Index, after: Index)
  | retargeted(before: Index, after: Index)  // One of its references points somewhere else.
  | moved(before: Index, after: Index)
  | renumbered(before: Index, after: Index)
  | references_renumbered(before: Index, after: Index)
  | caption_renumbered(before: Index, after: Index)  // These are captions, and not sections.

pub type Comparison {
  pub readonly before: read Draft,
  pub readonly after: read Draft,
  pub readonly matching: Matching,
}
  // The tables of contents and the pairs are those of these two drafts.
  claim @matching.before.is_of(@before) and @matching.after.is_of(@after)
  claim @matching.pairs.successors.size == @before.sections.size
  claim @matching.pairs.predecessors.size == @after.sections.size
  claim @matching.caption_pairs.successors.size == @matching.before.captions.all.size
  claim @matching.caption_pairs.predecessors.size == @matching.after.captions.all.size

pub fn Comparison.new(before: Draft, after: Draft) -> Comparison {
  claim result.before == before and result.after == after

  Comparison { before, after, matching: Matching(before, after) }
}

// Whether a reference that gave one number and now gives another still means the same section or
// caption.
pub fn Comparison.keeps_target(self, was: Reference, now: Reference) -> Bool {
  claim result == @means_the_same(was, now)

  // In each draft, the table of contents finds what the claim says a reference leads to.
  proof looks_up(@matching.before, @before, was)
  proof looks_up(@matching.after, @after, now)
  if was.kind != now.kind { return false }
  match @matching.after.resolve(now) {
    some(after) => @matching.successor(was) == after
    none => @matching.before.resolve(was) is none and was.number == now.number
  }
}

// Each reference in a section as it was and as it is, or nothing if it was reworded.
pub fn Comparison.references(self, before: Index, after: Index) -> List<(Reference, Reference)> {
  was = @before.sections[before]
  now = @after.sections[after]
  if was.wording != now.wording { return [] }
  var pairs = List.filled_by(was.mentions.size, at => (was.mentions[at], now.mentions[at]))
  pairs.retain(pair => not pair.0.is_caption)
  pairs
}

fn Comparison.edit_of(self, after: Index) -> Change? {
  claim (result is none) == @is_unedited(after)
  claim if result is some(change) { is_edit_of(change, after) and @is_edit(change) }

  before = @matching.pairs.predecessors[after] else return :added(after)
  if @before.sections[before].wording != @after.sections[after].wording {
    return :reworded(before, after)
  }

  if @references(before, after).all(((was, now)) => @keeps_target(was, now)) { return none }
  :retargeted(before, after)
}

pub fn Comparison.edits(self) -> List<Change> {
  // However the sections were matched, no edit is left out.
  claim every after in 0..@after.sections.size {
    @is_unedited(after) or any change in result { is_edit_of(change, after) }
  }

  claim every before in 0..@before.sections.size {
    @matching.pairs.successors.get(before) is some(some(_)) or result.has(:removed(before))
  }

  // Each one has the right sections and the right kind, and none is listed twice.
  claim every change: Change { result.has(change) == @is_edit(change) }
  claim result.all_distinct(change => change)

  var found = List<Change>()
  for after in 0..@after.sections.size {
    invariant every change: Change {
      found.has(change)
        == (@is_edit(change) and new_section_of(change) is some(index) and index < after)
    }

    invariant every index in 0..after {
      @is_unedited(index) or any change in found { is_edit_of(change, index) }
    }

    if @edit_of(after) is some(change) { found.push(change) }
  }

  for before in 0..@before.sections.size {
    invariant every change: Change {
      found.has(change)
        == (@is_edit(change) and not (change is :removed(index) and index >= before))
    }

    if @matching.pairs.successors[before] is none { found.push(:removed(before)) }
  }

  found
}

// Rule 10 for tables and figures, whatever their titles are. If a reference meant one caption, and
// now gives the number of any but the one that it became, its section is among the edits.
pub proof fn a_reference_to_another_caption_is_an_edit(
  compared: Comparison,
  before: Index,
  after: Index,
  at: Size,
  meant: Index,
  means: Index,
) {
  require compared.is_pair(before, after)
  require compared.before.sections.get(before)?.mentions.get(at) is some(was)
    and not was.is_caption
    and was.kind is :table | :figure
    and target_in(compared.before, was) == meant
  require compared.after.sections.get(after)?.mentions.get(at) is some(now)
    and target_in(compared.after, now) == means
  require not compared.is_caption_pair(meant, means)
  claim if compared.edits() returns edits {
    any change in edits { is_edit_of(change, after) }
  }
}

// A section has moved if it has another parent, or is out of order among its siblings. Its
// subsections, and the siblings that it passed, have only been renumbered.
pub fn Comparison.moves(self) -> List<Change> {
  claim every change in result { change is :moved(before, after) and @is_pair(before, after) }
  claim result.all_distinct(change => change)

  // No move is left out: the other sections have the parents that they had, and are in the same
  // order under them.
  claim @has_no_other_moves(result, @after.sections.size)

  // Nothing is proved of the diff, so this checks each section that it says has stayed.
  is_in_order = @find_in_order()
  predecessors = @matching.pairs.predecessors
  var found = List<Change>(), last_to_stay = List<Index>.filled(@after.sections.size, 0)
  for after in 1..@after.sections.size {
    invariant every change in found {
      change is :moved(before, index) and @is_pair(before, index) and index < after
    }

    invariant every index in 1..after {
      if @unlisted_origin(found, index) is some(before) {
        before <= last_to_stay[@matching.after.parents[index]]
      }
    }

    // A section only stays if it came after every sibling that has stayed so far.
    invariant @has_no_other_moves(found, after)

    before = predecessors[after] else continue
    parent = @matching.after.parents[after]
    has_same_parent = predecessors[parent] == @matching.before.parents[before]
    if is_in_order[before] and has_same_parent and before > last_to_stay[parent] {
      last_to_stay[parent] = before
    } else {
      found.push(:moved(before, after))
    }
  }

  found
}

// For each old section, whether it's among the siblings that a diff finds still in order.
fn Comparison.find_in_order(self) -> List<Bool> {
  predecessors = @matching.pairs.predecessors
  var is_in_order = List.filled(@before.sections.size, false)
  for parent, children in @matching.after.children {
    old_parent = predecessors[parent] else continue
    old_children = @matching.before.children[old_parent]
    for step in diff.items(old_children, children.filter_map(child => predecessors[child])) {
      if step is :same(at, _) { is_in_order[old_children[at]] = true }
    }
  }

  is_in_order
}

// Each section's own lines come before those of its captions.
pub fn Comparison.renumbering(self) -> List<Change> {
  claim every change: Change {
    result.has(change) == (@is_renumbering(change) or @is_caption_renumbering(change))
  }

  claim result.all_distinct(change => change)

  var found = @renumbered_sections() + @renumbered_captions()
  found.sort_by_int(change => match change {
    :renumbered(_, after) | :references_renumbered(_, after) => after
    :caption_renumbered(_, after) => @matching.after.captions.all[after].section
    else => panic("only renumbering was found")
  })

  found
}

fn Comparison.renumbered_captions(self) -> List<Change> {
  claim every change: Change { result.has(change) == @is_caption_renumbering(change) }
  claim result.all_distinct(change => change)

  var found = List<Change>()
  for after, predecessor in @matching.caption_pairs.predecessors {
    invariant every change: Change {
      found.has(change)
        == (@is_caption_renumbering(change)
          and change is :caption_renumbered(_, index)
          and index < after)
    }

    before = predecessor else continue
    if @matching.before.captions.all[before].label.number
        != @matching.after.captions.all[after].label.number {
      found.push(:caption_renumbered(before, after))
    }
  }

  found
}

fn Comparison.renumbered_sections(self) -> List<Change> {
  claim every change: Change { result.has(change) == @is_renumbering(change) }
  claim result.all_distinct(change => change)

  var found = List<Change>()
  for after, predecessor in @matching.pairs.predecessors {
    invariant every change: Change {
      found.has(change)
        == (@is_renumbering(change) and new_section_of(change) is some(index) and index < after)
    }

    invariant found.all_distinct(change => change)

    before = predecessor else continue
    if @matching.before.numbers[before] != @matching.after.numbers[after] {
      found.push(:renumbered(before, after))
    }

    if @references(before, after)
        .any(((was, now)) => was.number != now.number and @keeps_target(was, now)) {
      found.push(:references_renumbered(before, after))
    }
  }

  found
}
