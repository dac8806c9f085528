// What each kind of change means, given just the two drafts and which section became which. Only
// claims use this.
part of changes

pub spec fn Comparison.is_pair(self, before: Int, after: Int) -> Bool {
  @matching.pairs.predecessors.get(after) is some(some(partner)) and partner == before
}

// The section that has a number, going by its position alone.
pub spec fn section_numbered(whole: Draft, number: [u8]) -> Int? {
  range_list(0, whole.sections.size).find_where(index => whole.number_at(index) == number)
}

pub spec fn Comparison.is_caption_pair(self, before: Int, after: Int) -> Bool {
  @matching.caption_pairs.predecessors.get(after) is some(some(partner)) and partner == before
}

// The section or the caption that a reference leads to.
pub spec fn target_in(whole: Draft, reference: Reference) -> Int? {
  match reference.kind {
    :sign | :annex => section_numbered(whole, reference.number)
    :table | :figure =>
      contents.caption_numbered(contents.captions_in(whole), reference.kind, reference.number)
  }
}

// Whether two references lead to the same section or caption, or are the same number that leads
// nowhere.
pub spec fn Comparison.means_the_same(self, was: Reference, now: Reference) -> Bool {
  if was.kind != now.kind { return false }
  new_target = target_in(@after, now)
  before = target_in(@before, was) else return new_target is none and was.number == now.number
  after = new_target else return false
  if was.kind is :sign | :annex { @is_pair(before, after) } else { @is_caption_pair(before, after) }
}

// Whether a new section says what its old one did, and each of its references means what it did.
pub spec fn Comparison.is_unedited(self, after: Index) -> Bool {
  some(some(before)) = @matching.pairs.predecessors.get(after) else return false
  was = @before.sections.get(before) else return false
  now = @after.sections.get(after) else return false
  was.wording == now.wording and every at, mention in was.mentions {
    mention.is_caption
      or (now.mentions.get(at) is some(new_mention) and @means_the_same(mention, new_mention))
  }
}

pub spec fn is_edit_of(change: Change, after: Index) -> Bool {
  match change {
    :added(index) | :reworded(_, index) | :retargeted(_, index) => index == after
    else => false
  }
}

pub spec fn Comparison.keeps_wording(self, before: Index, after: Index) -> Bool {
  @before.sections.get(before)?.wording == @after.sections.get(after)?.wording
}

pub spec fn Comparison.is_edit(self, change: Change) -> Bool {
  match change {
    :added(after) => @matching.pairs.predecessors.get(after) is some(none)
    :removed(before) => @matching.pairs.successors.get(before) is some(none)
    :reworded(before, after) => @is_pair(before, after) and not @keeps_wording(before, after)
    :retargeted(before, after) => {
      @is_pair(before, after) and @keeps_wording(before, after) and not @is_unedited(after)
    }
    :moved(_, _) | :renumbered(_, _) | :references_renumbered(_, _) | :caption_renumbered(_, _) =>
      false
  }
}

// The old section that a new one was, unless it's listed as having moved.
pub spec fn Comparison.unlisted_origin(self, moves: [Change], after: Index) -> Index? {
  some(some(before)) = @matching.pairs.predecessors.get(after) else return none
  if moves.has(:moved(before, after)) { none } else { before }
}

// Whether the first `count` new sections are where they were, apart from these moves.
pub spec fn Comparison.has_no_other_moves(self, moves: [Change], count: Size) -> Bool {
  old_parents = @matching.before.parents
  new_parents = @matching.after.parents
  every after in 1..count {
    if @unlisted_origin(moves, after) is some(before) {
      old_parents.get(before) is some(old_parent)
        and new_parents.get(after) is some(new_parent)
        and @is_pair(old_parent, new_parent)
        and every sibling in 1..after {
          if new_parents[sibling] == new_parent
              and @unlisted_origin(moves, sibling) is some(earlier) {
            earlier < before
          }
        }
    }
  }
}

pub spec fn Comparison.is_renumbering(self, change: Change) -> Bool {
  match change {
    :renumbered(before, after) => {
      @is_pair(before, after) and @before.number_at(before) != @after.number_at(after)
    }
    :references_renumbered(before, after) => {
      @is_pair(before, after)
        and @keeps_wording(before, after)
        and @has_renumbered_reference(before, after)
    }
    :added(_) | :removed(_) | :reworded(_, _) | :retargeted(_, _) | :moved(_, _) => false
    :caption_renumbered(_, _) => false
  }
}

pub spec fn Comparison.is_caption_renumbering(self, change: Change) -> Bool {
  change is :caption_renumbered(before, after)
    and @is_caption_pair(before, after)
    and contents.captions_in(@before).get(before)?.label.number
      != contents.captions_in(@after).get(after)?.label.number
}

pub spec fn Comparison.has_renumbered_reference(self, before: Index, after: Index) -> Bool {
  was = @before.sections.get(before) else return false
  now = @after.sections.get(after) else return false
  any at, mention in was.mentions {
    now.mentions.get(at) is some(new_mention)
      and not mention.is_caption
      and mention.number != new_mention.number
      and @means_the_same(mention, new_mention)
  }
}
