// Which old section and caption each new one is, and so where an old reference now leads.
import ./captions
import ./contents { Caption, Contents, Index }
import ./draft { Draft }
import ./owners { Owners }
import ./pairs { Pairs }
import ./references { Kind, Reference }
import ./section_matching

part caption_matching

// Two revisions of a draft, side by side.
pub data Matching { before: Contents, after: Contents, pairs: Pairs, caption_pairs: Pairs }

pub fn Matching.new(before: Draft, after: Draft) -> Matching {
  claim result.before.is_of(before) and result.after.is_of(after)
  claim result.pairs.successors.size == before.sections.size
  claim result.pairs.predecessors.size == after.sections.size
  claim result.caption_pairs.successors.size == result.before.captions.all.size
  claim result.caption_pairs.predecessors.size == result.after.captions.all.size

  old_contents = Contents(before)
  new_contents = Contents(after)
  var matching = Matching {
    pairs: section_matching.pair_sections(before, old_contents, after, new_contents),
    caption_pairs: Pairs(old_contents.captions.all.size, new_contents.captions.all.size),
    before: old_contents,
    after: new_contents,
  }

  matching.pair_captions(before, after)
  matching
}

// Returns what an old reference's target became, if it had one and that's still there.
pub fn Matching.successor(self, reference: Reference) -> Index? {
  before = try @before.resolve(reference)
  if reference.kind.is_of_section {
    @pairs.successors[before]
  } else {
    @caption_pairs.successors[before]
  }
}

// Returns an old reference with its target's new number, or as it was if that has none.
pub fn Matching.follow(self, reference: Reference) -> Reference {
  after = @successor(reference) else return reference
  number = if reference.kind.is_of_section {
    @after.numbers[after]
  } else {
    @after.captions.all[after].label.number
  }

  Reference { ..reference, number }
}
