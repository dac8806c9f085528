// Works out which old caption each new one is, once the sections have been matched.
part of matching

// These are README.md's three steps. Each only sees the captions that have no partner yet.
fn Matching.pair_captions(edit self, before: Draft, after: Draft) {
  @join_captions(@in_kept_sections(before, after))
  @pair_by_titles(before, after)
  @join_captions(@only_ones_left(before, after, counts: (_, _) => true))
}

// ## Step 1: by their places in a section that kept its wording

fn Matching.in_kept_sections(self, before: Draft, after: Draft) -> CaptionPairs {
  is_kept = List.filled_by(before.sections.size, index => {
    @pairs.successors[index] is some(successor)
      and before.sections[index].wording == after.sections[successor].wording
  })

  befores = @old_keys(it => {
    if is_kept[it.section] { (try @pairs.successors[it.section], it.label.at) } else { none }
  })

  befores.pairs_with(@new_keys(it => (it.section, it.label.at)))
}

// ## Step 2: by their titles

// A citing title has a reference to a table or a figure. A plain one may still refer to a section.
type TitleKind = plain | citing

// A citing title can't be followed until what it cites has been paired. So the plain titles go
// first, and then the chains of citations that lead to them. The citing titles that remain may have
// been left behind, and pairing one of those opens the chains that lead to it.
fn Matching.pair_by_titles(edit self, before: Draft, after: Draft) {
  for kind in [TitleKind.plain, :citing] {
    @compare_titles(before, after, kind)
    @follow_chains(before, after)
  }
}

// A reference in a title may have been renumbered or left behind, so an old title is read in each
// of these ways in turn.
type Reading = followed | partly_followed | as_written

// A title with no references reads the same in every way, so it's only read once.
fn Reading.applies_to(self, whole: Draft, caption: Caption, kind: TitleKind) -> Bool {
  title_kind(whole, caption) == kind
    and (self == :followed or not cited_by(whole, caption).is_empty())
}

// Compares all the titles of one kind at once, going only by the pairs that were made before each
// reading.
fn Matching.compare_titles(edit self, before: Draft, after: Draft, kind: TitleKind) {
  for reading in Reading.all {
    afters = @new_keys(it => {
      if reading.applies_to(after, it, kind) { written_title(after, it) } else { none }
    })

    if afters.is_empty() { return }
    befores = @old_keys(it => {
      if not reading.applies_to(before, it, kind) { return none }
      match reading {
        :followed => @followed_title(before, it, Guesses())
        :partly_followed => title_of(before, it, reference => @follow(reference))
        :as_written => written_title(before, it)
      }
    })

    @join_captions(befores.pairs_with(afters))
  }
}

// For some old captions that have no partner yet, the new ones that they probably became.
type Guesses = Map<Index, Index>

// Pairs the citing titles one at a time, each after those that it cites.
fn Matching.follow_chains(edit self, before: Draft, after: Draft) {
  afters = @new_keys(it => citing_title(after, it, reference => reference))
  if afters.is_empty() { return }
  befores = @old_keys(it => citing_title(before, it, reference => reference))

  // A title may cite one that cites it back, or one that step 3 has yet to pair.
  lookalikes = @lookalikes(before, after)
  retitled = @only_ones_left(before, after, counts: (whole, it) => title_kind(whole, it) == :plain)
  var guesses = Map.of_pairs(lookalikes + retitled)

  waiting = Set.of(lookalikes.map(pair => pair.0) + befores.sole_owners())
  for index in @cited_first(before, waiting) {
    caption = @before.captions.all[index]
    title = @followed_title(before, caption, guesses)
    _ = guesses.swap_remove(index)  // From here on, it has a partner or is lost.
    if afters.sole_owner((caption.label.kind, title else continue)) is some(partner) {
      _ = @caption_pairs.join(index, partner)
    }
  }
}

// Returns the captions that alone share a citing title, numbers aside.
fn Matching.lookalikes(self, before: Draft, after: Draft) -> CaptionPairs {
  befores = @old_keys(it => citing_title(before, it, without_number))
  befores.pairs_with(@new_keys(it => citing_title(after, it, without_number)))
}

fn without_number(reference: Reference) -> Reference { Reference { ..reference, number: "" } }

// Puts old captions after those that their titles cite. In a ring, the one that's given first comes
// last. A chain of them can be too long for recursion.
fn Matching.cited_first(self, before: Draft, take waiting: Set<Index>) -> List<Index> {
  var ordered = List<Index>(), pending = waiting.keys().reversed().map(index => (index, false))
  while pending.pop() is some((index, is_ready)) {
    if is_ready {
      ordered.push(index)
    } else if waiting.swap_remove(index) {
      pending.push((index, true))
      for reference in cited_by(before, @before.captions.all[index]) {
        if not reference.kind.is_of_section {
          pending.push((@before.resolve(reference) else continue, false))
        }
      }
    }
  }

  ordered
}

// ## Step 3: by being the only ones left in a section

fn Matching.only_ones_left(
  self,
  before: Draft,
  after: Draft,
  counts: fn(Draft, Caption) -> Bool,
) -> CaptionPairs {
  befores = @old_keys(it => if counts(before, it) { @pairs.successors[it.section] } else { none })
  befores.pairs_with(@new_keys(it => if counts(after, it) { some(it.section) } else { none }))
}

// ## Reading a title

fn cited_by(whole: Draft, caption: Caption) -> [Reference] {
  captions.cited_in_title(whole.sections[caption.section], caption.label)
}

fn title_kind(whole: Draft, caption: Caption) -> TitleKind {
  if cited_by(whole, caption).all(it => it.kind.is_of_section) { :plain } else { :citing }
}

fn title_of(whole: Draft, caption: Caption, update: fn(Reference) -> Reference) -> Text {
  captions.title(whole.sections[caption.section], caption.label, update)
}

fn written_title(whole: Draft, caption: Caption) -> Text { title_of(whole, caption, it => it) }

fn citing_title(whole: Draft, caption: Caption, update: fn(Reference) -> Reference) -> Text? {
  if title_kind(whole, caption) == :citing { title_of(whole, caption, update) } else { none }
}

// Returns an old title with its references following their targets, or none if a target is lost.
// Its old number might then be another's, which would pass one caption off as another.
fn Matching.followed_title(self, before: Draft, caption: Caption, guesses: Guesses) -> Text? {
  var is_lost = false
  title = title_of(before, caption, reference => {
    index = @before.resolve(reference) else return reference
    if @successor(reference) is not none { return @follow(reference) }
    if not reference.kind.is_of_section and guesses.get(index) is some(guess) {
      return Reference { ..reference, number: @after.captions.all[guess].label.number }
    }

    is_lost = true
    reference
  })

  if is_lost { none } else { title }
}

// ## Pairing by a key

// Each is an old caption and a new one.
type CaptionPairs = List<(Index, Index)>

fn Matching.join_captions(edit self, found: CaptionPairs) {
  for (before, after) in found { _ = @caption_pairs.join(before, after) }
}

fn Matching.old_keys<K: Key + Copy>(self, key: fn(Caption) -> K?) -> Owners<(Kind, K)> {
  keys_of_singles(@before.captions.all, @caption_pairs.successors, key)
}

fn Matching.new_keys<K: Key + Copy>(self, key: fn(Caption) -> K?) -> Owners<(Kind, K)> {
  keys_of_singles(@after.captions.all, @caption_pairs.predecessors, key)
}

// Only the captions that have no partner yet count, and a table never shares a key with a figure.
fn keys_of_singles<K: Key + Copy>(
  all: [Caption],
  partners: [Index?],
  key: fn(Caption) -> K?,
) -> Owners<(Kind, K)> {
  var found = Owners<(Kind, K)>()
  for index, caption in all {
    if partners[index] is none {
      found.add((caption.label.kind, key(caption) else continue), index)
    }
  }

  found
}
