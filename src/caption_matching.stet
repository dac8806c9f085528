// Works out which old caption each new one is, once the sections have been matched.
part of matching

fn Matching.pair_captions(edit self, before: Draft, after: Draft) {
  // In a section that kept its wording, they have their old places in it, so they pair in order.
  is_kept = List.filled_by(before.sections.size, index => {
    @pairs.successors[index] is some(successor)
      and before.sections[index].wording == after.sections[successor].wording
  })

  @pair_alone(
    @old_keys(it => if is_kept[it.section] {
      (try @pairs.successors[it.section], it.label.at)
    } else {
      none
    }),
    @new_keys(it => (it.section, it.label.at)),
  )

  // Then they go by their titles. One that cites a caption can't be read until that's been paired,
  // and pairing one as it was written lets those that cite it be read in turn.
  @pair_by_titles(before, after, is_citing: false)
  @pair_citing_titles(before, after)
  @pair_by_titles(before, after, is_citing: true)
  @pair_citing_titles(before, after)

  // One that was retitled may be the only one left in its section.
  @pair_alone(@old_keys(it => @pairs.successors[it.section]), @new_keys(it => it.section))
}

fn title_of(whole: Draft, caption: Caption, update: fn(Reference) -> Reference) -> Text {
  captions.title(whole.sections[caption.section], caption.label, update)
}

fn cited_by(whole: Draft, caption: Caption) -> [Reference] {
  captions.cited_in_title(whole.sections[caption.section], caption.label)
}

fn cites_caption(whole: Draft, caption: Caption) -> Bool {
  cited_by(whole, caption).any(reference => not reference.kind.is_of_section)
}

// For some old captions that have no partner yet, the new ones that they probably became.
type Guesses = Map<Index, Index>

// Returns an old title with its references following their targets, or none if a target is lost.
// Its old number might then be another's, which would pass one caption off as another.
fn Matching.followed_title(self, before: Draft, caption: Caption, guesses: Guesses) -> Text? {
  var is_lost = false
  title = title_of(before, caption, reference => {
    index = @before.resolve(reference) else return reference
    if @successor(reference) is not none { return @follow(reference) }
    if not reference.kind.is_of_section and guesses.get(index) is some(guess) {
      return Reference { ..reference, number: @after.captions.all[guess].label.number }
    }

    is_lost = true
    reference
  })

  if is_lost { none } else { title }
}

// A reference in a title may have been renumbered or left behind, so an old title is read in each
// of these ways in turn.
type Reading = followed | partly_followed | as_written

// A title with no references reads the same in every way, so it's only read once.
fn Reading.applies_to(self, whole: Draft, caption: Caption, is_citing: Bool) -> Bool {
  cites_caption(whole, caption) == is_citing
    and (self == :followed or not cited_by(whole, caption).is_empty())
}

// Pairs the captions whose titles cite other captions, or else those whose titles don't.
fn Matching.pair_by_titles(edit self, before: Draft, after: Draft, is_citing: Bool) {
  for reading in Reading.all {
    afters = @new_keys(it => {
      if not reading.applies_to(after, it, is_citing) { return none }
      title_of(after, it, reference => reference)
    })

    if afters.is_empty() { return }
    befores = @old_keys(it => {
      if not reading.applies_to(before, it, is_citing) { return none }
      match reading {
        :followed => @followed_title(before, it, Guesses())
        :partly_followed => title_of(before, it, reference => @follow(reference))
        :as_written => title_of(before, it, reference => reference)
      }
    })

    @pair_alone(befores, afters)
  }
}

// Pairs the captions whose titles cite other captions, each after those that it cites.
fn Matching.pair_citing_titles(edit self, before: Draft, after: Draft) {
  afters = @new_keys(it => citing_title(after, it, reference => reference))
  if afters.is_empty() { return }
  befores = @old_keys(it => citing_title(before, it, reference => reference))

  // A title may cite one that cites it back, or one that's only paired by the last step.
  lookalikes = @lookalikes(before, after)
  var guesses = Map.of_pairs(lookalikes + @retitled(before, after))

  waiting = Set.of(lookalikes.map(pair => pair.0) + befores.filter_map((_, owner) => owner))
  for index in @cited_first(before, waiting) {
    caption = @before.captions.all[index]
    title = @followed_title(before, caption, guesses)
    _ = guesses.swap_remove(index)  // From here on, it has a partner or is lost.
    if afters.get((caption.label.kind, title else continue)) is some(some(partner)) {
      _ = @caption_pairs.join(index, partner)
    }
  }
}

// Of the captions that cite others, returns those that alone share a title, numbers aside.
fn Matching.lookalikes(self, before: Draft, after: Draft) -> List<(Index, Index)> {
  alone(
    @old_keys(it => citing_title(before, it, reference => Reference { ..reference, number: "" })),
    @new_keys(it => citing_title(after, it, reference => Reference { ..reference, number: "" })),
  )
}

// Of the captions that cite no others, returns those that are the only ones left in a section.
fn Matching.retitled(self, before: Draft, after: Draft) -> List<(Index, Index)> {
  alone(
    @old_keys(it => if cites_caption(before, it) { none } else { @pairs.successors[it.section] }),
    @new_keys(it => if cites_caption(after, it) { none } else { some(it.section) }),
  )
}

fn citing_title(whole: Draft, caption: Caption, update: fn(Reference) -> Reference) -> Text? {
  if cites_caption(whole, caption) { title_of(whole, caption, update) } else { none }
}

// Puts old captions after those that their titles cite. In a ring, the one that's given first comes
// last. A chain of them can be too long for recursion.
fn Matching.cited_first(self, before: Draft, take waiting: Set<Index>) -> List<Index> {
  var ordered = List<Index>(), pending = waiting.keys().reversed().map(index => (index, false))
  while pending.pop() is some((index, is_ready)) {
    if is_ready {
      ordered.push(index)
    } else if waiting.swap_remove(index) {
      pending.push((index, true))
      for reference in cited_by(before, @before.captions.all[index]) {
        if not reference.kind.is_of_section {
          pending.push((@before.resolve(reference) else continue, false))
        }
      }
    }
  }

  ordered
}

// For each key, the caption that has it, or none if several do.
type Owners<K> = Map<(Kind, K), Index?>

fn Matching.old_keys<K: Key + Copy>(self, key: fn(Caption) -> K?) -> Owners<K> {
  owners(@before.captions.all, @caption_pairs.successors, key)
}

fn Matching.new_keys<K: Key + Copy>(self, key: fn(Caption) -> K?) -> Owners<K> {
  owners(@after.captions.all, @caption_pairs.predecessors, key)
}

// Only the captions that have no partner yet count.
fn owners<K: Key + Copy>(all: [Caption], partners: [Index?], key: fn(Caption) -> K?) -> Owners<K> {
  var found = Map<(Kind, K), Index?>()
  for index, caption in all {
    if partners[index] is not none { continue }
    kind_and_key = (caption.label.kind, key(caption) else continue)
    found[kind_and_key] = if found.has(kind_and_key) { none } else { index }
  }

  found
}

// Returns each old and new caption that alone have a key.
fn alone<K: Key + Copy>(befores: Owners<K>, afters: Owners<K>) -> List<(Index, Index)> {
  befores.filter_map((key, owner) => (try owner, try (try afters.get(key))))
}

fn Matching.pair_alone<K: Key + Copy>(edit self, befores: Owners<K>, afters: Owners<K>) {
  for (before, after) in alone(befores, afters) { _ = @caption_pairs.join(before, after) }
}
