// Works out which old caption each new one is, once the sections have been matched.
part of matching

fn Matching.pair_captions(edit self, before: Draft, after: Draft) {
  // In a section that kept its wording, they have their old places in it, so they pair in order.
  is_kept = List.filled_by(before.sections.size, index => {
    @pairs.successors[index] is some(successor)
      and before.sections[index].wording == after.sections[successor].wording
  })

  @pair_alone(
    @old_keys(it => if is_kept[it.section] {
      (try @pairs.successors[it.section], it.label.at)
    } else {
      none
    }),
    @new_keys(it => (it.section, it.label.at)),
  )

  // Then they go by their titles. A reference in a title may have been renumbered, or left behind.
  for is_renumbered in [true, false] {
    @pair_alone(
      @old_keys(it => captions.title(before.sections[it.section], it.label, target => {
        if is_renumbered { @follow(target) } else { target }
      })),
      @new_keys(it => captions.title(after.sections[it.section], it.label, target => target)),
    )
  }

  // One that was retitled may be the only one left in its section.
  @pair_alone(@old_keys(it => @pairs.successors[it.section]), @new_keys(it => it.section))
}

// For each key, the caption that has it, or none if several do.
type Owners<K> = Map<(Kind, K), Index?>

fn Matching.old_keys<K: Key + Copy>(self, key: fn(Caption) -> K?) -> Owners<K> {
  owners(@before.captions.all, @caption_pairs.successors, key)
}

fn Matching.new_keys<K: Key + Copy>(self, key: fn(Caption) -> K?) -> Owners<K> {
  owners(@after.captions.all, @caption_pairs.predecessors, key)
}

// Only the captions that have no partner yet count.
fn owners<K: Key + Copy>(all: [Caption], partners: [Index?], key: fn(Caption) -> K?) -> Owners<K> {
  var found = Map<(Kind, K), Index?>()
  for index, caption in all {
    if partners[index] is not none { continue }
    kind_and_key = (caption.label.kind, key(caption) else continue)
    found[kind_and_key] = if found.has(kind_and_key) { none } else { index }
  }

  found
}

// Pairs an old and a new caption if they alone have a key.
fn Matching.pair_alone<K: Key + Copy>(edit self, befores: Owners<K>, afters: Owners<K>) {
  for key, owner in befores {
    if owner is some(before) and afters.get(key) is some(some(after)) {
      _ = @caption_pairs.join(before, after)
    }
  }
}
