// The saved data, and the rules for replacing and deleting a draft.
import error
import sha256
import server/rules
import server/saved_state
import server/store
import ./draft
import ./pieces { Hash }
import ./protocol { Name, Offer, Refusal, Revision }
import ./rebuild { Rebuilt }
import ./uploads { Uploads }

const max_drafts = 1000
const lists_kept = 20  // For each draft.
const list_part_size = 1_000_000

// The store can't save a row of over 64 MiB, whatever its options say. This leaves room for the
// rest of the row. A draft and a batch each take one.
const max_row_text = 60 << 20

claim draft.max_size <= max_row_text and protocol.max_batch_size <= max_row_text

// A draft's latest revision. Its text is shared, so that a reader doesn't copy it.
pub type Published {
  pub readonly revision: Revision,
  pub readonly checksum: Hash,
  pub readonly text: Frozen<Text>,
}
  // No draft is ever kept that doesn't match its checksum.
  claim sha256.sha256(@text.value) == @checksum

pub Published is store.Row

// What one revision changed, or a part of that.
data ChangeList { text: Frozen<Text> }

// A draft's name, a revision, and how many parts of its list come before this one.
type ListKey = (Name, Int, Int)

// All that's kept of a deleted draft. A new draft with its name is numbered on from it, so that a
// push or a deletion that was meant for the old one is never taken to mean the new one.
data Deleted { revision: Revision }

pub type State {
  drafts: store.Table<Name, Published> = store.Table(),
  lists: store.Table<ListKey, ChangeList> = store.Table(),
  deleted: store.Table<Name, Deleted> = store.Table(),
  pub uploads: Uploads = Uploads(),
}

pub State is store.Tables { lists as store.key_version(2, by: as_first_part) }

// Under the first version of the keys, a list has just one part.
fn as_first_part(key: (Name, Int)) -> ListKey? { (key.0, key.1, 0) }

pub const database = saved_state.Database<State>.new()

// Waits until the change is on disk. It's saved whole or not at all, and after `down`, either may
// have happened.
pub fn save<T: Copy + Owned>(
  change: pure fn(edit State, edit saved_state.Tx) -> T fails Refusal uses nothing,
) -> T {
  database.change(rules.no_caller(), change) catch error.Error(e) {
    Log.line("can't save a change: {e}")
    fail if e.status == 507 { Refusal.full } else { Refusal.down }
  }
}

pub State is saved_state.Stored {
  fn rules(before: State, after: State, edit tx: saved_state.Tx) {
    is_in_order = after.drafts.all_changes(before.drafts, (name, was, now) => match now {
      some(published) => published.revision - 1 == before.last_revision(name)
      none => after.deleted.get(name)?.revision == was?.revision
    })

    kept_order = tx.keeps_rule("a draft is only replaced by its next revision", is_in_order)
    proved require kept_order

    remembers = after.deleted.all_changes(before.deleted, (name, _, now) => {
      now?.revision == before.last_revision(name)
    })

    kept_deleted = tx.keeps_rule("a deleted draft's last revision is remembered", remembers)
    proved require kept_deleted

    drops_lists = after.drafts.all_changes(before.drafts, (name, _, now) => {
      now is not none or after.lists.keys_in(:under(name)).is_empty()
    })

    adds_latest = after.lists.all_changes(before.lists, ((name, revision, _), _, now) => {
      now is none or after.drafts.get(name)?.revision == revision
    })

    kept_lists = tx.keeps_rule("a deleted draft has no lists", drops_lists and adds_latest)
    proved require kept_lists

    keeps_batches = after.uploads.keeps_batches(before.uploads, tx.now, (name, checksum) => {
      after.drafts.get(name)?.checksum == checksum
    })

    kept_batches = tx.keeps_rule("a saved batch is kept for its sender to resume", keeps_batches)
    proved require kept_batches

    keeps_time = after.uploads.keeps_time(before.uploads, tx.now)
    kept_time = tx.keeps_rule("an upload is never backdated", keeps_time)
    proved require kept_time

    fits = after.lists.all_changes(before.lists, (_, _, now) => {
      (now?.text.size else 0) <= max_row_text
    })

    kept_fit = tx.keeps_rule("no list of changes is too long to be saved", fits)
    proved require kept_fit
  }
}

pub fn State.latest(self, name: Name) -> Published? { @drafts.get(name) }

// The last revision that was published under this name, even if it's been deleted, or else 0.
fn State.last_revision(self, name: Name) -> Revision {
  @drafts.get(name)?.revision else @deleted.get(name)?.revision else 0
}

// Returns the parts of a revision's list in order, or nothing if it isn't kept.
pub fn State.changes(self, name: Name, revision: Revision) -> List<Frozen<Text>> {
  @lists.all().under((name, revision)).values().map(part => part.text)
}

// An offer may be repeated by a sender who never heard that it was published.
pub type Standing = fresh | already_published(Revision)

pub fn State.standing(self, offer: Offer) -> Standing {
  latest = @latest(offer.name)
  if latest is some(published) and published.checksum == offer.checksum {
    return :already_published(published.revision)
  }

  if (latest?.revision else 0) != offer.base { fail Refusal.conflict }
  if latest is none and @drafts.size() >= max_drafts { fail Refusal.full }
  :fresh
}

// Replaces the draft, and returns the revision that now has the offer's checksum.
pub fn State.publish(edit self, offer: Offer, rebuilt: Rebuilt) -> Revision {
  spec was = old @drafts.row(offer.name)
  spec is_repeat = was?.checksum == offer.checksum
  spec is_on_latest = (was?.revision else 0) == offer.base
  spec has_room = was is not none or old @drafts.size() < max_drafts
  spec is_intact = sha256.sha256(rebuilt.text.value) == offer.checksum

  // A draft is replaced exactly when the new one is intact, and revises the latest revision.
  claim succeeds == (is_repeat or (is_intact and is_on_latest and has_room))
  claim if fails or is_repeat { identical(self, old self) }
  claim @drafts.differs_only_at(old @drafts, offer.name)

  // A sender who hears of success can rely on editors' getting what it sent.
  claim if succeeds {
    @drafts.row(offer.name) is some(now)
      and now.revision == result
      and sha256.sha256(now.text.value) == offer.checksum
  }

  // It comes after every revision that the name has had, even a deleted draft's.
  claim if succeeds and not is_repeat {
    result == (was?.revision else (old @deleted).row(offer.name)?.revision else 0) + 1
  }

  // Its list is saved with it.
  claim if succeeds and not is_repeat {
    every number, part in parts_of(rebuilt.changes) {
      @lists.row((offer.name, result, number))?.text == part
    }
  }

  claim every key: ListKey {
    identical(@lists.row(key), (old @lists).row(key))
      or (@lists.row(key)?.text.size else 0) <= list_part_size
  }

  // No list is saved but the latest revision's.
  claim every key: ListKey {
    identical(@lists.row(key), (old @lists).row(key))
      or @lists.row(key) is none
      or @drafts.row(key.0)?.revision == key.1
  }

  if @standing(offer) is :already_published(revision) { return revision }
  if sha256.sha256(rebuilt.text.value) != offer.checksum { fail Refusal.checksum }

  revision = @last_revision(offer.name) + 1
  @drafts.put(offer.name, Published { revision, checksum: offer.checksum, text: rebuilt.text })
  _ = @lists.remove_range(:under((offer.name, revision - lists_kept)))
  for number, part in parts_of(rebuilt.changes) {
    @lists.put((offer.name, revision, number), ChangeList { text: part })
  }

  revision
}

// Unfinished uploads stay, since their senders may resume them.
pub fn State.delete(edit self, name: Name, revision: Revision) {
  spec was = old @drafts.row(name)

  // A draft is deleted exactly when that's its latest revision.
  claim succeeds == (was?.revision == revision)
  claim if fails { identical(self, old self) }

  // Neither its text nor any of its lists is left.
  claim if succeeds {
    @drafts.row(name) is none and @drafts.size() == old @drafts.size() - 1
  }

  claim if succeeds {
    every key: ListKey {
      if key.0 == name { @lists.row(key) is none }
    }
  }

  // Nothing else changes.
  claim @drafts.differs_only_at(old @drafts, name) and identical(@uploads, old @uploads)
  claim every key: ListKey {
    key.0 == name or identical(@lists.row(key), (old @lists).row(key))
  }

  latest = @latest(name) else fail Refusal.missing
  if latest.revision != revision { fail Refusal.conflict }

  @drafts.remove(name)
  _ = @lists.remove_range(:under(name))
  @deleted.put(name, Deleted { revision })
}

fn parts_of(list: Str) -> List<Frozen<Text>> {
  claim result.flat_map(part => part.value.bytes) == list.bytes
  claim every part in result { part.size <= list_part_size }

  var parts = List<Frozen<Text>>(), rest = list
  while not rest.is_empty() {
    part = rest.first_bytes(list_part_size)
    parts.push(Frozen.of(copy part))
    rest = rest[part.size..]
  }

  parts
}

// Rule 6, across a deletion. Once the name has a new draft, someone who was revising the deleted
// one can't replace that, and a deletion that was meant for the old one can't remove it. Only the
// prover uses this.
pub fn is_successor_spared(
  edit state: State,
  revision: Revision,
  successor: (Offer, Rebuilt),
  stale: (Offer, Rebuilt),
) -> ProofOnly<Bool> {
  require stale.0.name == successor.0.name and stale.0.base <= revision
  claim if succeeds { result }

  name = successor.0.name
  state.delete(name, revision)
  _ = state.publish(successor.0, successor.1)
  spec published = state

  _ = state.publish(stale.0, stale.1) catch _ { 0 }
  state.delete(name, stale.0.base) catch _ {}
  proof_only(identical(state, published))
}
