// The saved data, and the rules for replacing a draft.
import sha256
import server/saved_state
import server/store
import ./pieces { Hash }
import ./protocol { Name, Offer, Refusal, Revision }
import ./rebuild { Rebuilt }
import ./uploads { Uploads }

const max_drafts = 1000
const lists_kept = 20  // For each draft.

// A draft's latest revision. Its text is shared, so that a reader doesn't copy it.
pub data Published { revision: Revision, checksum: Hash, text: Frozen<Text> }

// What one revision changed.
data ChangeList { text: Frozen<Text> }

pub type State {
  drafts: store.Table<Name, Published> = store.Table(),
  lists: store.Table<(Name, Int), ChangeList> = store.Table(),
  pub uploads: Uploads = Uploads(),
}

pub State is store.Tables

pub const database = saved_state.Database<State>.new()

pub State is saved_state.Stored {
  fn rules(before: State, after: State, edit tx: saved_state.Tx) {
    is_in_order = after.drafts.all_changes(before.drafts, (_, was, now) => {
      now is some(published) and published.revision == (was?.revision else 0) + 1
    })

    tx.guard_rule("a draft is only replaced by its next revision", is_in_order)
  }
}

pub fn State.latest(self, name: Name) -> Published? { @drafts.get(name) }

pub fn State.changes(self, name: Name, revision: Revision) -> Frozen<Text>? {
  @lists.get((name, revision))?.text
}

// An offer may be repeated by a sender who never heard that it was published.
pub type Standing = fresh | already_published(Revision)

pub fn State.standing(self, offer: Offer) -> Standing {
  latest = @latest(offer.name)
  if latest is some(published) and published.checksum == offer.checksum {
    return :already_published(published.revision)
  }

  if (latest?.revision else 0) != offer.base { fail Refusal.conflict }
  if latest is none and @drafts.size() >= max_drafts { fail Refusal.full }
  :fresh
}

// Replaces the draft, and returns the revision that now has the offer's checksum.
pub fn State.publish(edit self, offer: Offer, rebuilt: Rebuilt) -> Revision {
  if @standing(offer) is :already_published(revision) { return revision }
  if sha256.sha256(rebuilt.text.value) != offer.checksum { fail Refusal.checksum }

  revision = offer.base + 1
  @drafts.put(offer.name, Published { revision, checksum: offer.checksum, text: rebuilt.text })
  @lists.put((offer.name, revision), ChangeList { text: rebuilt.changes })
  @lists.remove((offer.name, revision - lists_kept))
  revision
}
