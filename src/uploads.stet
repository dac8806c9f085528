// The batches of uploads that haven't finished, so that a sender can go on where it was cut off.
import server/store
import ./draft
import ./pieces { Hash }
import ./protocol { Name, Refusal }

const max_uploads_per_user = 8
const lifetime = 24h * 7

// The largest draft's pieces come to about 110 MB, counting `piece_overhead` for keeping each one.
// Pushes of one text that run at once share an upload, and each may save every piece in it.
const max_upload_size = protocol.max_pushes_per_user * (128 << 20)
const piece_overhead = 64

// The sender's name, and the checksum of the draft that it's sending.
pub type UploadId = (Text, Hash)

// An upload's id, and how many batches came before this one.
pub type BatchKey = (Text, Hash, Int)

data Upload {
  size: Size,
  batch_count: Size,
  last_batch_at: Moment,
  sole_draft: Name? = none,  // The draft that its batches were sent for, if it's known to be one.
}

pub data Batch { pieces: Frozen<List<Text>> }

pub type Uploads {
  open: store.Table<UploadId, Upload> = store.Table(),
  batches: store.Table<BatchKey, Batch> = store.Table(),
}

pub Uploads is store.Tables

pub fn Uploads.new() -> Uploads { Uploads {} }

pub fn Uploads.batches_of(self, id: UploadId) -> List<Batch> {
  claim every number: Int {
    if @batches.row((id.0, id.1, number)) is some(batch) { result.has(batch) }
  }

  @batches.all().under(id).values()
}

pub fn Uploads.add(edit self, id: UploadId, name: Name, batch: Batch, now: Moment) {
  spec was = (old @open).row(id)
  spec total = (was?.size else 0) + batch.pieces.sum(piece => piece.size + 64)

  // There's room for any draft, even if each push that its sender may run at once sends all of it.
  claim if total <= protocol.max_pushes_per_user * largest_draft() { succeeds }

  // A batch is saved exactly when it's within the quota, and starts the upload's week again.
  claim succeeds == (total <= 256 << 20)
  claim if fails { identical(self, old self) }
  claim if succeeds {
    @batches.row((id.0, id.1, was?.batch_count else 0)) == batch
      and @open.row(id)?.last_batch_at == now
  }

  // An upload only names a draft if each of its batches was sent for that one.
  claim if succeeds and @open.row(id)?.sole_draft is some(sole) {
    sole == name and (was is none or was?.sole_draft == name)
  }

  // Every other batch stays, unless a user's ninth upload drops their stalest.
  claim every key: BatchKey {
    @keeps_batch(old self, key)
      or (was is none and key.0 == id.0 and (old self).is_stalest_of_eight((key.0, key.1)))
  }

  claim every other: UploadId {
    other == id or @open.row(other) is none or identical(@open.row(other), (old @open).row(other))
  }

  so_far = @open.get(id)
  size = (so_far?.size else 0) + batch.pieces.sum(piece => piece.size + piece_overhead)
  if size > max_upload_size { fail Refusal.too_large }
  if so_far is none { @make_room(id.0) }

  number = so_far?.batch_count else 0
  @batches.insert((id.0, id.1, number), batch)
  sole_draft: Name? = if so_far is none or so_far?.sole_draft == name { name } else { none }
  @open.put(id, Upload { size, batch_count: number + 1, last_batch_at: now, sole_draft })
}

// Drops an upload whose text is now the named draft's, unless another draft may still need it.
pub fn Uploads.finish(edit self, id: UploadId, name: Name) {
  claim every key: BatchKey {
    @keeps_batch(old self, key)
      or ((key.0, key.1) == id and (old @open).row(id)?.sole_draft == name)
  }

  if @open.get(id)?.sole_draft == name { @remove(id) }
}

// Drops the upload that the user has left for longest, if they have as many as they may.
fn Uploads.make_room(edit self, user: Text) {
  claim every key: BatchKey {
    @keeps_batch(old self, key)
      or (key.0 == user and (old self).is_stalest_of_eight((key.0, key.1)))
  }

  theirs = @open.all().under(user).to_list()
  prove every checksum: Hash {
    if @open.row((user, checksum)) is some(upload) { theirs.has(((user, checksum), upload)) }
  }

  prove every (id, upload) in theirs { id.0 == user and @open.row(id) == upload }
  if theirs.size < max_uploads_per_user { return }
  if theirs.min_by(((_, upload)) => upload.last_batch_at) is some((id, _)) { @remove(id) }
}

fn Uploads.remove(edit self, id: UploadId) {
  claim @open.row(id) is none and @open.differs_only_at(old @open, id)
  claim every key: BatchKey {
    if (key.0, key.1) == id {
      @batches.row(key) is none
    } else {
      identical(@batches.row(key), (old @batches).row(key))
    }
  }

  keys = @batches.keys_in(:under(id))
  prove every key in keys { key.0 == id.0 }
  prove every key in keys { key.1 == id.1 }
  prove every key in keys { (key.0, key.1) == id }
  for key in keys { @batches.remove(key) }

  @open.remove(id)
}

pub fn Uploads.remove_expired(edit self, now: Moment) {
  // It drops just the uploads that have had no batch for a week.
  claim every key: BatchKey {
    if (old self).is_week_old((key.0, key.1), now) {
      @batches.row(key) is none
    } else {
      @keeps_batch(old self, key)
    }
  }

  rows = @open.all().to_list()
  for done, (id, upload) in rows {
    invariant every key: BatchKey {
      identical(@batches.row(key), (old @batches).row(key))
        or (@batches.row(key) is none and (old self).is_week_old((key.0, key.1), now))
    }

    invariant every at in 0..done {
      every number: Int {
        if (old self).is_week_old(rows[at].0, now) {
          @batches.row((rows[at].0.0, rows[at].0.1, number)) is none
        }
      }
    }

    if now - upload.last_batch_at >= lifetime { @remove(id) }
  }
}

// ## Rule 5, for any change
// The limits here are from NOTES.md, so that a slip in a constant doesn't change the rule too.

// Whether a change kept every saved batch, apart from those of an upload that's finished, a week
// old, or pushed out by its user's ninth. `is_published` says if a draft now has a checksum.
pub fn Uploads.keeps_batches(
  self,
  before: Uploads,
  now: Moment,
  is_published: fn(Name, Hash) -> Bool,
) -> Bool {
  @batches.all_changes(before.batches, ((user, checksum, _), was, _) => {
    id = (user, checksum)
    was is none
      or (before.open.get(id)?.sole_draft is some(name) and is_published(name, checksum))
      or before.is_week_old(id, now)
      or (before.is_stalest_of_eight(id) and @has_begun_another(before, user))
  })
}

// Whether each upload that a change saved is dated by that change, so none seems older than it is.
pub fn Uploads.keeps_time(self, before: Uploads, now: Moment) -> Bool {
  @open.all_changes(before.open, (_, _, saved) => saved is none or saved?.last_batch_at == now)
}

fn Uploads.is_week_old(self, id: UploadId, now: Moment) -> Bool {
  @open.get(id) is some(upload) and now - upload.last_batch_at >= 168h
}

fn Uploads.is_stalest_of_eight(self, id: UploadId) -> Bool {
  upload = @open.get(id) else return false
  theirs = @open.keys_in(:under(id.0))
  theirs.size >= 8
    and theirs.all(
      key => @open.get(key) is some(other) and upload.last_batch_at <= other.last_batch_at
    )
}

fn Uploads.has_begun_another(self, before: Uploads, user: Text) -> Bool {
  @open.keys_in(:under(user)).any(id => not before.open.has(id))
}

// The most that one draft's pieces count for. Besides its text, a reference takes a blank and a
// space, and a section takes three pieces and three lines of hashes.
spec fn largest_draft() -> Int {
  draft.max_size + 2 * draft.max_references + 3 * (64 + 65) * draft.max_sections
}

spec fn Uploads.keeps_batch(self, before: Uploads, key: BatchKey) -> Bool {
  before.batches.row(key) is none or identical(@batches.row(key), before.batches.row(key))
}
