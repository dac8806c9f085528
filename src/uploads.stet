// The batches of uploads that haven't finished, so that a sender can go on where it was cut off.
import server/store
import ./pieces { Hash }
import ./protocol { Name, Refusal }

const max_uploads_per_user = 8
const lifetime = 24h * 7

// The largest draft's pieces come to about 110 MB, counting this much for keeping each one.
const max_upload_size = 128 << 20
const piece_overhead = 64

// The sender's name, and the checksum of the draft that it's sending.
pub type UploadId = (Text, Hash)

data Upload {
  size: Size,
  batch_count: Size,
  last_batch_at: Moment,
  sole_draft: Name? = none,  // The draft that its batches were sent for, if it's known to be one.
}

pub data Batch { pieces: Frozen<List<Text>> }

pub type Uploads {
  open: store.Table<UploadId, Upload> = store.Table(),
  batches: store.Table<(Text, Hash, Int), Batch> = store.Table(),
}

pub Uploads is store.Tables

pub fn Uploads.new() -> Uploads { Uploads {} }

pub fn Uploads.batches_of(self, id: UploadId) -> List<Batch> { @batches.all().under(id).values() }

pub fn Uploads.add(edit self, id: UploadId, name: Name, batch: Batch, now: Moment) {
  so_far = @open.get(id)
  size = (so_far?.size else 0) + batch.pieces.sum(piece => piece.size + piece_overhead)
  if size > max_upload_size { fail Refusal.too_large }
  if so_far is none { @make_room(id.0) }

  number = so_far?.batch_count else 0
  @batches.insert((id.0, id.1, number), batch)
  sole_draft: Name? = if so_far is none or so_far?.sole_draft == name { name } else { none }
  @open.put(id, Upload { size, batch_count: number + 1, last_batch_at: now, sole_draft })
}

// Drops an upload whose text is now the named draft's, unless another draft may still need it.
pub fn Uploads.finish(edit self, id: UploadId, name: Name) {
  if @open.get(id)?.sole_draft == name { @remove(id) }
}

// Drops the upload that the user has left for longest, if they have as many as they may.
fn Uploads.make_room(edit self, user: Text) {
  theirs = @open.all().under(user).to_list()
  if theirs.size < max_uploads_per_user { return }
  if theirs.min_by(((_, upload)) => upload.last_batch_at) is some((id, _)) { @remove(id) }
}

fn Uploads.remove(edit self, id: UploadId) {
  for key in @batches.all().under(id).keys() { @batches.remove(key) }

  @open.remove(id)
}

pub fn Uploads.remove_expired(edit self, now: Moment) {
  for (id, upload) in @open.all().to_list() {
    if now - upload.last_batch_at >= lifetime { @remove(id) }
  }
}
