// Receives a revision: asks the sender for pieces in batches, and publishes the rebuilt draft.
import codec
import cores
import sha256
import tasks
import server/listener
import server/saved_state
import server/slots
import ./draft
import ./fingerprints { Roots }
import ./pieces { Hash }
import ./protocol { Name, Offer, Refusal, Revision, max_line_size }
import ./rebuild { Rebuild }
import ./state { database, save }
import ./uploads { Batch, UploadId }

// A rebuild holds both revisions in memory, so only a few run at once, and none runs forever.
const max_rebuilds = 4
const max_wait_for_turn = 20s
const max_transfer_time = 1h

// Returns the revision that has the offer's checksum, once that's on disk.
pub fn run(edit connection: listener.Connection, user: Str, offer: Offer) -> Revision {
  connection.flush()
  in_turn("rebuilds by {user}", protocol.max_pushes_per_user, () => {
    in_turn("rebuilds", max_rebuilds, () => {
      tasks.limit_waits(max_transfer_time, () => transfer(edit connection, user, offer))
    })
  })
}

fn in_turn<E>(queue: Str, at_once: Int, work: fn() -> Revision fails E) -> Revision {
  slots.run_when_free(queue, () => at_once, max_wait_for_turn, work) else fail Refusal.busy
}

fn transfer(edit connection: listener.Connection, user: Str, offer: Offer) -> Revision {
  if database.state().standing(offer) is :already_published(revision) { return revision }

  upload: UploadId = (user, offer.checksum)
  var rebuilding = resume(offer, upload)
  loop {
    match take compute(() => rebuilding.next_step()) {
      :needs(hashes) => fetch(edit connection, edit rebuilding, upload, offer.name, hashes)
      :outlined(outline) => rebuilding.accept(outline)
      :rebuilt(rebuilt) => return save((state, _) => {
        state.uploads.finish(upload, offer.name)
        state.publish(offer, rebuilt)
      })
    }
  }
}

// Starts from the latest revision, and any batches that were saved before the sender was cut off.
fn resume(offer: Offer, upload: UploadId) -> Rebuild {
  base = database.state().latest(offer.name)?.text else Frozen.of("")
  batches = database.state().uploads.batches_of(upload)
  compute(() => rebuild_from(base.value, offer.roots, batches))
}

fn rebuild_from(base: Str, roots: Roots, batches: [Batch]) -> Rebuild {
  // It holds every piece that was saved, so it won't ask for any of them.
  claim if succeeds {
    every batch in batches {
      every piece in batch.pieces.value { result.held.has(sha256.sha256(piece)) }
    }
  }

  var rebuilding = Rebuild(base, roots)
  for batch in batches {
    for piece in batch.pieces.value { rebuilding.receive(piece) }
  }

  rebuilding
}

// Runs a step of the rebuild on another thread, so that other clients don't wait for it.
fn compute<R: Copy + Owned>(
  step: pure fn() -> R fails draft.Invalid | fingerprints.Malformed allowing tasks.Pauses,
) -> R {
  result = cores.compute(step) catch e {
    fail if e is draft.Invalid(:too_large) { Refusal.too_large } else { Refusal.malformed }
  }

  result else fail Refusal.busy
}

// Runs in the background for as long as the server does.
pub fn expire_uploads() {
  while tasks.sleep(1h) is :woke {
    // A failure has been logged, and the next round tries again.
    save((state, tx) => state.uploads.remove_expired(tx.now)) catch _ {}
  }
}

// A sender may answer just part of a request, and is then asked for the rest again. Whatever is
// sent after a batch confirms it, so it's saved first.
fn fetch(
  edit connection: listener.Connection,
  edit rebuilding: Rebuild,
  upload: UploadId,
  name: Name,
  take wanted: List<Hash>,
) {
  claim before listener.Connection.send(_, _) { is_last_batch_saved(upload) }
  claim if succeeds { is_last_batch_saved(upload) }

  while not wanted.is_empty() {
    asked = wanted.split_off(max(wanted.size - protocol.max_batch_pieces, 0))
    connection.send("NEED {asked.size}\n" + asked.map(hash => "{codec.hex(hash)}\n").join(""))
    connection.mark_idle()

    var unanswered = Set.of(asked)
    batch = Batch { pieces: Frozen.of(read_batch(edit connection, edit unanswered)) }
    save_batch(upload, name, batch)
    for piece in batch.pieces.value { rebuilding.receive(piece) }

    wanted.append(unanswered.keys())
  }
}

spec fn is_last_batch_saved(upload: UploadId) -> Bool {
  read_batch never called
    or (last read_batch returned received
      and last save_batch(id, _, batch) returned _
      and id == upload
      and batch.pieces.value == received)
}

fn save_batch(upload: UploadId, name: Name, batch: Batch) {
  claim if succeeds {
    any uploads.Uploads.add(_, id, _, added, _) returned _ { id == upload and added == batch }
  }

  claim if succeeds { saved_state.Database.change returned _ }

  save((state, tx) => state.uploads.add(upload, name, batch, tx.now))
}

fn read_batch(edit connection: listener.Connection, edit unanswered: Set<Hash>) -> List<Text> {
  count = protocol.parse_batch_size(connection.read_line(max_line_size)) else fail Refusal.syntax
  var batch = List<Text>(), room = protocol.max_batch_size
  for _ in 0..count {
    size = protocol.parse_number(connection.read_line(max_line_size)) else fail Refusal.syntax
    if size > room { fail Refusal.too_large }
    room -= size

    piece = read_piece(edit connection, size).into_text() else fail Refusal.malformed
    if not unanswered.swap_remove(pieces.hash_of(piece)) { fail Refusal.unasked }
    batch.push(piece)
  }

  batch
}

// If there's no memory for the piece, this stops the connection at once, and the sender is told so.
// `read_exact` would hold its turn for half a minute, and then fail as if the server were busy.
fn read_piece(edit connection: listener.Connection, size: Size) -> List<u8> {
  var bytes = List<u8>()
  bytes.reserve(size)
  while bytes.size < size { bytes.extend(connection.read_some(size - bytes.size)) }

  bytes
}
