// Receives a revision: asks the sender for pieces in batches, and publishes the rebuilt draft.
import codec
import cores
import error
import tasks
import server/listener
import server/rules
import server/slots
import ./draft
import ./fingerprints
import ./pieces { Hash }
import ./protocol { Offer, Refusal, Revision, max_line_size }
import ./rebuild { Rebuild }
import ./state { State, database }

// A rebuild holds both revisions in memory, so only a few run at once, and none runs forever.
const max_rebuilds = 4
const max_rebuilds_per_user = 2
const max_wait_for_turn = 20s
const max_transfer_time = 1h

// Returns the revision that has the offer's checksum, once that's on disk.
pub fn run(edit connection: listener.Connection, user: Str, offer: Offer) -> Revision {
  connection.flush()
  in_turn("rebuilds by {user}", max_rebuilds_per_user, () => {
    in_turn("rebuilds", max_rebuilds, () => {
      tasks.limit_waits(max_transfer_time, () => transfer(edit connection, offer))
    })
  })
}

fn in_turn<E>(queue: Str, at_once: Int, work: fn() -> Revision fails E) -> Revision {
  slots.run_when_free(queue, () => at_once, max_wait_for_turn, work) else fail Refusal.busy
}

fn transfer(edit connection: listener.Connection, offer: Offer) -> Revision {
  saved = database.state()
  if saved.standing(offer) is :already_published(revision) { return revision }
  base = saved.latest(offer.name)?.text else Frozen.of("")

  var rebuilding = compute(() => Rebuild(draft.parse(base.value), offer.roots))
  loop {
    match take compute(() => rebuilding.next_step()) {
      :needs(hashes) => fetch(edit connection, edit rebuilding, hashes)
      :outlined(outline) => rebuilding.accept(outline)
      :rebuilt(rebuilt) => return database.change(rules.no_caller(), (state, _) => {
        state.publish(offer, rebuilt)
      }) catch error.Error(failure) {
        fail refusal_for(failure)
      }
    }
  }
}

// Runs a step of the rebuild on another thread, so that other clients don't wait for it.
fn compute<R: Copy + Owned>(
  step: pure fn() -> R fails draft.Invalid | fingerprints.Malformed allowing tasks.Pauses,
) -> R {
  result = cores.compute(step) catch e {
    fail if e is draft.Invalid(:too_large) { Refusal.too_large } else { Refusal.malformed }
  }

  result else fail Refusal.busy
}

fn refusal_for(failure: error.Error) -> Refusal {
  Log.line("can't save a change: {failure}")
  if failure.status == 507 { :full } else { :down }
}

// A sender may answer just part of a request, and is then asked for the rest again.
fn fetch(edit connection: listener.Connection, edit rebuilding: Rebuild, take wanted: List<Hash>) {
  while not wanted.is_empty() {
    asked = wanted.split_off(max(wanted.size - protocol.max_batch_pieces, 0))
    connection.send("NEED {asked.size}\n" + asked.map(hash => "{codec.hex(hash)}\n").join(""))
    connection.mark_idle()

    var unanswered = Set.of(asked)
    batch = read_batch(edit connection, edit unanswered)
    for piece in take batch { rebuilding.receive(piece) }

    wanted.append(unanswered.keys())
  }
}

fn read_batch(edit connection: listener.Connection, edit unanswered: Set<Hash>) -> List<Text> {
  count = protocol.parse_batch_size(connection.read_line(max_line_size)) else fail Refusal.syntax
  var batch = List<Text>(), room = protocol.max_batch_size
  for _ in 0..count {
    size = protocol.parse_number(connection.read_line(max_line_size)) else fail Refusal.syntax
    if size > room { fail Refusal.too_large }
    room -= size

    piece = connection.read_exact(size).into_text() else fail Refusal.malformed
    if not unanswered.swap_remove(pieces.hash_of(piece)) { fail Refusal.unasked }
    batch.push(piece)
  }

  batch
}
