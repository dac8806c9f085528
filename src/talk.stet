// Handles one connection: it signs the client in, and then answers its requests.
import backoff
import codec
import net
import tasks
import server/auth_throttle
import server/config
import server/listener
import server/saved_state
import ./protocol { Name, Refusal, Revision, max_line_size }
import ./receive
import ./state { State, database, save }

pub const options: listener.Options = listener.Options {
  request_read_timeout: 10m,
  shutdown_timeout: 4s,
}

// Three get past the store's compaction. The rest wait for pushes that hold the memory for now.
const max_deletion_attempts = 10

// A refusal ends the connection, since the client may be partway through a message.
pub fn handle_connection(edit connection: listener.Connection, tokens: config.Tokens) {
  serve(edit connection, tokens) catch Refusal(refusal) { connection.send(refusal.line()) }
}

pub fn send_goodbye(socket: net.Conn, reason: listener.EndReason) {
  match reason {
    :full => _ = Net.write(socket, Refusal.busy.line())
    :stopped(:memory) => _ = Net.write(socket, Refusal.full.line())
    :too_long => _ = Net.write(socket, Refusal.syntax.line())
    :draining | :idle | :stopped(_) | :closed | :aborted => {}
  }
}

fn serve(edit connection: listener.Connection, tokens: config.Tokens) {
  user = sign_in(edit connection, tokens)
  connection.send("OK {user}\n")
  loop {
    connection.mark_idle()
    line = connection.read_line(max_line_size)
    match protocol.parse_request(line) else fail Refusal.syntax {
      :get(name) => send_draft(edit connection, name)
      :changes(name, revision) => send_changes(edit connection, name, revision)
      :push(offer) => {
        revision = receive.run(edit connection, user, offer)
        connection.send("DONE {revision}\n")
      }
      :delete(name, revision) => delete_draft(edit connection, name, revision)
    }
  }
}

// Returns the name of the token's owner.
fn sign_in(edit connection: listener.Connection, tokens: config.Tokens) -> Text {
  connection.mark_idle()
  line = connection.read_line(max_line_size)
  token = protocol.parse_hello(line) else fail Refusal.syntax
  match auth_throttle.verify_token_text(connection.socket, token, tokens) {
    :valid(user) => user
    :invalid => fail Refusal.denied
    :try_later => fail Refusal.busy
  }
}

fn send_draft(edit connection: listener.Connection, name: Name) {
  latest = database.state().latest(name) else fail Refusal.missing
  line = "DRAFT {latest.revision} {codec.hex(latest.checksum)} {latest.text.size}\n"
  send_text(edit connection, line, [latest.text])
}

fn send_changes(edit connection: listener.Connection, name: Name, wanted: Revision?) {
  revision = wanted else database.state().latest(name)?.revision else fail Refusal.missing
  parts = database.state().changes(name, revision)
  if parts.is_empty() { fail Refusal.missing }
  send_text(edit connection, "CHANGES {revision} {parts.sum(part => part.size)}\n", parts)
}

fn delete_draft(edit connection: listener.Connection, name: Name, revision: Revision) {
  // Nothing is sent until that very draft's deletion is saved.
  claim before listener.Connection.send(_, _) {
    saved_state.Database.change returned _
      and any State.delete(_, deleted, at) returned _ { deleted == name and at == revision }
  }

  connection.flush()
  var retries = backoff.Backoff.new(max_attempts: max_deletion_attempts, first_delay: 10ms)
  while not try_to_delete(name, revision) {
    if not retries.wait() { fail Refusal.full }
  }

  connection.send("DELETED {revision}\n")
}

// Returns false if it was stopped for want of memory. A deletion needs next to none, but the store
// compacts its log inside whichever change comes next, and copies whole drafts to do so. It gives
// that up once two changes have been stopped.
fn try_to_delete(name: Name, revision: Revision) -> Bool {
  tasks.isolated(() => save((state, tx) => {
    tx.allow_when_full()  // It adds a small row, so the store could take it for growth.
    state.delete(name, revision)
  })) catch tasks.StopReport(report) {
    if report.reason != :memory { fail Refusal.down }
    return false
  }

  true
}

// If the connection is stopped partway through a text, nothing more may be sent, or the client
// could take `send_goodbye`'s refusal for the end of that text.
unique type UnfinishedReply { socket: net.ConnId } cleanup Net.shutdown(socket)

fn send_text(edit connection: listener.Connection, first_line: Str, parts: [Frozen<Text>]) {
  unfinished = UnfinishedReply { socket: connection.socket }
  connection.send(first_line)
  for part in parts { connection.send(part.value) }

  connection.flush()
  unfinished.cancel_cleanup()
}
