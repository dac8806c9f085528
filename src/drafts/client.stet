// The client's side of the protocol.
import error
import net
import settings
import sha256
import server/listener
import /src/draft
import /src/fingerprints
import /src/pieces { Hash, Pieces }
import /src/protocol { Name, Offer, Refusal, Revision, max_line_size }

const patience = 2m

// A batch ends once it's this large, so a broken connection wastes little.
const usual_batch_size = 1 << 20

// A draft that's been cut into pieces. It takes no knowledge of the revision that it replaces.
pub type Upload { offer: Offer, held: Pieces }

pub fn Upload.new(name: Name, base: Revision, text: Str) -> Upload {
  var held = Pieces()
  roots = fingerprints.add_draft(edit held, draft.parse(text))
  Upload { offer: Offer { name, base, checksum: pieces.hash_of(text), roots }, held }
}

// Returns the first few of the pieces that were asked for.
fn Upload.batch(self, asked: [Hash]) -> List<Text> {
  // Nothing is uploaded unless the server asked for it.
  claim if succeeds {
    every piece in result { asked.has(sha256.sha256(piece)) }
  }

  var batch = List<Text>(), size = 0
  for hash in asked {
    piece = @held.by_hash.get(hash) else fail unexpected_reply()
    size += piece.size
    if size > usual_batch_size and not batch.is_empty() { break }
    batch.push(piece)
  }

  batch
}

pub unique type Client { socket: net.Conn, connection: listener.Connection }

pub fn Client.connect(server: settings.Peer) -> Client {
  token = settings.secret("DRAFTS_TOKEN") else fail error.other("DRAFTS_TOKEN isn't set")
  socket = net.connect(server.host, server.port)
  var client = Client { connection: listener.wrap_outgoing(socket.id(), patience), socket }
  ["OK", ..] = client.ask("HELLO {token.expose()}\n") else fail unexpected_reply()
  client
}

// Sends a message, and returns the words of the reply's first line. Fails if it's a refusal.
fn Client.ask(edit self, message: Str) -> List<Text> {
  // A server that runs out of memory refuses and hangs up without reading the rest of a batch.
  @connection.send(message) catch e {
    var reply = copy @connection.buffered()
    _ = Net.read_some(@socket, edit reply, max_line_size)
    if not reply.starts_with(Refusal.full.line()) { fail e }
    fail error.other("{Refusal.full.meaning}")
  }

  words = @read_line().words().map(word => copy word)
  ["ERR", name] = words else return words
  refusal = Refusal.from_name(name) else fail unexpected_reply()
  fail error.other("{refusal.meaning}")
}

fn Client.read_line(edit self) -> Text {
  @connection.read_line(max_line_size).into_text() else fail unexpected_reply()
}

fn Client.read_body(edit self, size: Str, max_size: Size) -> List<u8> {
  @connection.read_exact(number_up_to(max_size, size))
}

// `size` counts all that was sent after the offer.
pub data Sent { revision: Revision, size: Int }

pub fn Client.push(edit self, upload: Upload) -> Sent {
  var reply = @ask(upload.offer.line()), size = 0
  while reply is ["NEED", count] {
    var asked = List<Hash>()
    for _ in 0..number_up_to(protocol.max_batch_pieces, count) {
      asked.push(pieces.parse_hash(@read_line()) else fail unexpected_reply())
    }

    message = protocol.batch_message(upload.batch(asked))
    size += message.size
    reply = @ask(message)
  }

  ["DONE", revision] = reply else fail unexpected_reply()
  Sent { revision: number(revision), size }
}

// Returns the latest revision and its text.
pub fn Client.fetch(edit self, name: Name) -> (Revision, List<u8>) {
  // The text has the checksum that the server gave for it.
  claim if succeeds {
    last Client.ask returned reply
      and reply is [_, _, given, _]
      and pieces.parse_hash(given) == sha256.sha256(result.1)
  }

  ["DRAFT", revision, checksum, size] = @ask("GET {name}\n") else fail unexpected_reply()
  text = @read_body(size, draft.max_size)
  if pieces.parse_hash(checksum) != sha256.sha256(text) {
    fail error.other("the draft was damaged on its way here")
  }

  (number(revision), text)
}

pub fn Client.changes(edit self, name: Name, revision: Revision?) -> List<u8> {
  request = if revision is some(wanted) { "CHANGES {name} {wanted}\n" } else { "CHANGES {name}\n" }
  ["CHANGES", _, size] = @ask(request) else fail unexpected_reply()
  @read_body(size, protocol.max_list_size)
}

pub fn Client.delete(edit self, name: Name, revision: Revision) {
  if @ask("DELETE {name} {revision}\n") != ["DELETED", "{revision}"] { fail unexpected_reply() }
}

fn number(digits: Str) -> Revision { protocol.parse_number(digits) else fail unexpected_reply() }

fn number_up_to(limit: Size, digits: Str) -> Size {
  found = number(digits)
  if found > limit { fail unexpected_reply() }
  found
}

fn unexpected_reply() -> error.Error { error.other("the server's reply makes no sense") }
