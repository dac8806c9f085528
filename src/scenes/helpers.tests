// What the scenes share. A scene runs the real main on a simulated network, disk and clock.
import codec
import server/rules
import server/saved_state
import server/scenarios { close, write_bytes }
import /src/draft
import /src/fingerprints { Roots }
import /src/listing { Listing }
import /src/main as server
import /src/pieces { Pieces }
import /src/protocol { Offer }
import /src/rebuild { Rebuilt }
import /src/state { database }
import /src/uploaded { wordings }

// ## Texts

// `second` and `rival` each revise `first`.
pub const first = "# 1 Scope\nSee §3.\n\n# 2 Terms\n\n# 3 Units\n"
pub const second = "# 1 Units\n\n# 2 Scope\nSee §1.\n\n# 3 Terms\nNone.\n"
pub const rival = "# 1 Scope\nSee §2.\n\n# 2 Units\n"

// ## Starting the server

pub const ann = "ann-0123456789abcdef"
pub const bo = "bo-0123456789abcdef"

const settings: [Str] = ["--listen", "127.0.0.1:8090", "TOKENS=ann:{ann},bo:{bo}"]

pub fn with_server(scene: fn()) { scenarios.run(server.main, settings: settings, scene) }

// Runs the server on the data of an earlier build, which stored this text as "spec".
pub fn with_stored_draft(text: Str, scene: fn()) {
  scenarios.run(() => main_after_storing(text), settings: settings, scene)
}

fn main_after_storing(text: Str) -> u8 {
  checksum = pieces.hash_of(text)
  offer = Offer {
    name: "spec",
    base: 0,
    checksum,
    roots: Roots { outline: checksum, links: checksum },
  }

  rebuilt = Rebuilt { text: Frozen.of(copy text), changes: Frozen.of("") }
  with saved_state.Store = database.open_in("data") {
    _ = database.change(rules.no_caller(), (saved, _) => saved.publish(offer, rebuilt))
  }

  server.main()
}

// ## Asking

// Sends text on the named connection, which stays open, and returns the reply.
pub fn send(connection: Str, text: Str) -> Text {
  write_bytes(connection, text, 10s).bytes().utf8_lossy()
}

// Sends one request on a connection of its own.
pub fn ask(request: Str) -> Text {
  reply = send("asker", "HELLO {bo}\n{request}\n")
  close("asker")
  reply.strip_prefix("OK bo\n") else panic("not signed in")
}

// Returns whether an editor gets this revision.
pub fn serves(revision: Int, text: Str) -> Bool {
  ask("GET spec") == "DRAFT {revision} {codec.hex(pieces.hash_of(text))} {text.size}\n{text}"
}

// Checks that a reply is this revision's list, and returns it.
pub fn read_list(reply: Str, revision: Int) -> Listing {
  text = reply.cut('\n').1 else ""
  expect reply == "CHANGES {revision} {text.size}\n{text}"
  Listing.read(text)
}

pub fn latest_list(name: Str, revision: Int) -> Listing {
  read_list(ask("CHANGES {name}"), revision)
}

// ## Sending a revision

// A client that a test can stop between two batches. `reply` is the last thing that it heard.
pub data Sender {
  connection: Text,
  offer: Offer,
  held: Pieces,
  reply: Text = "",
  sent: List<Text> = [],
  confirmed: List<Text> = [],
}

pub fn Sender.new(connection: Str, base: Size, text: Str, name: protocol.Name = "spec") -> Sender {
  var held = Pieces()
  roots = fingerprints.add_draft(edit held, draft.parse(text))
  offer = Offer { name, base, checksum: pieces.hash_of(text), roots }
  Sender { connection, offer, held }
}

pub fn Sender.begin(edit self, token: Str = ann) {
  @reply = send(@connection, "HELLO {token}\n")
  if @reply.starts_with("OK") { @reply = send(@connection, @offer.line()) }
}

pub fn Sender.answer(edit self, at_most: Size = 1000) {
  batch = @reply.lines()[1..].first_items(at_most).map(line => {
    @held.by_hash[pieces.parse_hash(line) else panic("not a hash")]
  })

  @reply = send(@connection, protocol.batch_message(batch))
  @sent.extend(batch)
  if @reply.starts_with("NEED") or @reply.starts_with("DONE") { @confirmed.extend(batch) }
}

pub fn Sender.finish(edit self, at_most: Size = 1000) -> Text {
  while @reply.starts_with("NEED") { @answer(at_most) }
  @reply
}

// Sends a whole revision and hangs up, and returns the last reply. Pushes that overlap each need
// their own `connection`.
pub fn push(
  base: Size,
  text: Str,
  name: protocol.Name = "spec",
  token: Str = ann,
  connection: Str = "pusher",
) -> Text {
  var sender = Sender(connection, base, text, name)
  sender.begin(token)
  reply = sender.finish()
  close(connection)
  reply
}

pub data Revised { wordings: List<Text>, list: Listing }

// Publishes a revision, and checks that editors get its bytes. Returns the wordings that the server
// asked for, and the list.
pub fn revise(base: Size, text: Str) -> Revised {
  var sender = Sender("sender {base}", base, text)
  sender.begin()
  expect sender.finish() == "DONE {base + 1}\n" and serves(base + 1, text)
  Revised { wordings: wordings(sender.sent), list: latest_list("spec", base + 1) }
}

pub fn revise_from(before: Str, after: Str) -> Revised {
  _ = revise(0, before)
  revise(1, after)
}
