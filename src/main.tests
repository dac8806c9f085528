// These tests run the real main on a simulated network, disk and clock.
import codec
import tasks
import server/rules
import server/scenarios {
  close, day, kill, move_clock, power_loss, send_sigterm, set_disk_fault, start, wait, write_bytes,
}
import ./pieces { Pieces }
import ./protocol { Offer }
import ./rebuild { Rebuilt }
import ./fingerprints { Roots }
import ./draft
import ./listing { Listing }
import ./uploaded { wordings }

with scenarios

const ann = "ann-0123456789abcdef"
const bo = "bo-0123456789abcdef"

const settings: [Str] = ["--listen", "127.0.0.1:8090", "TOKENS=ann:{ann},bo:{bo}"]

fn with_server(scene: fn()) { scenarios.run(main, settings: settings, scene) }

// Sends text on the named connection, which stays open, and returns the reply.
fn send(connection: Str, text: Str) -> Text {
  write_bytes(connection, text, 10s).bytes().utf8_lossy()
}

test "nothing is answered before a known token" {
  with_server(() => {
    expect send("a", "GET spec\n") == "ERR syntax\n"

    reply = write_bytes("b", "HELLO guess\nGET spec\n", 1s)
    expect reply.bytes() == "ERR denied\n" and reply.is_closed()

    expect send("c", "HELLO {bo}\n") == "OK bo\n"
    expect send("c", "GET spec\n") == "ERR missing\n"
  })
}

test "a line that isn't a request closes the connection" {
  with_server(() => {
    line = each("DELETE spec", "GET {"x".repeat(1000)}")
    reply = write_bytes("a", "HELLO {ann}\n{line}\nGET spec\n", 1s)
    expect reply.bytes() == "OK ann\nERR syntax\n" and reply.is_closed()
  })
}

// ## Sending a revision

// A client that a test can stop between two batches. `reply` is the last thing that it heard.
data Sender {
  connection: Text,
  offer: Offer,
  held: Pieces,
  reply: Text = "",
  sent: List<Text> = [],
  confirmed: List<Text> = [],
}

fn Sender.new(connection: Str, base: Size, text: Str, name: protocol.Name = "spec") -> Sender {
  var held = Pieces()
  roots = fingerprints.add_draft(edit held, draft.parse(text))
  offer = Offer { name, base, checksum: pieces.hash_of(text), roots }
  Sender { connection, offer, held }
}

fn Sender.begin(edit self, token: Str = ann) {
  @reply = send(@connection, "HELLO {token}\n")
  if @reply.starts_with("OK") { @reply = send(@connection, @offer.line()) }
}

fn Sender.answer(edit self, at_most: Size = 1000) {
  batch = @reply.lines()[1..].first_items(at_most).map(line => {
    @held.by_hash[pieces.parse_hash(line) else panic("not a hash")]
  })

  @reply = send(@connection, protocol.batch_message(batch))
  @sent.extend(batch)
  if @reply.starts_with("NEED") or @reply.starts_with("DONE") { @confirmed.extend(batch) }
}

fn Sender.finish(edit self, at_most: Size = 1000) -> Text {
  while @reply.starts_with("NEED") { @answer(at_most) }
  @reply
}

// Sends a whole revision and hangs up, and returns the last reply. Pushes that overlap each need
// their own `connection`.
fn push(
  base: Size,
  text: Str,
  name: protocol.Name = "spec",
  token: Str = ann,
  connection: Str = "pusher",
) -> Text {
  var sender = Sender(connection, base, text, name)
  sender.begin(token)
  reply = sender.finish()
  close(connection)
  reply
}

// Returns whether an editor gets this revision.
fn serves(revision: Int, text: Str) -> Bool {
  ask("GET spec") == "DRAFT {revision} {codec.hex(pieces.hash_of(text))} {text.size}\n{text}"
}

const first = "# 1 Scope\nSee §3.\n\n# 2 Terms\n\n# 3 Units\n"
const second = "# 1 Units\n\n# 2 Scope\nSee §1.\n\n# 3 Terms\nNone.\n"
const rival = "# 1 Scope\nSee §2.\n\n# 2 Units\n"

test "a revision uploads only its new text, and editors get all of it" {
  with_server(() => {
    expect push(0, first) == "DONE 1\n"

    var sender = Sender("b", 1, second)
    sender.begin()
    expect sender.finish(at_most: each(1, 1000)) == "DONE 2\n"
    expect wordings(sender.sent) == [" Terms\nNone."]
    expect serves(2, second)
  })
}

test "a draft that doesn't match its checksum doesn't replace the old one" {
  with_server(() => {
    expect push(0, first) == "DONE 1\n"

    var sender = Sender("b", 1, second)
    sender.offer.checksum = pieces.hash_of(rival)
    sender.begin()
    expect sender.finish() == "ERR checksum\n"
    expect serves(1, first)
  })
}

test "a batch that's damaged or too large is refused" {
  with_server(() => {
    (batch, reply) = each(
      ("PIECES 1\n5\nhello", "ERR unasked\n"),
      ("PIECES 1\n1\né", "ERR malformed\n"),
      ("PIECES 1\n{protocol.max_batch_size + 1}\n", "ERR too_large\n"),
      ("PIECES 1\n-1\n", "ERR syntax\n"),
      ("GET spec\n", "ERR syntax\n"),
    )
    var sender = Sender("a", 0, first)
    sender.begin()
    expect send("a", batch) == reply
  })
}

test "a stale revision is refused, but repeating the latest one is harmless" {
  with_server(() => {
    expect push(0, first) == "DONE 1\n" and push(1, second) == "DONE 2\n"
    expect push(each(0, 1, 3), rival) == "ERR conflict\n"
    expect push(1, second) == "DONE 2\n"
    expect serves(2, second)
  })
}

test "when two people revise the same revision at once, just one succeeds" {
  with_server(() => {
    expect push(0, first) == "DONE 1\n"
    (anns, bos) = simulate(only: [], () => {
      tasks.all(
        () => push(1, second, connection: "ann"),
        () => push(1, rival, token: bo, connection: "bo"),
      )
    })

    expect [anns, bos].sorted() == ["DONE 2\n", "ERR conflict\n"]
    expect serves(2, if anns == "DONE 2\n" { second } else { rival })
  })
}

test "one person's stalled uploads don't shut out another's" {
  with_server(() => {
    for connection in ["a", "b", "c", "d"] {
      var stalled = Sender(connection, 0, second)
      stalled.begin()
    }

    expect push(0, first, token: bo) == "DONE 1\n"
  })
}

test "a sender who goes silent loses their turn" {
  with_server(() => {
    for connection in ["a", "b"] {
      var stalled = Sender(connection, 0, second)
      stalled.begin()
    }

    third = Sender("c", 0, first)
    expect send("c", "HELLO {ann}\n") == "OK ann\n"
    expect write_bytes("c", third.offer.line(), 30s).bytes() == "ERR busy\n"
    wait(1m)
    expect push(0, first) == "DONE 1\n"
  })
}

// ## Lists of changes

// Checks that a reply is this revision's list, and returns it.
fn read_list(reply: Str, revision: Int) -> Listing {
  text = reply.cut('\n').1 else ""
  expect reply == "CHANGES {revision} {text.size}\n{text}"
  Listing.read(text)
}

fn latest_list(name: Str, revision: Int) -> Listing { read_list(ask("CHANGES {name}"), revision) }

test "editors get the list of what a revision changed" {
  with_server(() => {
    expect push(0, first) == "DONE 1\n" and push(1, second) == "DONE 2\n"
    power_loss()
    start([])

    // They can ask for the draft and its lists on one connection.
    expect send("editor", "HELLO {bo}\nGET spec\n").ends_with(second)
    expect read_list(send("editor", "CHANGES spec\n"), 2) == Listing {
      edits: ["reworded 2 -> 3 Terms"],
      moves: ["moved 3 -> 1 Units"],
      renumbering: [
        "renumbered 3 -> 1 Units",
        "renumbered 1 -> 2 Scope",
        "references in 2: §3 -> §1",
        "renumbered 2 -> 3 Terms",
      ],
    }

    expect read_list(send("editor", "CHANGES spec 1\n"), 1)
      == Listing { edits: ["added 1 Scope", "added 2 Terms", "added 3 Units"] }
    expect send("editor", each("CHANGES spec 3\n", "CHANGES other\n")) == "ERR missing\n"
  })
}

test "each draft is rebuilt from its own latest revision, and compared with it" {
  with_server(() => {
    expect push(0, rival) == "DONE 1\n"
    for base, text in [rival + "Once.\n", first, second] {
      var sender = Sender("annex {base}", base, text, name: "annex")
      sender.begin()
      expect sender.finish() == "DONE {base + 1}\n"
      if text == second { expect wordings(sender.sent) == [" Terms\nNone."] }
    }

    list = latest_list("annex", 3)
    expect list.edits == ["reworded 2 -> 3 Terms"] and list.moves.size == 1
    expect serves(1, rival)
  })
}

test "the last twenty lists are kept" {
  with_server(() => {
    for base in 0..21 { expect push(base, "Draft {base}") == "DONE {base + 1}\n" }

    expect send("editor", "HELLO {bo}\nCHANGES spec 2\n").starts_with("OK bo\nCHANGES 2 ")
    expect send("editor", "CHANGES spec 1\n") == "ERR missing\n"
  })
}

// ## Spellings

data Revised { wordings: List<Text>, list: Listing }

// Publishes a revision, and checks that editors get its bytes. Returns the wordings that the server
// asked for, and the list.
fn revise(base: Size, text: Str) -> Revised {
  var sender = Sender("sender {base}", base, text)
  sender.begin()
  expect sender.finish() == "DONE {base + 1}\n" and serves(base + 1, text)
  Revised { wordings: wordings(sender.sent), list: latest_list("spec", base + 1) }
}

test "a dot after a heading's number belongs to the numbering" {
  with_server(() => {
    _ = revise(0, "# 1. Scope\nText a.\n\n# 2. Terms\nText b.\n")
    expect revise(1, "# 1. Scope\nText a.\n\n## 1.1 Terms\nText b.\n") == Revised {
      wordings: [],
      list: Listing { moves: ["moved 2 -> 1.1 Terms"], renumbering: ["renumbered 2 -> 1.1 Terms"] },
    }

    expect revise(2, "# 1 Scope\nText a.\n\n## 1.1 Terms\nText b.\n")
      == Revised { wordings: [], list: Listing {} }
  })
}

test "a line of spaces after a section is an empty line, but spaces after its text are wording" {
  with_server(() => {
    _ = revise(0, "# 1 A\nText a.\n  \n# 2 B\nText b.\n")
    swapped = revise(1, "# 1 B\nText b.\n  \n# 2 A\nText a.\n")
    expect swapped.wordings.is_empty() and swapped.list.has_only_moves(1)
    expect swapped.list.renumbering.size == 2

    expect revise(2, "# 1 B\nText b.\n  \n# 2 A\nText a.  \n").list
      == Listing { edits: ["reworded 2 A"] }
    expect revise(3, " \t\n# 1 B\nText b.\n\t\r\n\n# 2 A\nText a.  \n ")
      == Revised { wordings: [], list: Listing {} }
  })
}

test "a reference with a space after its sign follows its target, and the space is wording" {
  with_server(() => {
    space = each(" ", "\u{a0}")
    _ = revise(0, "# 1 A\nSee §{space}2.\n\n# 2 B\nb\n")
    swapped = revise(1, "# 1 B\nb\n\n# 2 A\nSee §{space}1.\n")
    expect swapped.wordings.is_empty() and swapped.list.has_only_moves(1)
    expect swapped.list.renumbering.size == 3
    expect swapped.list.renumbering.has("references in 2: §2 -> §1")

    expect revise(2, "# 1 B\nb\n\n# 2 A\nSee §1.\n").list == Listing { edits: ["reworded 2 A"] }
  })
}

test "a reference with a space after its sign is an edit if it's left behind" {
  with_server(() => {
    _ = revise(0, "# 1 A\nSee § 2.\n\n# 2 B\nb\n\n# 3 C\nc\n")
    list = revise(1, "# 1 A\nSee § 2.\n\n# 2 C\nc\n\n# 3 B\nb\n").list
    expect list.edits == ["retargeted in 1: §2 -> §2 (now another section)"]
  })
}

test "no line in a code block is a heading, and a change to one is an edit" {
  text = """
    # 1 A
    ````sh
    # 3 retries
    ```
    ~~~~
    # 2 retries
    ````
    ```x``` is not a block.
    # 2 B

    """
  with_server(() => {
    expect revise(0, text).list == Listing { edits: ["added 1 A", "added 2 B"] }
    expect revise(1, text.replace("# 3 retries", "# 4 retries")).list
      == Listing { edits: ["reworded 1 A"] }
  })
}

test "annexes that trade places are one move, and references in words follow them" {
  with_server(() => {
    text = "# 1 Scope\nSee Annex A and §B.1.\n\n# Annex A Codes\nc\n\n# Annex B Tests\nt\n\n## B.1 Setup\ns\n"
    expect revise(0, text).list
      == Listing { edits: ["added 1 Scope", "added A Codes", "added B Tests", "added B.1 Setup"] }

    swapped = "# 1 Scope\nSee Annex B and §A.1.\n\n# Annex A Tests\nt\n\n## A.1 Setup\ns\n\n# Annex B: Codes\nc\n"
    revised = revise(1, swapped)
    expect revised.wordings.is_empty() and revised.list.has_only_moves(1)
    expect revised.list.renumbering == [
      "references in 1: Annex A -> Annex B, §B.1 -> §A.1",
      "renumbered B -> A Tests",
      "renumbered B.1 -> A.1 Setup",
      "renumbered A -> B Codes",
    ]

    expect revise(2, swapped.replace("\ns\n", "\ns2\n")).list
      == Listing { edits: ["reworded A.1 Setup"] }
  })
}

test "the last clause's becoming the first annex renumbers its tables too" {
  with_server(() => {
    _ = revise(0, "# 1 Scope\nSee §2.1 and Table 1.\n\n# 2 Codes\n\n## 2.1 Short\nTable 1: Sizes\n")
    text =
      "# 1 Scope\nSee §A.1 and Table A.1.\n\n# Annex A Codes\n\n## A.1 Short\nTable A.1: Sizes\n"
    list = Listing {
      renumbering: [
        "references in 1: §2.1 -> §A.1, Table 1 -> Table A.1",
        "renumbered 2 -> A Codes",
        "renumbered 2.1 -> A.1 Short",
        "renumbered Table 1 -> Table A.1 Sizes",
      ],
    }

    expect revise(1, text) == Revised { wordings: [], list }
  })
}

test "a new table rewords its own section, and only renumbers the later tables" {
  space = each(" ", "\u{a0}")
  before = "# 1 Scope\nSee Table 1 and Figure 1.\n\n# 2 Terms\nt\n\n# 3 Limits\nTable 1 — Sizes\nFigure 1 — Flow\n"
  after = before.replace("Table 1", "Table 2").replace("\nt\n", "\nt\nTable 1 — Words\n")
  texts = [before, after].map(
    it => it.replace("Table ", "Table{space}").replace("Figure ", "Figure{space}")
  )
  list = Listing {
    edits: ["reworded 2 Terms"],
    renumbering: ["references in 1: Table 1 -> Table 2", "renumbered Table 1 -> Table 2 Sizes"],
  }

  with_server(() => {
    _ = revise(0, texts[0])
    expect revise(1, texts[1]) == Revised { wordings: [" Terms\nt\nTable{space}0 — Words"], list }
  })
}

test "a reference follows a figure that's moved or retitled, and is retargeted if it's removed" {
  with_server(() => {
    _ = revise(0, "# 1 Scope\nSee Figure 1.\n\n# 2 Up\nu\nFigure 1: Flow\n\n# 3 Down\nd\n")
    text = "# 1 Scope\nSee Figure 1.\n\n# 2 Up\nu\n\n# 3 Down\nd\n"
    expect revise(1, text + "Figure 1: Flow\n").list
      == Listing { edits: ["reworded 2 Up", "reworded 3 Down"] }
    expect revise(2, text + "Figure 1: States\n").list == Listing { edits: ["reworded 3 Down"] }
    expect revise(3, text).list == Listing {
      edits: ["retargeted in 1: Figure 1 -> Figure 1 (no such figure)", "reworded 3 Down"],
    }
  })
}

test "two tables with the same title stay two" {
  with_server(() => {
    _ = revise(
      0,
      "# 1 Scope\nSee Table 1.\n\n# 2 Up\nTable 1: Limits\n\n# 3 Down\nTable 2: Limits\n",
    )
    number = each(1, 2)
    left_behind = "retargeted in 1: Table 1 -> Table 1 (now another table)"
    swapped = revise(
      1,
      "# 1 Scope\nSee Table {number}.\n\n# 2 Down\nTable 1: Limits\n\n# 3 Up\nTable 2: Limits\n",
    )
    expect swapped.wordings.is_empty() and swapped.list.moves.size == 1
    expect swapped.list.edits == if number == 1 { [left_behind] } else { [] }
  })
}

// Runs the server on the data of an earlier build, which accepted this text.
fn main_after_storing(text: Str) -> u8 {
  checksum = pieces.hash_of(text)
  offer = Offer {
    name: "spec",
    base: 0,
    checksum,
    roots: Roots { outline: checksum, links: checksum },
  }

  rebuilt = Rebuilt { text: Frozen.of(copy text), changes: Frozen.of("") }
  with saved_state.Store = database.open_in("data", store_options) {
    _ = database.change(rules.no_caller(), (saved, _) => saved.publish(offer, rebuilt))
  }

  main()
}

test "a stored draft that would now be refused can be fetched and revised, with no text uploaded" {
  stored = "# 1 A\n~~~\n# 2 retries\n~~~\n# 3 B\n"
  revised = each(stored.replace("# 3 B", "# 2 B"), "# 1 B\n# 2 A\n~~~\n# 2 retries\n~~~\n")
  scenarios.run(() => main_after_storing(stored), settings: settings, () => {
    expect serves(1, stored)
    expect revise(1, revised).wordings.is_empty()
  })
}

test "a stored draft with a misnumbered caption can be fetched and revised, with no text uploaded" {
  stored = "# 1 S\nTable 2: T\n"
  scenarios.run(() => main_after_storing(stored), settings: settings, () => {
    expect serves(1, stored)
    expect revise(1, "# 1 S\nTable 1: T\n") == Revised {
      wordings: [],
      list: Listing { renumbering: ["renumbered Table 2 -> Table 1 T"] },
    }
  })
}

// ## Which section is which

fn revise_from(before: Str, after: Str) -> Revised {
  _ = revise(0, before)
  revise(1, after)
}

const mail_and_news =
  "# 1 Scope\nSee §2.1.\n# 2 Mail\n## 2.1 Security\nNone.\n## 2.2 Privacy\nTBD.\n"
    + "# 3 News\n## 3.1 Security\nx\n## 3.2 Privacy\ny\n"

test "a stock body that goes to a sibling doesn't pass off a changed reference as renumbering" {
  after =
    mail_and_news.replace("§2.1", "§2.2").replace("None.", "Use TLS.").replace("TBD.", "None.")
  with_server(() => {
    expect revise_from(mail_and_news, after).list == Listing {
      edits: ["retargeted in 1: §2.1 -> §2.2", "reworded 2.1 Security", "reworded 2.2 Privacy"],
    }
  })
}

test "a stock body that goes to another clause isn't a move" {
  after = mail_and_news.replace("None.", "Use TLS.").replace("\ny\n", "\nNone.\n")
  with_server(() => {
    expect revise_from(mail_and_news, after).list
      == Listing { edits: ["reworded 2.1 Security", "reworded 3.2 Privacy"] }
  })
}

fn statuses(mail: Str, news: Str) -> Text {
  "# 1 Mail\n## 1.1 Status\n{mail}\n# 2 News\n## 2.1 Status\n{news}\n"
}

test "a section that takes the wording of another with its title is reworded" {
  (news, upload_count) = each(("Required.", 0), ("Forbidden.", 1))
  with_server(() => {
    revised = revise_from(statuses("Required.", "Optional."), statuses("Optional.", news))
    expect revised.list == Listing { edits: ["reworded 1.1 Status", "reworded 2.1 Status"] }
    expect revised.wordings.size == upload_count
  })
}

test "a whole wording that goes to a parent that had no section of its title is a move" {
  before = "# 1 Mail\n## 1.1 Status\nRequired.\n# 2 News\n"
  with_server(() => {
    expect revise_from(before, statuses("Optional.", "Required.")).list == Listing {
      edits: ["added 1.1 Status"],
      moves: ["moved 1.1 -> 2.1 Status"],
      renumbering: ["renumbered 1.1 -> 2.1 Status"],
    }
  })
}

test "a clause that's retitled is reworded, even if it has just the same subheadings as the next" {
  before = "# 1 Scope\nSee §2.\n# 2 Sending\n## 2.1 Syntax\na\n## 2.2 Errors\nb\n"
    + "# 3 Receiving\n## 3.1 Syntax\nc\n## 3.2 Errors\nd\n"
  with_server(() => {
    expect revise_from(before, before.replace("Sending", "Transmitting")).list
      == Listing { edits: ["reworded 2 Transmitting"] }
  })
}

// ## Captions that cite captions

const sizes_and_notes =
  "# 1 Data\nTable 1: Sizes\nTable 2: Notes to Table 1\n# 2 Use\nSee Table 2.\n"

test "a reference that now means the notes to another table is retargeted" {
  after = "# 1 Data\nTable 1: Weights\nTable 2: Notes to Table 1\n"
    + "Table 3: Sizes\nTable 4: Notes to Table 3\n# 2 Use\nSee Table 2.\n"
  with_server(() => {
    expect revise_from(sizes_and_notes, after).list == Listing {
      edits: ["reworded 1 Data", "retargeted in 2: Table 2 -> Table 2 (now another table)"],
      renumbering: [
        "renumbered Table 1 -> Table 3 Sizes",
        "renumbered Table 2 -> Table 4 Notes to Table 3",
      ],
    }
  })
}

test "a reference that follows the notes to a table is only renumbered" {
  after =
    "# 1 Data\nTable 1: Weights\nTable 2: Sizes\nTable 3: Notes to Table 2\n# 2 Use\nSee Table 3.\n"
  with_server(() => {
    expect revise_from(sizes_and_notes, after).list == Listing {
      edits: ["reworded 1 Data"],
      renumbering: [
        "renumbered Table 1 -> Table 2 Sizes",
        "renumbered Table 2 -> Table 3 Notes to Table 2",
        "references in 2: Table 2 -> Table 3",
      ],
    }
  })
}

test "a reference that now means the plot of another table is retargeted" {
  before = "# 1 Data\nTable 1: Sizes\nFigure 1: Plot of Table 1\n# 2 Use\nSee Figure 1.\n"
  after = "# 1 Data\nTable 1: Weights\nFigure 1: Plot of Table 1\n"
    + "Table 2: Sizes\nFigure 2: Plot of Table 2\n# 2 Use\nSee Figure 1.\n"
  with_server(() => {
    expect revise_from(before, after).list == Listing {
      edits: ["reworded 1 Data", "retargeted in 2: Figure 1 -> Figure 1 (now another figure)"],
      renumbering: [
        "renumbered Table 1 -> Table 2 Sizes",
        "renumbered Figure 1 -> Figure 2 Plot of Table 2",
      ],
    }
  })
}

// ## A table of an annex

const table_of_annex = "# 1 S\nSee Table A.1 of Annex A.\n# Annex A X\nTable A.1: x\n# Annex B Y\n"

test "a table of an annex follows its caption, even in a draft that was already stored" {
  after = "# 1 S\nSee Table B.1 of Annex B.\n# Annex A Y\n# Annex B X\nTable B.1: x\n"
  renumbering: List<Text> = [
    "references in 1: Table A.1 -> Table B.1, Annex A -> Annex B",
    "renumbered B -> A Y",
    "renumbered A -> B X",
    "renumbered Table A.1 -> Table B.1 x",
  ]
  is_stored = each(false, true)
  scenarios.run(
    () => if is_stored { main_after_storing(table_of_annex) } else { main() },
    settings: settings,
    () => {
      if not is_stored { _ = revise(0, table_of_annex) }
      expect revise(1, after)
        == Revised { wordings: [], list: Listing { moves: ["moved A -> B X"], renumbering } }
    },
  )
}

test "a table of an annex is retargeted if it's left behind" {
  after = table_of_annex.replace("Table A.1: x", "Table A.1: w\nTable A.2: x")
  with_server(() => {
    expect revise_from(table_of_annex, after).list == Listing {
      edits: ["retargeted in 1: Table A.1 -> Table A.1 (now another table)", "reworded A X"],
      renumbering: ["renumbered Table A.1 -> Table A.2 x"],
    }
  })
}

// ## Resuming

test "an upload goes on where it was cut off, and no piece is sent twice" {
  with_server(() => {
    expect push(0, first) == "DONE 1\n"
    cut = each("hang up", "kill", "power loss", "shutdown")

    var sender = Sender("b", 1, second)
    sender.begin()
    while sender.reply.starts_with("NEED") {
      expect serves(1, first)
      sender.answer(at_most: 1)
      match cut {
        "kill" => kill()
        "power loss" => power_loss()
        "shutdown" => send_sigterm()
        else => {}
      }

      if cut != "hang up" { start([]) }
      close("b")
      sender.begin()
    }

    expect sender.reply == "DONE 2\n" and Set.of(sender.sent).size == sender.sent.size
    expect serves(2, second)
  })
}

test "finishing a text under another name doesn't cost an upload its batches" {
  with_server(() => {
    var cut_off = Sender("a", 0, first), other = Sender("b", 0, first, name: "annex")
    if each(true, false) {
      other.begin()
      other.answer()
      close("b")
    }

    cut_off.begin()
    cut_off.answer()
    close("a")

    other.begin()
    expect other.finish() == "DONE 1\n"

    cut_off.begin()
    expect cut_off.finish() == "DONE 1\n" and Set.of(cut_off.sent).size == cut_off.sent.size
  })
}

test "uploads that run at once keep their own batches, even if they're of the same text" {
  with_server(() => {
    var bos = Sender("bo", 0, first, name: "annex")
    results = simulate(only: [], () => {
      tasks.all(
        () => push(0, first, connection: "a"),
        () => push(0, first, connection: "b"),
        () => {
          var cut_off = copy bos
          cut_off.begin(bo)
          for _ in 0..3 { cut_off.answer(at_most: 1) }

          cut_off
        },
      )
    })

    expect results.0 == "DONE 1\n" and results.1 == "DONE 1\n" and serves(1, first)
    power_loss()
    start([])

    bos.connection = "bo again"
    bos.begin(bo)
    expect bos.finish() == "DONE 1\n" and results.2.confirmed.size == 3
    expect not bos.sent.any(piece => results.2.confirmed.has(piece))
  })
}

// The upload's quota rests on this.
test "however pushes of one text overlap, only those that run at once save the same piece" (
  batch_counts: [u8; 5],
) {
  text = List.filled_by(10, index => "# {index + 1} Clause {index}\n").join("")
  with_server(() => {
    saved = simulate(only: [], () => tasks.map_index(batch_counts.size, index => {
      var cut_off = Sender("{index}", 0, text)
      cut_off.begin()
      for _ in 0..=batch_counts[index] % 4 { cut_off.answer(at_most: 1) }

      close(cut_off.connection)
      cut_off.confirmed
    }))

    expect saved.all(confirmed => not confirmed.is_empty())
    for piece in saved.flat_map(confirmed => confirmed) {
      expect saved.sum(theirs => theirs.count(it => it == piece)) <= protocol.max_pushes_per_user
    }
  })
}

test "half a batch is asked for again" {
  with_server(() => {
    var sender = Sender("a", 0, first)
    sender.begin()
    asked = copy sender.reply
    expect send("a", "PIECES 1\n260\nabc") == ""
    close("a")

    sender.begin()
    expect sender.reply == asked and sender.finish() == "DONE 1\n"
  })
}

test "a batch that can't be saved isn't confirmed" {
  with_server(() => {
    var sender = Sender("a", 0, first)
    sender.begin()
    set_disk_fault(:full)
    expect sender.finish() == "ERR full\n" and sender.sent.size == 1

    set_disk_fault(:ok)
    expect push(0, first) == "DONE 1\n"
  })
}

test "an upload is kept for a week" {
  with_server(() => {
    var sender = Sender("a", 0, first)
    sender.begin()
    from_scratch = copy sender.reply
    sender.answer()
    close("a")

    days = each(6, 7)
    move_clock(day * days)
    wait(2h, jumps: 4)
    sender.begin()
    expect (sender.reply == from_scratch) == (days == 7)
  })
}

test "each batch starts an upload's week again, and one upload's expiry spares another" {
  with_server(() => {
    var active = Sender("a", 0, first), idle = Sender("b", 0, second)
    idle.begin()
    from_scratch = copy idle.reply
    idle.answer()
    close("b")

    for _ in 0..2 {
      active.begin()
      active.answer(at_most: 1)
      close("a")
      move_clock(day * 4)
      wait(2h, jumps: 4)
    }

    idle.begin()
    expect idle.reply == from_scratch
    active.begin()
    expect active.finish() == "DONE 1\n" and Set.of(active.sent).size == active.sent.size
  })
}

test "whatever fails, editors get a whole revision, and nothing that was confirmed is lost" {
  with_server(() => {
    expect push(0, first) == "DONE 1\n"
    sender = simulate(() => {
      var cut_off = Sender("b", 1, second)
      cut_off.begin()
      _ = cut_off.finish()
      cut_off
    })

    is_published = serves(2, second)
    expect is_published or (sender.reply != "DONE 2\n" and serves(1, first))

    var again = Sender("c", 1, second)
    again.begin()
    expect again.finish() == "DONE 2\n"
    expect not again.sent.any(piece => sender.confirmed.has(piece))
  })
}

// ## Deleting

const scope_a = "# 1 Scope\na\n"
const scope_b = "# 1 Scope\nb\n"

// Sends one request on a connection of its own.
fn ask(request: Str) -> Text {
  reply = send("asker", "HELLO {bo}\n{request}\n")
  close("asker")
  reply.strip_prefix("OK bo\n") else panic("not signed in")
}

fn push_two_revisions() {
  expect push(0, scope_a) == "DONE 1\n" and push(1, scope_b) == "DONE 2\n"
}

// The replies to every request that reads a draft of up to two revisions.
fn readings(name: Str) -> List<Text> {
  ["GET {name}", "CHANGES {name}", "CHANGES {name} 1", "CHANGES {name} 2"].map(it => ask(it))
}

fn is_gone(name: Str) -> Bool { readings(name).all(reply => reply == "ERR missing\n") }

test "a deleted draft and its lists are missing, even after a crash" {
  with_server(() => {
    push_two_revisions()
    expect ask("DELETE spec 2") == "DELETED 2\n"
    expect is_gone("spec") and ask("DELETE spec 2") == "ERR missing\n"

    if each(true, false) { kill() } else { power_loss() }
    start([])
    expect is_gone("spec") and ask("DELETE spec 2") == "ERR missing\n"
  })
}

test "a deletion that's refused changes nothing" {
  with_server(() => {
    push_two_revisions()
    before = readings("spec")
    for revision in [0, 1, 3] { expect ask("DELETE spec {revision}") == "ERR conflict\n" }

    expect ask("DELETE other 1") == "ERR missing\n" and ask("DELETE other 0") == "ERR missing\n"
    for rest in ["", "spec", "spec x", "spec 2 2", "a/b 1", "spec -2", "spec {"9".repeat(20)}"] {
      expect ask("DELETE {rest}") == "ERR syntax\n"
    }

    expect send("stranger", "DELETE spec 2\n") == "ERR syntax\n"
    expect serves(2, scope_b) and readings("spec") == before
  })
}

test "anyone may delete a draft, which leaves the connection open and other drafts alone" {
  with_server(() => {
    for name in ["spec", "spec2", "spec.1"] { expect push(0, scope_a, name) == "DONE 1\n" }

    before = readings("spec")
    expect before[0].starts_with("DRAFT 1 ") and before[0].ends_with("\n{scope_a}")
    expect send("bo", "HELLO {bo}\nDELETE spec 1\n") == "OK bo\nDELETED 1\n"
    expect send("bo", "GET spec2\n") == before[0]
    expect readings("spec2") == before and readings("spec.1") == before
  })
}

test "a deleted draft's name is free, and none of its text is reused" {
  with_server(() => {
    expect push(0, scope_a) == "DONE 1\n" and ask("DELETE spec 1") == "DELETED 1\n"

    text = "# 1 Scope\na\n\n# 2 Terms\nt\n"
    var sender = Sender("b", 0, text)
    sender.begin()
    expect sender.finish() == "DONE 2\n" and serves(2, text)
    expect wordings(sender.sent) == [" Scope\na", " Terms\nt"]

    expect latest_list("spec", 2) == Listing { edits: ["added 1 Scope", "added 2 Terms"] }
    expect ask("CHANGES spec 1") == "ERR missing\n"
  })
}

test "a push or a deletion that was meant for a deleted draft spares the next one of its name" {
  with_server(() => {
    expect push(0, first) == "DONE 1\n"
    var early = Sender("early", 1, second), late = Sender("late", 1, second)
    early.begin()
    late.begin(bo)

    expect ask("DELETE spec 1") == "DELETED 1\n"
    expect early.finish() == "ERR conflict\n" and push(1, second) == "ERR conflict\n"
    expect is_gone("spec")

    expect push(0, rival) == "DONE 2\n"
    expect late.finish() == "ERR conflict\n" and push(1, second) == "ERR conflict\n"
    expect ask("DELETE spec 1") == "ERR conflict\n" and serves(2, rival)
  })
}

test "a name's revisions go on through each deletion and restart" {
  with_server(() => {
    for revision in 1..=3 {
      expect push(0, first) == "DONE {revision}\n"
      expect ask("DELETE spec {revision}") == "DELETED {revision}\n"
      power_loss()
      start([])
    }

    expect push(0, first, name: "other") == "DONE 1\n"
  })
}

test "deleting a draft doesn't cost an upload its batches" {
  with_server(() => {
    expect push(0, first) == "DONE 1\n"
    var sender = Sender("b", 1, second)
    sender.begin()
    sender.answer()
    close("b")

    expect ask("DELETE spec 1") == "DELETED 1\n"
    sender.offer.base = 0
    sender.begin()
    expect sender.finish() == "DONE 2\n" and Set.of(sender.sent).size == sender.sent.size
    expect serves(2, second)
  })
}

fn sign_both_in() {
  expect send("ann", "HELLO {ann}\n") == "OK ann\n" and send("bo", "HELLO {bo}\n") == "OK bo\n"
}

test "when a push and two deletions race for one revision, just one succeeds" {
  with_server(() => {
    push_two_revisions()
    sign_both_in()
    text = scope_b + "\n"
    var sender = Sender("racer", 2, text)
    sender.begin()
    sender.answer()

    // The deletions arrive while the push's second and last batch is being saved, or else while the
    // revision is.
    is_push_first = each(false, true)
    set_disk_fault(:slow(2s))
    (pushed, deletions) = tasks.all(
      () => sender.finish(),
      () => {
        wait(if is_push_first { 3s } else { 1s })
        tasks.map(["ann", "bo"], user => send(user, "DELETE spec 2\n")).sorted()
      },
    )

    if is_push_first {
      expect pushed == "DONE 3\n" and deletions == ["ERR conflict\n", "ERR conflict\n"]
      expect serves(3, text)
    } else {
      expect pushed == "ERR conflict\n" and deletions == ["DELETED 2\n", "ERR missing\n"]
      expect is_gone("spec")
    }
  })
}

test "nobody hears that a draft is deleted, or missing, until that's on disk" {
  with_server(() => {
    expect push(0, first) == "DONE 1\n"
    sign_both_in()
    set_disk_fault(:slow(5s))
    for user in ["ann", "bo"] {
      expect write_bytes(user, "DELETE spec 1\n", 1s).bytes() == ""
    }

    expect serves(1, first)
    expect send("ann", "") == "DELETED 1\n" and send("bo", "") == "ERR missing\n"
  })
}

test "whatever fails, a draft is deleted whole or not at all, and stays deleted once that's said" {
  with_server(() => {
    push_two_revisions()
    expect push(0, first, name: "other") == "DONE 1\n"
    (before, others) = (readings("spec"), readings("other"))
    replies = simulate(() => ["c", "d"].map(it => send(it, "HELLO {bo}\nDELETE spec 2\n")))
    was_told = replies.any(reply => reply.contains("DELETED") or reply.contains("missing"))

    power_loss()
    start([])
    expect is_gone("spec") or (not was_told and readings("spec") == before)
    expect readings("other") == others
  })
}

// ## Deleting on a full server

test "a deleted draft doesn't count among the thousand" {
  set_time_limit(120s)
  with_server(() => {
    for number in 0..1000 { expect push(0, "a", name: "{number}") == "DONE 1\n" }

    expect push(0, "a", name: "new") == "ERR full\n"
    expect ask("DELETE 500 1") == "DELETED 1\n" and push(0, "a", name: "new") == "DONE 1\n"
    expect push(0, "a", name: "another") == "ERR full\n"
      and push(0, "a", name: "500") == "ERR full\n"
  })
}

test "a draft can be deleted when the disk is full" {
  with_server(() => {
    push_two_revisions()
    scenarios.host("server").edit_disk(disk => disk.free_bytes = 0)
    for size in [1_000_000, 10_000, 10] {
      var count = 0
      while push(0, "x".repeat(size), name: "{size}-{count}") == "DONE 1\n" { count += 1 }
    }

    expect push(0, first, name: "other") == "ERR full\n"
    expect ask("DELETE spec 2") == "DELETED 2\n"
    power_loss()
    start([])
    expect is_gone("spec")
  })
}

test "a deletion that can't be saved isn't confirmed" {
  with_server(() => {
    push_two_revisions()
    set_disk_fault(:full)  // Every write fails, even to the store's reserve.
    expect ask("DELETE spec 2") == "ERR full\n" and serves(2, scope_b)

    set_disk_fault(:ok)
    expect ask("DELETE spec 2") == "DELETED 2\n"
  })
}

test "a deletion doesn't wait for a turn, as a push does" {
  with_server(() => {
    expect push(0, first) == "DONE 1\n"
    for index, token in [ann, ann, bo, bo] {
      var stalled = Sender("stalled {index}", 1, second)
      stalled.begin(token)
    }

    expect ask("DELETE spec 1") == "DELETED 1\n"
  })
}
