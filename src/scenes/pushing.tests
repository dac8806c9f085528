// Replacing a draft, and getting its text and its lists (rules 1, 6 and 7).
import tasks
import server/scenarios { power_loss, start, wait, write_bytes }
import /src/listing { Listing }
import /src/pieces
import /src/protocol
import /src/uploaded { wordings }
import ./helpers {
  Sender, ann, bo, first, latest_list, push, read_list, revise, rival, second, send, serves,
  with_server,
}

with scenarios

test "a revision uploads only its new text, and editors get all of it" {
  with_server(() => {
    expect push(0, first) == "DONE 1\n"

    var sender = Sender("b", 1, second)
    sender.begin()
    expect sender.finish(at_most: each(1, 1000)) == "DONE 2\n"
    expect wordings(sender.sent) == [" Terms\nNone."]
    expect serves(2, second)
  })
}

test "a draft that doesn't match its checksum doesn't replace the old one" {
  with_server(() => {
    expect push(0, first) == "DONE 1\n"

    var sender = Sender("b", 1, second)
    sender.offer.checksum = pieces.hash_of(rival)
    sender.begin()
    expect sender.finish() == "ERR checksum\n"
    expect serves(1, first)
  })
}

test "a batch that's damaged or too large is refused" {
  with_server(() => {
    (batch, reply) = each(
      ("PIECES 1\n5\nhello", "ERR unasked\n"),
      ("PIECES 1\n1\né", "ERR malformed\n"),
      ("PIECES 1\n{protocol.max_batch_size + 1}\n", "ERR too_large\n"),
      ("PIECES 1\n-1\n", "ERR syntax\n"),
      ("GET spec\n", "ERR syntax\n"),
    )
    var sender = Sender("a", 0, first)
    sender.begin()
    expect send("a", batch) == reply
  })
}

test "a stale revision is refused, but repeating the latest one is harmless" {
  with_server(() => {
    expect push(0, first) == "DONE 1\n" and push(1, second) == "DONE 2\n"
    expect push(each(0, 1, 3), rival) == "ERR conflict\n"
    expect push(1, second) == "DONE 2\n"
    expect serves(2, second)
  })
}

test "when two people revise the same revision at once, just one succeeds" {
  with_server(() => {
    expect push(0, first) == "DONE 1\n"
    (anns, bos) = simulate(only: [], () => {
      tasks.all(
        () => push(1, second, connection: "ann"),
        () => push(1, rival, token: bo, connection: "bo"),
      )
    })

    expect [anns, bos].sorted() == ["DONE 2\n", "ERR conflict\n"]
    expect serves(2, if anns == "DONE 2\n" { second } else { rival })
  })
}

test "one person's stalled uploads don't shut out another's" {
  with_server(() => {
    for connection in ["a", "b", "c", "d"] {
      var stalled = Sender(connection, 0, second)
      stalled.begin()
    }

    expect push(0, first, token: bo) == "DONE 1\n"
  })
}

test "a sender who goes silent loses their turn" {
  with_server(() => {
    for connection in ["a", "b"] {
      var stalled = Sender(connection, 0, second)
      stalled.begin()
    }

    third = Sender("c", 0, first)
    expect send("c", "HELLO {ann}\n") == "OK ann\n"
    expect write_bytes("c", third.offer.line(), 30s).bytes() == "ERR busy\n"
    wait(1m)
    expect push(0, first) == "DONE 1\n"
  })
}

// ## Lists of changes

test "editors get the list of what a revision changed" {
  with_server(() => {
    expect push(0, first) == "DONE 1\n" and push(1, second) == "DONE 2\n"
    power_loss()
    start([])

    // They can ask for the draft and its lists on one connection.
    expect send("editor", "HELLO {bo}\nGET spec\n").ends_with(second)
    expect read_list(send("editor", "CHANGES spec\n"), 2) == Listing {
      edits: ["reworded 2 -> 3 Terms"],
      moves: ["moved 3 -> 1 Units"],
      renumbering: [
        "renumbered 3 -> 1 Units",
        "renumbered 1 -> 2 Scope",
        "references in 2: §3 -> §1",
        "renumbered 2 -> 3 Terms",
      ],
    }

    expect read_list(send("editor", "CHANGES spec 1\n"), 1)
      == Listing { edits: ["added 1 Scope", "added 2 Terms", "added 3 Units"] }
    expect send("editor", each("CHANGES spec 3\n", "CHANGES other\n")) == "ERR missing\n"
  })
}

test "each draft is rebuilt from its own latest revision, and compared with it" {
  with_server(() => {
    expect push(0, rival) == "DONE 1\n"
    for base, text in [rival + "Once.\n", first, second] {
      var sender = Sender("annex {base}", base, text, name: "annex")
      sender.begin()
      expect sender.finish() == "DONE {base + 1}\n"
      if text == second { expect wordings(sender.sent) == [" Terms\nNone."] }
    }

    list = latest_list("annex", 3)
    expect list.edits == ["reworded 2 -> 3 Terms"] and list.moves.size == 1
    expect serves(1, rival)
  })
}

test "the last twenty lists are kept" {
  with_server(() => {
    for base in 0..21 { expect push(base, "Draft {base}") == "DONE {base + 1}\n" }

    expect send("editor", "HELLO {bo}\nCHANGES spec 2\n").starts_with("OK bo\nCHANGES 2 ")
    expect send("editor", "CHANGES spec 1\n") == "ERR missing\n"
  })
}

test "a list shows the first 80 bytes of a title, and no part of a character" {
  with_server(() => {
    expect revise(0, "# 1 {"x".repeat(81)}\n# 2 {"y".repeat(79)}é\n").list
      == Listing { edits: ["added 1 {"x".repeat(80)}", "added 2 {"y".repeat(79)}"] }
  })
}
