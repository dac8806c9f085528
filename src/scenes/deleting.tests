// Deleting a draft (rules 6, 8 and 9). Only the scripts in test/ can fill the memory (rule 11).
import tasks
import server/scenarios { close, kill, power_loss, set_disk_fault, start, wait, write_bytes }
import /src/listing { Listing }
import /src/uploaded { wordings }
import ./helpers {
  Sender, ann, ask, bo, first, latest_list, push, rival, second, send, serves, with_server,
}

with scenarios

const scope_a = "# 1 Scope\na\n"
const scope_b = "# 1 Scope\nb\n"

fn push_two_revisions() {
  expect push(0, scope_a) == "DONE 1\n" and push(1, scope_b) == "DONE 2\n"
}

// The replies to every request that reads a draft of up to two revisions.
fn readings(name: Str) -> List<Text> {
  ["GET {name}", "CHANGES {name}", "CHANGES {name} 1", "CHANGES {name} 2"].map(it => ask(it))
}

fn is_gone(name: Str) -> Bool { readings(name).all(reply => reply == "ERR missing\n") }

test "a deleted draft and its lists are missing, even after a crash" {
  with_server(() => {
    push_two_revisions()
    expect ask("DELETE spec 2") == "DELETED 2\n"
    expect is_gone("spec") and ask("DELETE spec 2") == "ERR missing\n"

    if each(true, false) { kill() } else { power_loss() }
    start([])
    expect is_gone("spec") and ask("DELETE spec 2") == "ERR missing\n"
  })
}

test "a deletion that's refused changes nothing" {
  with_server(() => {
    push_two_revisions()
    before = readings("spec")
    for revision in [0, 1, 3] { expect ask("DELETE spec {revision}") == "ERR conflict\n" }

    expect ask("DELETE other 1") == "ERR missing\n" and ask("DELETE other 0") == "ERR missing\n"
    for rest in ["", "spec", "spec x", "spec 2 2", "a/b 1", "spec -2", "spec {"9".repeat(20)}"] {
      expect ask("DELETE {rest}") == "ERR syntax\n"
    }

    expect send("stranger", "DELETE spec 2\n") == "ERR syntax\n"
    expect serves(2, scope_b) and readings("spec") == before
  })
}

test "anyone may delete a draft, which leaves the connection open and other drafts alone" {
  with_server(() => {
    for name in ["spec", "spec2", "spec.1"] { expect push(0, scope_a, name) == "DONE 1\n" }

    before = readings("spec")
    expect before[0].starts_with("DRAFT 1 ") and before[0].ends_with("\n{scope_a}")
    expect send("bo", "HELLO {bo}\nDELETE spec 1\n") == "OK bo\nDELETED 1\n"
    expect send("bo", "GET spec2\n") == before[0]
    expect readings("spec2") == before and readings("spec.1") == before
  })
}

test "a deleted draft's name is free, and none of its text is reused" {
  with_server(() => {
    expect push(0, scope_a) == "DONE 1\n" and ask("DELETE spec 1") == "DELETED 1\n"

    text = "# 1 Scope\na\n\n# 2 Terms\nt\n"
    var sender = Sender("b", 0, text)
    sender.begin()
    expect sender.finish() == "DONE 2\n" and serves(2, text)
    expect wordings(sender.sent) == [" Scope\na", " Terms\nt"]

    expect latest_list("spec", 2) == Listing { edits: ["added 1 Scope", "added 2 Terms"] }
    expect ask("CHANGES spec 1") == "ERR missing\n"
  })
}

test "a push or a deletion that was meant for a deleted draft spares the next one of its name" {
  with_server(() => {
    expect push(0, first) == "DONE 1\n"
    var early = Sender("early", 1, second), late = Sender("late", 1, second)
    early.begin()
    late.begin(bo)

    expect ask("DELETE spec 1") == "DELETED 1\n"
    expect early.finish() == "ERR conflict\n" and push(1, second) == "ERR conflict\n"
    expect is_gone("spec")

    expect push(0, rival) == "DONE 2\n"
    expect late.finish() == "ERR conflict\n" and push(1, second) == "ERR conflict\n"
    expect ask("DELETE spec 1") == "ERR conflict\n" and serves(2, rival)
  })
}

test "a name's revisions go on through each deletion and restart" {
  with_server(() => {
    for revision in 1..=3 {
      expect push(0, first) == "DONE {revision}\n"
      expect ask("DELETE spec {revision}") == "DELETED {revision}\n"
      power_loss()
      start([])
    }

    expect push(0, first, name: "other") == "DONE 1\n"
  })
}

test "deleting a draft doesn't cost an upload its batches" {
  with_server(() => {
    expect push(0, first) == "DONE 1\n"
    var sender = Sender("b", 1, second)
    sender.begin()
    sender.answer()
    close("b")

    expect ask("DELETE spec 1") == "DELETED 1\n"
    sender.offer.base = 0
    sender.begin()
    expect sender.finish() == "DONE 2\n" and Set.of(sender.sent).size == sender.sent.size
    expect serves(2, second)
  })
}

test "an unfinished upload of a deleted text can publish it again, but only for its own sender" {
  text = "# 1 Secret\nx\n"
  with_server(() => {
    var wrong = Sender("wrong", 0, text, name: "wrong")
    wrong.begin()
    wrong.answer()
    expect wrong.reply.starts_with("NEED")
    close("wrong")

    expect push(0, text, name: "right") == "DONE 1\n" and ask("DELETE right 1") == "DELETED 1\n"

    var again = Sender("again", 0, text, name: "again")
    var other = Sender("other", 0, text, name: "other")
    again.begin()
    other.begin(bo)
    expect again.reply == "DONE 1\n" and other.reply.starts_with("NEED 1\n")
    expect ask("GET again").ends_with("\n{text}")
  })
}

fn sign_both_in() {
  expect send("ann", "HELLO {ann}\n") == "OK ann\n" and send("bo", "HELLO {bo}\n") == "OK bo\n"
}

test "when a push and two deletions race for one revision, just one succeeds" {
  with_server(() => {
    push_two_revisions()
    sign_both_in()
    text = scope_b + "\n"
    var sender = Sender("racer", 2, text)
    sender.begin()
    sender.answer()

    // The deletions arrive while the push's second and last batch is being saved, or else while the
    // revision is.
    is_push_first = each(false, true)
    set_disk_fault(:slow(2s))
    (pushed, deletions) = tasks.all(
      () => sender.finish(),
      () => {
        wait(if is_push_first { 3s } else { 1s })
        tasks.map(["ann", "bo"], user => send(user, "DELETE spec 2\n")).sorted()
      },
    )

    if is_push_first {
      expect pushed == "DONE 3\n" and deletions == ["ERR conflict\n", "ERR conflict\n"]
      expect serves(3, text)
    } else {
      expect pushed == "ERR conflict\n" and deletions == ["DELETED 2\n", "ERR missing\n"]
      expect is_gone("spec")
    }
  })
}

test "nobody hears that a draft is deleted, or missing, until that's on disk" {
  with_server(() => {
    expect push(0, first) == "DONE 1\n"
    sign_both_in()
    set_disk_fault(:slow(5s))
    for user in ["ann", "bo"] {
      expect write_bytes(user, "DELETE spec 1\n", 1s).bytes() == ""
    }

    expect serves(1, first)
    expect send("ann", "") == "DELETED 1\n" and send("bo", "") == "ERR missing\n"
  })
}

test "whatever fails, a draft is deleted whole or not at all, and stays deleted once that's said" {
  with_server(() => {
    push_two_revisions()
    expect push(0, first, name: "other") == "DONE 1\n"
    (before, others) = (readings("spec"), readings("other"))
    replies = simulate(() => ["c", "d"].map(it => send(it, "HELLO {bo}\nDELETE spec 2\n")))
    was_told = replies.any(reply => reply.contains("DELETED") or reply.contains("missing"))

    power_loss()
    start([])
    expect is_gone("spec") or (not was_told and readings("spec") == before)
    expect readings("other") == others
  })
}

// ## Deleting on a full server

test "a deleted draft doesn't count among the thousand" {
  set_time_limit(120s)
  with_server(() => {
    for number in 0..1000 { expect push(0, "a", name: "{number}") == "DONE 1\n" }

    expect push(0, "a", name: "new") == "ERR full\n"
    expect ask("DELETE 500 1") == "DELETED 1\n" and push(0, "a", name: "new") == "DONE 1\n"
    expect push(0, "a", name: "another") == "ERR full\n"
      and push(0, "a", name: "500") == "ERR full\n"
  })
}

test "a draft can be deleted when the disk is full" {
  with_server(() => {
    push_two_revisions()
    scenarios.host("server").edit_disk(disk => disk.free_bytes = 0)
    for size in [1_000_000, 10_000, 10] {
      var count = 0
      while push(0, "x".repeat(size), name: "{size}-{count}") == "DONE 1\n" { count += 1 }
    }

    expect push(0, first, name: "other") == "ERR full\n"
    expect ask("DELETE spec 2") == "DELETED 2\n"
    power_loss()
    start([])
    expect is_gone("spec")
  })
}

test "a deletion that can't be saved isn't confirmed" {
  with_server(() => {
    push_two_revisions()
    set_disk_fault(:full)  // Every write fails, even to the store's reserve.
    expect ask("DELETE spec 2") == "ERR full\n" and serves(2, scope_b)

    set_disk_fault(:ok)
    expect ask("DELETE spec 2") == "DELETED 2\n"
  })
}

test "a deletion doesn't wait for a turn, as a push does" {
  with_server(() => {
    expect push(0, first) == "DONE 1\n"
    for index, token in [ann, ann, bo, bo] {
      var stalled = Sender("stalled {index}", 1, second)
      stalled.begin(token)
    }

    expect ask("DELETE spec 1") == "DELETED 1\n"
  })
}
