// Uploads that are cut off (rule 5).
import tasks
import server/scenarios {
  close, day, kill, move_clock, power_loss, send_sigterm, set_disk_fault, start, wait,
}
import /src/protocol
import ./helpers { Sender, bo, first, push, second, send, serves, with_server }

with scenarios

test "an upload goes on where it was cut off, and no piece is sent twice" {
  with_server(() => {
    expect push(0, first) == "DONE 1\n"
    cut = each("hang up", "kill", "power loss", "shutdown")

    var sender = Sender("b", 1, second)
    sender.begin()
    while sender.reply.starts_with("NEED") {
      expect serves(1, first)
      sender.answer(at_most: 1)
      match cut {
        "kill" => kill()
        "power loss" => power_loss()
        "shutdown" => send_sigterm()
        else => {}
      }

      if cut != "hang up" { start([]) }
      close("b")
      sender.begin()
    }

    expect sender.reply == "DONE 2\n" and Set.of(sender.sent).size == sender.sent.size
    expect serves(2, second)
  })
}

test "finishing a text under another name doesn't cost an upload its batches" {
  with_server(() => {
    var cut_off = Sender("a", 0, first), other = Sender("b", 0, first, name: "annex")
    if each(true, false) {
      other.begin()
      other.answer()
      close("b")
    }

    cut_off.begin()
    cut_off.answer()
    close("a")

    other.begin()
    expect other.finish() == "DONE 1\n"

    cut_off.begin()
    expect cut_off.finish() == "DONE 1\n" and Set.of(cut_off.sent).size == cut_off.sent.size
  })
}

test "uploads that run at once keep their own batches, even if they're of the same text" {
  with_server(() => {
    var bos = Sender("bo", 0, first, name: "annex")
    results = simulate(only: [], () => {
      tasks.all(
        () => push(0, first, connection: "a"),
        () => push(0, first, connection: "b"),
        () => {
          var cut_off = copy bos
          cut_off.begin(bo)
          for _ in 0..3 { cut_off.answer(at_most: 1) }

          cut_off
        },
      )
    })

    expect results.0 == "DONE 1\n" and results.1 == "DONE 1\n" and serves(1, first)
    power_loss()
    start([])

    bos.connection = "bo again"
    bos.begin(bo)
    expect bos.finish() == "DONE 1\n" and results.2.confirmed.size == 3
    expect not bos.sent.any(piece => results.2.confirmed.has(piece))
  })
}

// The upload's quota rests on this.
test "however pushes of one text overlap, only those that run at once save the same piece" (
  batch_counts: [u8; 5],
) {
  text = List.filled_by(10, index => "# {index + 1} Clause {index}\n").join("")
  with_server(() => {
    saved = simulate(only: [], () => tasks.map_index(batch_counts.size, index => {
      var cut_off = Sender("{index}", 0, text)
      cut_off.begin()
      for _ in 0..=batch_counts[index] % 4 { cut_off.answer(at_most: 1) }

      close(cut_off.connection)
      cut_off.confirmed
    }))

    expect saved.all(confirmed => not confirmed.is_empty())
    for piece in saved.flat_map(confirmed => confirmed) {
      expect saved.sum(theirs => theirs.count(it => it == piece)) <= protocol.max_pushes_per_user
    }
  })
}

test "half a batch is asked for again" {
  with_server(() => {
    var sender = Sender("a", 0, first)
    sender.begin()
    asked = copy sender.reply
    expect send("a", "PIECES 1\n260\nabc") == ""
    close("a")

    sender.begin()
    expect sender.reply == asked and sender.finish() == "DONE 1\n"
  })
}

test "a batch that can't be saved isn't confirmed" {
  with_server(() => {
    var sender = Sender("a", 0, first)
    sender.begin()
    set_disk_fault(:full)
    expect sender.finish() == "ERR full\n" and sender.sent.size == 1

    set_disk_fault(:ok)
    expect push(0, first) == "DONE 1\n"
  })
}

test "an upload is kept for a week" {
  with_server(() => {
    var sender = Sender("a", 0, first)
    sender.begin()
    from_scratch = copy sender.reply
    sender.answer()
    close("a")

    days = each(6, 7)
    move_clock(day * days)
    wait(2h, jumps: 4)
    sender.begin()
    expect (sender.reply == from_scratch) == (days == 7)
  })
}

test "each batch starts an upload's week again, and one upload's expiry spares another" {
  with_server(() => {
    var active = Sender("a", 0, first), idle = Sender("b", 0, second)
    idle.begin()
    from_scratch = copy idle.reply
    idle.answer()
    close("b")

    for _ in 0..2 {
      active.begin()
      active.answer(at_most: 1)
      close("a")
      move_clock(day * 4)
      wait(2h, jumps: 4)
    }

    idle.begin()
    expect idle.reply == from_scratch
    active.begin()
    expect active.finish() == "DONE 1\n" and Set.of(active.sent).size == active.sent.size
  })
}

test "whatever fails, editors get a whole revision, and nothing that was confirmed is lost" {
  with_server(() => {
    expect push(0, first) == "DONE 1\n"
    sender = simulate(() => {
      var cut_off = Sender("b", 1, second)
      cut_off.begin()
      _ = cut_off.finish()
      cut_off
    })

    is_published = serves(2, second)
    expect is_published or (sender.reply != "DONE 2\n" and serves(1, first))

    var again = Sender("c", 1, second)
    again.begin()
    expect again.finish() == "DONE 2\n"
    expect not again.sent.any(piece => sender.confirmed.has(piece))
  })
}
