import sim
import server/scenarios { write_bytes }

with scenarios

// A scene has no memory limit, so a panic stands in for it.
fn run_out_of_memory(is_in_text: Bool) -> u8 {
  _ = listener.serve(
    "127.0.0.1",
    8090,
    options,
    _ => {},
    connection => {
      _ = connection.read_line(max_line_size)
      send_text(edit connection, "TEXT 2\n", [Frozen.of("a"), Frozen.of("b")])
      _unfinished = if is_in_text {
        some(UnfinishedReply { socket: connection.socket })
      } else {
        none
      }

      panic("out of memory")
    },
    (socket, _) => send_goodbye(socket, :stopped(:memory)),
  )
  0
}

test "a connection that runs out of memory is told so, unless it's in the middle of a text" {
  is_in_text = each(false, true)
  sim.allow_panics(1)
  scenarios.run(
    () => run_out_of_memory(is_in_text),
    () => {
      reply = write_bytes("a", "GET\n", 1s).bytes()
      expect reply == if is_in_text { "TEXT 2\nab" } else { "TEXT 2\nabERR full\n" }
    },
  )
}
