// These tests run the real main on a simulated network, disk and clock.
import server/scenarios { write_bytes }

with scenarios

const ann = "ann-0123456789abcdef"
const bo = "bo-0123456789abcdef"

fn with_server(scene: fn()) {
  scenarios.run(main, settings: ["--listen", "127.0.0.1:8090", "TOKENS=ann:{ann},bo:{bo}"], scene)
}

// Sends text on the named connection, which stays open, and returns the reply.
fn send(connection: Str, text: Str) -> Text {
  write_bytes(connection, text, 10s).bytes().utf8_lossy()
}

test "nothing is answered before a known token" {
  with_server(() => {
    expect send("a", "GET spec\n") == "ERR syntax\n"

    reply = write_bytes("b", "HELLO guess\nGET spec\n", 1s)
    expect reply.bytes() == "ERR denied\n" and reply.is_closed()

    expect send("c", "HELLO {bo}\n") == "OK bo\n"
    expect send("c", "GET spec\n") == "ERR missing\n"
  })
}

test "a line that isn't a request closes the connection" {
  with_server(() => {
    line = each("DELETE spec", "GET {"x".repeat(1000)}")
    reply = write_bytes("a", "HELLO {ann}\n{line}\nGET spec\n", 1s)
    expect reply.bytes() == "OK ann\nERR syntax\n" and reply.is_closed()
  })
}
