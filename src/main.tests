// Signing in, and reading requests. The other tests of the whole server are in scenes/.
import server/scenarios { write_bytes }
import ./scenes/helpers { ann, bo, send, with_server }

with scenarios

test "nothing is answered before a known token" {
  with_server(() => {
    expect send("a", "GET spec\n") == "ERR syntax\n"

    reply = write_bytes("b", "HELLO guess\nGET spec\n", 1s)
    expect reply.bytes() == "ERR denied\n" and reply.is_closed()

    expect send("c", "HELLO {bo}\n") == "OK bo\n"
    expect send("c", "GET spec\n") == "ERR missing\n"
  })
}

test "a line that isn't a request closes the connection" {
  with_server(() => {
    line = each("DELETE spec", "GET {"x".repeat(1000)}")
    reply = write_bytes("a", "HELLO {ann}\n{line}\nGET spec\n", 1s)
    expect reply.bytes() == "OK ann\nERR syntax\n" and reply.is_closed()
  })
}
