// Signing in, and reading requests. The other tests of the whole server are in scenes/.
import server/scenarios { write_bytes }
import ./scenes/helpers { ann, ask, bo, push, send, with_server }

with scenarios

test "nothing is answered before a known token" {
  with_server(() => {
    expect send("a", "GET spec\n") == "ERR syntax\n"

    reply = write_bytes("b", "HELLO guess\nGET spec\n", 1s)
    expect reply.bytes() == "ERR denied\n" and reply.is_closed()

    expect send("c", "HELLO {bo}\n") == "OK bo\n"
    expect send("c", "GET spec\n") == "ERR missing\n"
  })
}

test "a line that isn't a request closes the connection" {
  with_server(() => {
    line = each("DELETE spec", "GET {"x".repeat(1000)}")
    reply = write_bytes("a", "HELLO {ann}\n{line}\nGET spec\n", 1s)
    expect reply.bytes() == "OK ann\nERR syntax\n" and reply.is_closed()
  })
}

test "a name has at most 100 characters" {
  with_server(() => {
    name = "n".repeat(100)
    expect push(0, "# 1 A\n", name) == "DONE 1\n" and ask("GET {name}").ends_with("\n# 1 A\n")
    expect ask("GET {name}n") == "ERR syntax\n"
  })
}
