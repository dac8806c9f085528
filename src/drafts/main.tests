// These tests run the real server and the real command together, on simulated machines.
import codec
import tasks
import server/scenarios {
  CommandResult, close, host, kill, listen_at, set_disk_fault, wait, write_bytes,
}
import /src/main as server
import /src/pieces

with scenarios

const token = "ann-0123456789abcdef"

fn with_server(scene: fn()) {
  settings: [Str] = ["--listen", "0.0.0.0:8090", "TOKENS=ann:{token}"]
  scenarios.run(server.main, settings: settings, other_programs: _ => main(), scene)
}

fn drafts(arguments: Str, key: Str = token) -> CommandResult {
  host("desk").run_command("DRAFTS_TOKEN={key} --server server:8090 {arguments}", program: "drafts")
}

fn push(text: [u8], options: Str = "") -> CommandResult {
  host("desk").write_file("draft.md", text)
  drafts("push spec draft.md {options}")
}

const first = "# 1 Scope\nSee §2.\n\n# 2 Units\n"
const second = "# 1 Units\n\n## 1.1 Scope\nSee §1.\n"

test "a sender pushes two revisions, and an editor gets the draft and the list" {
  with_server(() => {
    expect push(first).stdout.starts_with("spec is at revision 1: sent ")
    expect push(second, "--revises 1").stdout.starts_with("spec is at revision 2: sent ")
    expect push(second, "--revises 1").stdout == "spec is at revision 2: sent 0 bytes\n"

    expect drafts("fetch spec --out copy.md").stdout == "spec is at revision 2\n"
    expect host("desk").read_file("copy.md") == second
    expect drafts("changes spec").stdout.starts_with("Edits: 0\nMoves: 1\n  moved 1 -> 1.1 Scope\n")
    expect drafts("changes spec 1").stdout.starts_with("Edits: 2\n")
  })
}

fn complains(result: CommandResult, message: Str) -> Bool {
  result.exit_code == 1 and result.stdout == "" and result.stderr.contains(message)
}

test "each failure says what went wrong" {
  with_server(() => {
    expect complains(drafts("changes spec", key: "guess"), "the token isn't known")
    expect complains(drafts("fetch spec --out copy.md"), "no such draft")
    expect complains(push("# 1 A\n# 3 B\n"), "drafts: the heading on line 2 should be numbered 2")
    expect complains(push([0xff]), "isn't UTF-8")
    expect push(first).exit_code == 0
    expect complains(push(second), "isn't the draft's latest revision")
  })
}

test "a code block that's never closed is refused, and its first line is named" {
  text = "# 1 A\n````sh\n# 3 retries\n```\n~~~~\n# 2 retries\n```x``` is not a block.\n# 2 B\n"
  with_server(() => {
    expect complains(push(text), "drafts: the code block that opens on line 2 is never closed")
  })
}

test "a sender who is cut off is told to resume" {
  with_server(() => {
    set_disk_fault(:slow(2s))
    (result, _) = tasks.all(
      () => push(first),
      () => {
        wait(3s)
        kill()
      },
    )
    expect complains(result, "Run this again")
  })
}

test "whatever fails, pushing again finishes the job" {
  with_server(() => {
    expect push(first).exit_code == 0
    _ = simulate(() => push(second, "--revises 1"))

    expect push(second, "--revises 1").stdout.starts_with("spec is at revision 2:")
    expect drafts("fetch spec --out copy.md").exit_code == 0
    expect host("desk").read_file("copy.md") == second
  })
}

// ## Deleting

test "a draft is only deleted at its latest revision" {
  with_server(() => {
    expect push("# 1 Scope\na\n").exit_code == 0
    expect push("# 1 Scope\nb\n", "--revises 1").exit_code == 0
    expect complains(drafts("delete spec 1"), "drafts: that isn't the draft's latest revision")
    expect drafts("fetch spec --out copy.md").stdout == "spec is at revision 2\n"

    deleted = drafts("delete spec 2")
    expect deleted.exit_code == 0 and deleted.stdout == "spec is deleted, at revision 2\n"
    expect complains(drafts("fetch spec --out copy.md"), "no such draft")
    expect complains(drafts("delete spec 2"), "no such draft")
  })
}

// There's no server, so a command that connected would exit with 1.
test "a deletion needs a name and a revision before it connects" {
  without_server(() => {
    result =
      drafts(each("delete", "delete spec", "delete spec x", "delete a/b 1", "delete spec 2 2"))
    expect result.exit_code == 2 and result.stdout == ""
  })
}

// ## Checking

// With no server and no token.
fn run_check(text: [u8]) -> CommandResult {
  host("desk").write_file("draft.md", text)
  host("desk").run_command("check draft.md", program: "drafts")
}

const unfinished = """
  Table 1 — Sizes
  # 1 Scope
  Table 1: Sizes
  Table 4-1: Old
  Tables 9, table 9, SubTable 9, Table 9a, Table 9.1, Table 9 of RFC 9110, §ABNF, Annex 0.
  ## A.1 Text
  ~~~
  Table 7: Code
  ~~~
  See Annex C, § 2 and §1.
  Table 1 shows the sizes.

  """

test "a check lists each reference that has no target, and is silent if there's none" {
  without_server(() => {
    found = run_check(unfinished)
    expect found.exit_code == 1 and found.stderr == "" and found.stdout == """
      line 8: Table 7 (no such table)
      line 10: Annex C (no such section)
      line 10: §2 (no such section)

      """

    mended = unfinished.replace("Table 7: Code\n", "").replace("See Annex C, § 2 and §1.\n", "")
    clean = run_check(mended)
    expect clean.exit_code == 0 and clean.stdout == "" and clean.stderr == ""
  })
}

test "a check finds a missing figure of an annex, but not another document's table" {
  text = "# 1 S\nFigure A.2 of Annex A\nTable A.9 of Annex A of RFC 9110\nTable 9 of RFC 9110\n"
    + "Table 9 of Annexes\n# Annex A X\n"
  without_server(() => {
    found = run_check(text)
    expect found.exit_code == 1 and found.stdout == "line 2: Figure A.2 (no such figure)\n"
  })
}

test "a draft with such references can still be pushed" {
  with_server(() => {
    expect push(unfinished).exit_code == 0
    expect drafts("changes spec").stdout
      == "Edits: 2\n  reworded front matter\n  added 1 Scope\nMoves: 0\nRenumbering: 0\n"
    expect drafts("fetch spec --out copy.md").exit_code == 0
    expect host("desk").read_file("copy.md") == unfinished
  })
}

test "a check refuses what a push does, before that connects" {
  (text, message) = each(
    ("# 1 S\n# Annex B X\n", "the heading on line 2 should be numbered A"),
    ("# Annex A X\n# 1 S\n", "the heading on line 2 should be numbered B"),
    ("# Annex A X\n## B.1 S\n", "the heading on line 2 should be numbered A.1"),
    ("# Annex A X\nTable 1: T\n", "the caption on line 2 should be numbered A.1"),
    ("# 1 S\nTable 2: T\n", "the caption on line 2 should be numbered 1"),
    ("§9\n```\n", "the code block that opens on line 2 is never closed"),
  )
  without_server(() => {
    expect complains(run_check(text), message) and complains(push(text), message)
    expect complains(run_check([0xff]), "isn't UTF-8")
  })
}

test "every other command needs a server" {
  without_server(() => {
    arguments =
      each("push spec draft.md", "fetch spec --out copy.md", "changes spec", "delete spec 1")
    result = host("desk").run_command("DRAFTS_TOKEN={token} {arguments}", program: "drafts")
    expect result.exit_code == 2 and result.stderr.contains("--server is needed")
  })
}

// ## Against a server that the test plays

fn without_server(scene: fn()) {
  scenarios.run(server.main, autostart: false, other_programs: _ => main(), scene)
}

// The server accepts the token, gives this reply to the request, and hangs up without reading on.
fn answered_with(reply: [u8], arguments: Str) -> CommandResult {
  listen_at("server", 8090)
  (result, _) = tasks.all(
    () => drafts(arguments),
    () => {
      _ = write_bytes("server", "", 5s)
      _ = write_bytes("server", "OK ann\n", 5s)
      _ = write_bytes("server", reply, 0s)
      close("server")
    },
  )
  result
}

test "a refusal is reported, even if the server hangs up while a batch is being sent" {
  without_server(() => {
    text = "x".repeat(each(10, 1_000_000))
    host("desk").write_file("draft.md", text)
    reply = "NEED 1\n{codec.hex(pieces.hash_of(text))}\nERR full\n"
    expect complains(answered_with(reply, "push spec draft.md"), "the server has no room")
  })
}

test "a draft isn't said to be deleted unless the server says so" {
  (reply, message) = each(
    ("DELETED 1\n", "makes no sense"),
    ("DONE 2\n", "makes no sense"),
    ("ERR down\n", "send it again"),
    ("", "the connection was lost"),
  )
  without_server(() => {
    expect complains(answered_with(reply, "delete spec 2"), message)
  })
}

// Fetches over an earlier copy. The server gives the checksum of one text, and sends these bytes.
fn fetch_from_server(text: Str, sent: [u8]) -> CommandResult {
  host("desk").write_file("copy.md", "earlier")
  reply = concat(["DRAFT 1 {codec.hex(pieces.hash_of(text))} {text.size}\n", sent])
  answered_with(reply, "fetch spec --out copy.md")
}

test "a damaged draft isn't saved" {
  without_server(() => {
    expect complains(fetch_from_server("# 1 A\n", "# 1 B\n"), "the draft was damaged")
    expect host("desk").read_file("copy.md") == "earlier"
  })
}

test "a copy is only saved if no byte of it was changed or cut off" {
  without_server(() => {
    var sent = copy first.bytes
    at = each(0, 10, first.size - 1)
    damage = each("none", "changed", "cut off")
    if damage == "changed" { sent[at] ^= 1 }
    if damage == "cut off" { sent.truncate(at) }

    expect fetch_from_server(first, sent).exit_code == if damage == "none" { 0 } else { 1 }
    expect host("desk").read_file("copy.md") == if damage == "none" { first } else { "earlier" }
  })
}
