// The command that senders and editors use to reach the server.
import cli
import error
import io
import settings
import system
import server/listener
import /src/draft
import /src/protocol { Name, Revision }
import ./check
import ./client { Client }

// Checks, sends, fetches and deletes drafts. Put your token in DRAFTS_TOKEN.
data Options {
  server: settings.Peer?,  // the server's HOST:PORT, which only check can do without
  command: Command,
} where server is not none or command is :check(_), "--server is needed"

Options is cli.Cli { command as "COMMAND" }

type Command =
  | check(file: cli.File)                     // list the references that have no target
  | push(name: Name, file: cli.File, Push)    // send a revision, or resume sending it
  | fetch(name: Name, Fetch)                  // save the latest revision
  | changes(name: Name, revision: Revision?)  // list what a revision changed
  | delete(name: Name, revision: Revision)    // delete a draft, given its latest revision

data Push {
  revises: Revision = 0,  // the revision that you started from, unless the draft is new
}

data Fetch {
  out: cli.File,  // where to save it
}

fn main() -> u8 {
  options = cli.read<Options>("drafts") catch e { return cli.report(e) }
  run(options) catch e {
    if e is listener.EndReason(_) {
      Log.line("drafts: the connection was lost. Run this again, and an upload will resume")
    } else {
      Log.line("drafts: {e}")
    }

    1
  }
}

// Returns the exit code.
fn run(options: Options) -> u8 {
  // Nothing is saved but the text that `fetch` has checked.
  claim before io.save(_, saved) { last Client.fetch returned fetched and fetched.1 == saved }
  claim never uses files except [io.read, io.save]

  match options.command {
    :check(file) => {
      lines = check.missing_targets(draft.parse(read_draft(file.path())))
      Stdout.write(lines)
      if not lines.is_empty() { return 1 }
    }
    :push(name, file, push) => {
      upload = client.Upload(name, push.revises, read_draft(file.path()))
      var session = connect(options)
      sent = session.push(upload)
      Console.print("{name} is at revision {sent.revision}: sent {sent.size} bytes")
    }
    :fetch(name, fetch) => {
      var session = connect(options)
      (revision, text) = session.fetch(name)
      io.save(fetch.out.path(), text)
      Console.print("{name} is at revision {revision}")
    }
    :changes(name, revision) => {
      var session = connect(options)
      Stdout.write(session.changes(name, revision))
    }
    :delete(name, revision) => {
      var session = connect(options)
      session.delete(name, revision)
      Console.print("{name} is deleted, at revision {revision}")
    }
  }

  0
}

fn read_draft(path: Path) -> Text {
  io.read(path, draft.max_size).into_text() else fail error.other("the draft isn't UTF-8 text")
}

fn connect(options: Options) -> Client {
  Client.connect(options.server else panic("only check has no server"))
}
