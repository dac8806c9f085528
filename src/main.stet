// Keeps a standards group's drafts, and receives each revision section by section.
import cli
import net
import system
import tasks
import server/config
import server/listener
import server/saved_state
import ./draft
import ./protocol
import ./receive
import ./state { database }
import ./talk

// TOKENS lists who may connect, as in TOKENS=ann:TOKEN,bo:TOKEN.
data Options is cli.Cli {
  listen: net.Address,  // where clients connect
  data: cli.File?,      // the folder that holds the drafts (data by default)
}

// A draft is saved together with its list of changes, which can be several times as long.
const store_options = saved_state.Options {
  max_change_bytes: draft.max_size + protocol.max_list_size,
}

fn listen(address: net.Address, tokens: config.Tokens) {
  has_listened = listener.serve(
    address.host,
    address.port,
    talk.options,
    port => Console.line("listening on {address.line_with_port(port)}"),
    connection => talk.handle_connection(edit connection, tokens),
    talk.send_goodbye,
    background: receive.expire_uploads,
  )
  if not has_listened { tasks.quit(1) }
}

fn main() {
  system.private_file_modes()
  options = cli.read<Options>("server")
  tokens = config.tokens_from_env("TOKENS")
  data: Path = options.data?.path() else "data"
  with saved_state.Store = database.open_in(data, store_options) {
    database.upkeep().run(() => listen(options.listen, tokens))
  }
}
