// shard --listen HOST:PORT --data DIR
//
// One shard of a literature index. README.md describes the protocol.

import cli
import net
import system
import tasks
import server/listener
import server/saved_state
import ./access
import ./state { database }
import ./talk

data Options is cli.Cli {
  listen: net.Address,  // where clients connect
  data: cli.File,       // the folder that holds this shard's data
}

fn serve(address: net.Address, tokens: access.Tokens) {
  has_listened = listener.serve(
    address.host,
    address.port,
    talk.options,
    port => Console.line("listening on {address.line_with_port(port)}"),
    connection => talk.handle_connection(edit connection, tokens),
    talk.send_goodbye,
  )
  if not has_listened { tasks.quit(1) }
}

// The exit code is 2 for a bad setting, 3 if the data is in use, 4 if it's damaged, and 1 for any
// other failure.
fn main() {
  system.private_file_modes()
  options = cli.read<Options>("shard")
  tokens = access.tokens_from_env()
  with saved_state.Store = database.open_in(options.data.path()) {
    database.upkeep().run(() => serve(options.listen, tokens))
  }
}
