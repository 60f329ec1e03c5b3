// shard --name NAME --listen HOST:PORT --data DIR [--peer HOST:PORT]...
//
// One shard of a literature index. README.md describes the protocol.

import cli
import net
import settings
import system
import tasks
import server/config
import server/listener
import server/rules
import server/saved_state
import ./access
import ./articles { Articles }
import ./commands
import ./peers { Peers }
import ./room { Sweeps, SweptVersions }
import ./search
import ./snapshots { HeldSnapshots, Snapshots }
import ./state { database }
import ./statistics { Name, Statistics }
import ./strategy
import ./sweeper
import ./talk

// Only a request can do these, so the claims in `commands.run` on who may do what cover them all.
claim never uses Articles.put except [commands.run]
claim never uses Articles.delete except [commands.run]
claim never uses Statistics.accept except [commands.run]
claim never uses Statistics.forget except [commands.run]
claim never uses Statistics.make_edition except [commands.run]
claim never uses Statistics.drop_edition except [commands.run]
claim never uses search.answer except [commands.run]
claim never uses strategy.find except [commands.run]
claim never uses strategy.count except [commands.run]

data Options {
  name: Name,                 // what peers and coordinators call this shard
  listen: net.Address,        // where clients connect
  data: cli.File,             // the folder that holds this shard's data
  peer: List<settings.Peer>,  // a shard to send this one's summaries to
}

Options is cli.Cli { peer as "--peer" }

fn read_peers(addresses: List<settings.Peer>) -> Peers? {
  if addresses.is_empty() { return none }
  token = settings.secret("SHARD_TOKEN")
    else fail settings.invalid("SHARD_TOKEN", "is required with --peer")
  Peers { addresses, token }
}

// Saved editions refer to the shard by its name, so a data folder keeps the first that it's given.
fn claim_data(name: Name) {
  if not database.state().is_named() {
    database.change(rules.no_caller(), (state, _) => state.set_name(name))
  }

  owner = database.state().own_name()
  if owner != name {
    fail config.exit_error(2, "--data belongs to the shard {owner}")
  }
}

fn serve(address: net.Address, tokens: access.Tokens, recipients: Peers?) {
  has_listened = listener.serve(
    address.host,
    address.port,
    talk.options,
    port => Console.line("listening on {address.line_with_port(port)}"),
    connection => talk.handle_connection(edit connection, tokens),
    talk.send_goodbye,
    background: () => {
      _ = tasks.all(sweeper.run, () => if recipients is some(known) { peers.run(known) })
    },
  )
  if not has_listened { tasks.quit(1) }
}

// The exit code is 2 for a bad setting, 3 if the data is in use, 4 if it's damaged, and 1 for any
// other failure.
fn main() {
  system.private_file_modes()
  options = cli.read<Options>("shard")
  tokens = access.tokens_from_env()
  recipients = read_peers(options.peer)
  with saved_state.Store = database.open_in(options.data.path()),
      Sweeps = SweptVersions {},
      Snapshots = HeldSnapshots {} {
    claim_data(options.name)
    database.upkeep().run(() => serve(options.listen, tokens, recipients))
  }
}
