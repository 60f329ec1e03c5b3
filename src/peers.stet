// Delivers this shard's newest summary to its peers. Nothing is queued or remembered: it asks what
// a peer holds, so one that was down or has lost its data catches up in the same way.
import backoff
import net
import settings
import tasks
import server/listener
import server/store
import ./protocol { max_line_size }
import ./state { database }
import ./statistics { Source }
import ./summary { Summary }

const first_retry_delay = 250ms
const check_interval = 30s
const delivery_timeout = 2m

// `token` is what this shard signs in to them with.
pub data Peers { addresses: List<settings.Peer>, token: settings.Secret }

data UnexpectedReply { reply: Text }

// Runs until it's canceled. Each peer has its own task, so a slow one holds up no other.
pub fn run(peers: Peers) {
  _ = tasks.map(peers.addresses, address => keep_informed(address, peers.token))
}

fn keep_informed(address: settings.Peer, token: settings.Secret) {
  var failures = 0
  while not tasks.is_canceled() {
    offered = database.state().own_summary()
    if offered is some((source, summary)) {
      failures = {
        tasks.limit_waits(delivery_timeout, () => deliver(address, token, source, summary))
        0
      } catch failure {
        Log.line("can't deliver {source.label()} to {address.host}:{address.port}: {failure}")
        failures + 1
      }
    }

    delay = if failures == 0 {
      check_interval
    } else {
      backoff.delay_after(failures, first_retry_delay, check_interval)
    }

    _ = store.on_sync.wait_until(delay, () => database.state().own_summary()?.0 != offered?.0)
  }
}

fn deliver(address: settings.Peer, token: settings.Secret, source: Source, summary: Summary) {
  socket = net.connect(address.host, address.port)
  var connection = listener.wrap_outgoing(socket.id(), delivery_timeout)

  // A peer that knew this token by another name would count these articles as that shard's.
  connection.send("AUTH peer {token.expose()}\n")
  expect_reply(edit connection, "OK {source.shard}")
  if is_listed(edit connection, protocol.format_shard(source, summary)) { return }

  protocol.send_summary(edit connection, source.number, summary)
  expect_reply(edit connection, "OK")
}

fn is_listed(edit connection: listener.Connection, shard_line: Str) -> Bool {
  connection.send("SHARDS\n")
  reply = connection.read_line(max_line_size).utf8_lossy()
  count = reply.strip_prefix("OK ")?.parse_digits(10) else fail UnexpectedReply { reply }
  var is_found = false
  for _ in 0..count {
    if connection.read_line(max_line_size) == shard_line { is_found = true }
  }

  is_found
}

fn expect_reply(edit connection: listener.Connection, expected: Str) {
  reply = connection.read_line(max_line_size).utf8_lossy()
  if reply != expected { fail UnexpectedReply { reply } }
}
