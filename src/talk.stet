// Handles one connection: it signs the caller in, and then reads each request and sends the reply.
import net
import server/listener
import ./access { Caller }
import ./commands
import ./protocol { max_line_size }
import ./refusal { Refusal }
import ./stops

const max_sign_in_size = 1 << 10

pub const options: listener.Options = listener.Options {
  idle_timeout: 5m,
  request_read_timeout: 2m,
  shutdown_timeout: 10s,
  files_per_connection: 0,
  memory_per_connection: 4 * max_line_size,
}

pub fn handle_connection(edit connection: listener.Connection, tokens: access.Tokens) {
  connection.mark_idle()
  first_line = connection.read_line(max_sign_in_size)
  caller = access.sign_in(connection.socket, first_line, tokens) catch refusal {
    return connection.send("ERR {refusal.name}\n")
  }

  connection.send("OK {caller.name}\n")
  loop {
    // A stop would lose the replies that are held back, and its own would be taken for the first.
    connection.flush()
    stops.begin_request()
    connection.mark_idle()  // A shutdown doesn't wait for a connection that is between requests.
    reply = answer_request(edit connection, caller) catch Refusal(refusal) {
      if refusal.closes_connection { return connection.send("ERR {refusal.name}\n") }
      "ERR {refusal.name}"
    }

    connection.send("{reply}\n")
  }
}

fn answer_request(edit connection: listener.Connection, caller: Caller) -> Text {
  request = protocol.parse(connection.read_line(max_line_size)) else fail Refusal.syntax
  if not caller.may_make(request) { fail Refusal.forbidden }
  commands.run(edit connection, caller, request)
}

pub fn send_goodbye(socket: net.Conn, reason: listener.EndReason) {
  refusal: Refusal = match reason {
    :full => :full
    :stopped(:memory) => stops.refusal()
    :too_long => :too_long
    :draining | :idle | :stopped(_) | :closed | :aborted => return
  }

  _ = Net.write(socket, "ERR {refusal.name}\n")
  if reason is :stopped(_) { wait_for_close(socket) }
}

// The listener resets a stopped connection, which would lose the reply if the caller were still
// sending. It gives this ten seconds.
fn wait_for_close(socket: net.Conn) {
  Net.shutdown(socket)
  var unwanted = List<u8>()
  while Net.read(socket, edit unwanted, 16 << 10) is :ok(_) { unwanted.clear() }
}
