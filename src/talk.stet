// Handles one connection: it reads each request, and sends the reply.
import net
import server/listener
import ./commands
import ./protocol
import ./refusal { Refusal }

const max_line_size = 64 << 10

pub const options: listener.Options = listener.Options {
  idle_timeout: 5m,
  request_read_timeout: 2m,
  shutdown_timeout: 10s,
  files_per_connection: 0,
  memory_per_connection: 4 * max_line_size,
}

pub fn handle_connection(edit connection: listener.Connection) {
  loop {
    connection.mark_idle()  // A shutdown doesn't wait for a connection that is between requests.
    reply = answer_request(edit connection) catch Refusal(refusal) {
      if refusal.closes_connection { return connection.send("ERR {refusal.name}\n") }
      "ERR {refusal.name}"
    }

    connection.send("{reply}\n")
  }
}

fn answer_request(edit connection: listener.Connection) -> Text {
  request = protocol.parse(connection.read_line(max_line_size)) else fail Refusal.syntax
  commands.run(request)
}

pub fn send_goodbye(socket: net.Conn, reason: listener.EndReason) {
  refusal: Refusal = match reason {
    :full => :full
    :too_long => :too_long
    :draining | :idle | :stopped(_) | :closed | :aborted => return
  }

  _ = Net.write(socket, "ERR {refusal.name}\n")
}
