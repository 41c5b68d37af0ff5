// Handles one connection: it reads each line, and sends the replies.
import net
import server/listener
import ./protocol
import ./session { Session }

pub const options: listener.Options = listener.Options {
  files_per_connection: 0,
  shutdown_timeout: 4s,
}

pub fn handle_connection(edit connection: listener.Connection) {
  var session = Session()
  loop {
    connection.mark_idle()
    line = connection.read_line(protocol.max_line_size)

    // A bad line closes the connection, since the caller may be speaking some other protocol.
    request = protocol.parse_request(line) else return connection.send("bye bad_line\n")
    connection.send(protocol.lines(session.handle(request)))
  }
}

// The listener calls this whenever a connection ends, unless handle_connection returned normally.
pub fn send_goodbye(socket: net.Conn, reason: listener.EndReason) {
  match reason {
    :full => _ = Net.write(socket, "bye full\n")
    :draining | :idle | :too_long | :stopped(_) | :closed | :aborted => {}
  }
}
