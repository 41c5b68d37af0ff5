// Handles one connection: it reads each line, and sends the replies.
import clock { random_id }
import net
import tasks
import server/listener
import ./protocol { Cause }
import ./session { Session, max_stacks }

const longest_pause = 10m  // An evaluation may recalculate a large workbook.
const shutdown_limit = 4s
const shutdown_began = tasks.Notify.new()

pub const options: listener.Options = listener.Options {
  idle_timeout: longest_pause,
  write_timeout: longest_pause,  // A caller that's evaluating isn't reading either.
  shutdown_timeout: shutdown_limit,
  files_per_connection: 0,
  memory_per_connection: 256 << 10,
  // enough for every quota at once
  limits: tasks.Limits { cpu: :per_slice(10s), memory: 512 << 20 },
}

// A caller may send a request for each of its stacks before it reads any reply.
const max_unread_input = max_stacks * protocol.max_line_size

// A connection's tickets start at a random one of this many places, so the chance that a search is
// waiting for any one ticket from elsewhere is at most one in this many. Nothing has to survive a
// restart. At a million evaluations a second, tickets keep to 15 digits for 28 years.
const ticket_bases = 100_000_000_000_000

pub fn handle_connection(edit connection: listener.Connection) {
  // The closing endings are given at most once, and no search moves after them.
  claim Session.endings.calls.size <= 1
  claim before Session.handle(_, _) { Session.endings never called }

  // Each connection draws its own tickets, with the odds that README.md gives. The number is
  // written out, so that the claim can catch a slip in `ticket_bases`.
  claim before Session.new(base) {
    last random_id(limit) returned drawn and base == drawn and limit == 100_000_000_000_000
  }

  var session = Session(random_id(ticket_bases))
  answer_requests(edit connection, edit session) catch reason {
    if cause_of(reason) is some(cause) {
      as_cleanup(() => send(edit connection, protocol.lines(session.endings(cause))))
    }

    fail reason
  }

  // A bad line closes the connection, since the caller may be speaking some other protocol.
  send(edit connection, protocol.lines(session.endings(:bad_line)) + protocol.goodbye(:bad_line))
}

// Returns at the first line that isn't a request.
fn answer_requests(edit connection: listener.Connection, edit session: Session) {
  // A reply that holds an ending can't be dropped, since each is sent before the next line is read.
  claim before listener.Connection.read_line_or(_, _, _, _) {
    send.calls.size == Session.handle.calls.size
  }

  claim before send(_, text) {
    last Session.handle(_, _) returned replies and text == protocol.lines(replies)
  }

  loop {
    request = protocol.parse_request(next_line(edit connection)) else return
    send(edit connection, protocol.lines(session.handle(request)))
  }
}

// In a shutdown, a plain read would go on for as long as the caller had begun another line, and use
// up the time for sending the endings.
fn next_line(edit connection: listener.Connection) -> List<u8> {
  connection.mark_idle()
  if listener.is_stopping() { fail listener.EndReason.draining }
  connection.read_line_or(protocol.max_line_size, shutdown_began, () => listener.is_stopping())
    else fail listener.EndReason.draining
}

fn send(edit connection: listener.Connection, text: Str) {
  connection.send_while_reading(text, max_unread_input)
  connection.mark_idle()
}

// Returns what the caller is told, or none if nothing more can be sent.
table cause_of(reason: listener.EndReason) -> Cause? {
  :idle                   => :timed_out
  :draining               => :shutdown
  :too_long               => :bad_line
  :closed                 => :disconnected
  :full                   => :server_full
  :aborted or :stopped(_) => none
}

// The listener calls this whenever a connection ends, unless handle_connection returned normally.
pub fn send_goodbye(socket: net.Conn, reason: listener.EndReason) {
  if cause_of(reason) is some(cause) { _ = Net.write(socket, protocol.goodbye(cause)) }
}

// Runs in the background, and is canceled once every connection has ended.
pub fn watch_for_shutdown() {
  if Signal.wait_for_term() is not :stop { return }
  shutdown_began.wake_all()

  // The listener's own limit doesn't cover a cleanup, where a caller that has stopped reading can
  // hold up its endings.
  if tasks.sleep(shutdown_limit - 200ms) is :woke { tasks.quit(0) }
}
