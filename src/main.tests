// These tests run the real main on a simulated network and clock.
import tasks
import server/scenarios { checkpoint, close, send_sigterm, wait, write_bytes }
import ./lines { input_found, play_through }

const terms = "target=0 start=1 low=0 high=9"

fn with_server(scenario: fn()) {
  scenarios.run(main, settings: ["--listen", "127.0.0.1:8090"], scenario)
}

// Sends text on the named connection, which stays open, and returns what arrives within a second.
fn send(connection: Str, text: Str) -> Text {
  write_bytes(connection, text, 1s).bytes().utf8_lossy()
}

fn first_ticket(replies: Str) -> Int {
  replies.words().get(2)?.to_int() else panic("no ticket: {replies}")
}

// Sends a line that has to get a `try` of this input, and returns the ticket.
fn ticket_for(connection: Str, line: Str, input: Str) -> Int {
  reply = send(connection, "{line}\n")
  ticket = first_ticket(reply)
  expect reply == "try {line.words().list()[1]} {ticket} {input}\n"
  ticket
}

// Starts a search on the usual terms, and returns its ticket.
fn open_search(connection: Str, name: Str) -> Int {
  ticket_for(connection, "seek {name} {terms}", "1")
}

// Returns the inner search's ticket.
fn open_nested_searches() -> Int {
  _ = open_search("a", "p")
  open_search("a", "p/q")
}

fn expect_closed_by(cause: Str, last_input: Str) {
  reply = write_bytes("a", last_input, 1s)
  expect reply.bytes().utf8_lossy()
    == "failed p/q {cause} evaluations=0\nfailed p {cause} evaluations=0\nbye {cause}\n"
  expect reply.is_closed()
}

// A scene's own connections read as they write, so these tests use a plain socket.
fn connect() -> net.Conn {
  :ok(socket) = Net.connect("127.0.0.1", 8090) else panic("can't connect")
  socket
}

// Returns all that arrives until a silent second, and whether the connection is still open then.
fn read_replies(socket: net.Conn) -> (Text, Bool) {
  var bytes = List<u8>()
  loop {
    outcome = tasks.limit_waits(1s, () => Net.read(socket, edit bytes, 1 << 20))
    if outcome is not :ok(_) { return (bytes.utf8_lossy(), outcome is :timed_out) }
  }
}

// Returns calls that are each as long as a line may be.
fn longest_calls(count: Int) -> Text {
  List.filled_by(count, i => "seek {i.zero_pad(1024)} {terms}".pad_end(2048) + "\n").join("")
}

// ---- Lines and results

test "a call with impossible terms is refused, and the connection stays open" with scenarios {
  with_server(() => {
    expect send("a", "seek p target=0 start=5 low=0 high=1\n") == "refused p start_outside_limits\n"
    _ = ticket_for("a", "seek p target=0 start=1 low=0 high=1", "1")
  })
}

test "tabs, extra spaces and a carriage return are just white space" with scenarios {
  with_server(() => {
    expect send("a", "ping\r\n") == "pong\n"
    ticket = ticket_for("a", " seek\ta   target=0\t\tstart=1 \t low=0  high=9\r", "1")
    expect send("a", "value a {ticket} 0\r\n") == "found a input=1 value=0 evaluations=1\n"
  })
}

test "a bad line closes the connection" with scenarios {
  with_server(() => {
    reply = write_bytes("a", "hello\nseek p target=0 start=1 low=0 high=1\n", 1s)
    expect reply.bytes() == "bye bad_line\n"
    expect reply.is_closed()
  })
}

test "a bad or overlong line ends each search with a diagnosis" with scenarios {
  line = each("value p\n", "seek r {terms} decimals=2.5\n", "x".repeat(2049) + "\n")
  with_server(() => {
    _ = open_nested_searches()
    expect_closed_by("bad_line", line)
  })
}

// The caller may have been about to send 0.5.
test "a result that's cut off by a disconnect isn't taken" with scenarios {
  with_server(() => {
    socket = connect()
    expect Net.write(socket, "seek p {terms}\n") is :sent
    ticket = first_ticket(read_replies(socket).0)
    expect Net.write(socket, "value p {ticket} 0") is :sent
    Net.shutdown(socket)
    expect read_replies(socket)
      == ("failed p disconnected evaluations=0\nbye disconnected\n", false)
  })
}

test "a result that's too large for a float is an error, and ends no search" with scenarios {
  with_server(() => {
    (p, q) = (open_search("a", "p"), open_search("a", "q"))

    // This is the largest float, printed to a spreadsheet's 15 digits.
    _ = ticket_for("a", "value p {p} 1.79769313486232E+308", "1.1")
    expect send("a", "value q {q} 0\n") == "found q input=1 value=0 evaluations=1\n"
  })
}

// Returns the tickets of a search that has one evaluation, and of another.
fn open_two_searches() -> (Int, Int) {
  (
    ticket_for("a", "seek a target=0 start=1 low=0 high=9 evaluations=1", "1"),
    ticket_for("a", "seek b target=0 start=2 low=0 high=9", "2"),
  )
}

test "a cell's error counts as one error, in its own search" with scenarios {
  (verb, rest) = each(
    ("value", " #DIV/0!"),
    ("value", ""),
    ("value", " #ЗНАЧ!"),
    ("value", " 0 000,50"),
    ("error", " #DIV/0! in B7"),
    ("error", " 0"),
  )
  with_server(() => {
    (a, b) = open_two_searches()
    expect send("a", "{verb} a {a}{rest}\n") == "failed a all_errors evaluations=1\n"
    expect send("a", "value b {b} 0\n") == "found b input=2 value=0 evaluations=1\n"
  })
}

test "a cell's error is ignored with the wrong ticket, and is a bad line with none" with scenarios {
  with_server(() => {
    (_, b) = open_two_searches()
    expect send("a", "value a {b} #N/A\n") == "ignored a\n"
    lines = send("a", "value a #N/A\n").lines()
    expect lines.size == 3 and lines[2] == "bye bad_line"
    expect lines[..2].sorted()
      == ["failed a bad_line evaluations=0", "failed b bad_line evaluations=0"]
  })
}

test "a cell's error at the rounded input leaves the answer in full, and a cancel leaves none"
    with scenarios {
  is_canceled = each(false, true)
  with_server(() => {
    first = ticket_for("a", "seek a target=0 start=1.005 low=0 high=9 decimals=2", "1.005")
    second = ticket_for("a", "value a {first} 0", "1.01")
    if is_canceled {
      expect send("a", "cancel a\n") == "failed a canceled evaluations=1\n"
    } else {
      expect send("a", "value a {second} #N/A\n")
        == "found a input=1.005 value=0 evaluations=2 rounded=no\n"
    }
  })
}

// ---- Tickets

test "a wrong ticket is ignored if it fits in 64 bits, and is a bad line if it doesn't"
    with scenarios {
  with_server(() => {
    _ = open_search("a", "a")
    for ticket in ["-1", "0", "9223372036854775807"] {
      expect send("a", "value a {ticket} 0\n") == "ignored a\n"
    }

    expect send("a", "value a 9223372036854775808 0\n")
      == "failed a bad_line evaluations=0\nbye bad_line\n"
  })
}

type Break = stay_open | hang_up | restart

test "a result that's owed to one connection is ignored on another" with scenarios {
  between = each(Break.all)
  with_server(() => {
    late = ticket_for("first", "seek a target=0 start=1 low=0 high=9", "1")
    match between {
      :stay_open => {}
      :hang_up => close("first")
      :restart => scenarios.start([])
    }

    ticket = ticket_for("second", "seek a target=0 start=7 low=0 high=9", "7")
    expect send("second", "value a {late} 0\n") == "ignored a\n"
    expect send("second", "value a {ticket} 0\n") == "found a input=7 value=0 evaluations=1\n"
  })
}

type Line = first | second | third

// To `ask` is to get a new try, by starting a search or by giving the open one an error.
type Event = ask(Line) | cancel(Line) | hang_up(Line) | restart
type Events = List<Event> where it.size <= 12

// Every search has the same name, and every result that's resent would be an answer if it were
// taken.
test "a search takes no result but the one that it's waiting for, from any connection or run" (
  events: Events,
) with scenarios {
  with_server(() => {
    var given = List<Int>(), awaited = Map<Text, Int>(), connected = Set<Text>()
    for event in [Event.ask(:first)] + events + [Event.ask(:second)] {
      match event {
        :ask(line) => {
          request = if awaited.get(line.name) is some(owed) {
            "error a {owed}"
          } else {
            "seek a {terms}"
          }

          ticket = first_ticket(send(line.name, "{request}\n"))
          expect 1 <= ticket <= 999_999_999_999_999
          for other in given {
            expect send(line.name, "value a {other} 0\n") == "ignored a\n"
          }

          given.push(ticket)
          awaited[line.name] = ticket
          connected.add(line.name)
        }
        :cancel(line) => if awaited.swap_remove(line.name) is not none {
          expect send(line.name, "cancel a\n").starts_with("failed a canceled ")
        }
        :hang_up(line) => {
          if connected.swap_remove(line.name) { close(line.name) }
          awaited.swap_remove(line.name)
        }
        :restart => {
          scenarios.kill()
          scenarios.start([])
          for line in connected { close(line) }
          connected.clear()
          awaited.clear()
        }
      }
    }

    // Each result is also tried on the searches that were already waiting when it was asked for.
    for line, ticket in awaited {
      for other in given.filter(each => each != ticket) {
        expect send(line, "value a {other} 0\n") == "ignored a\n"
      }

      expect send(line, "value a {ticket} 0\n").starts_with("found a ")
    }
  })
}

// ---- Several searches at once

test "callers that use the same name at the same time have their own searches" with scenarios {
  with_server(() => {
    endings = simulate(only: [], () => tasks.map_index(3, i => {
      ticket = ticket_for("caller-{i}", "seek p target={i} start={i} low=0 high=9", "{i}")
      send("caller-{i}", "value p {ticket} {i}\n")
    }))

    expect endings == List.filled_by(3, i => "found p input={i} value={i} evaluations=1\n")
  })
}

// Runs a search to its answer, and returns the input that it found.
fn solve(connection: Str, name: Str, target: F64, formula: fn(F64) -> F64) -> F64 {
  call = "target={target} start=1 low=0 high=1000"
  input_found(play_through(line => send(connection, "{line}\n"), name, call, formula).1)
}

// The outer formula is a square root, which is itself found by a search.
test "an evaluation runs a search of its own, on the same connection or another" with scenarios {
  (connection, name) = each(("a", "outer/inner"), ("a", "inner"), ("b", "inner"))
  with_server(() => {
    answer = solve("a", "outer", 3.0, x => solve(connection, name, x, root => root * root))
    expect answer.is_near(9.0, 1e-4)
  })
}

// ---- Silence

test "ten silent minutes end each search with a diagnosis, and a ping puts that off"
    with scenarios {
  with_server(() => {
    _ = open_nested_searches()
    wait(9m)
    expect send("a", "ping\n") == "pong\n"
    wait(9m)
    expect send("a", "") == ""
    wait(1m)
    expect_closed_by("timed_out", "")
  })
}

test "ten silent minutes in mid-line end each search with a diagnosis" with scenarios {
  with_server(() => {
    ticket = open_nested_searches()
    expect send("a", "value p/q {ticket} 0") == ""
    wait(9m)
    expect send("a", "") == ""
    wait(1m)
    expect_closed_by("timed_out", "")
  })
}

test "silence counts from a caller's last bytes, even in mid-line or with replies backed up"
    with scenarios {
  (calls, unfinished) = (each(1, 200), each("", "pi"))
  with_server(() => {
    socket = connect()
    expect Net.write(socket, longest_calls(calls) + unfinished) is :sent
    wait(9m)
    expect Net.write(socket, "ping\n"[unfinished.size..] + unfinished) is :sent
    wait(30s)
    expect read_replies(socket).0.ends_with("pong\n")
    wait(9m)
    expect read_replies(socket) == ("", true)
    wait(2m)
    expect read_replies(socket).0.ends_with("bye timed_out\n")
  })
}

// ---- Callers that send ahead, or stop reading

test "a caller that sends a thousand long calls before it reads isn't blocked" with scenarios {
  with_server(() => {
    calls = List.filled_by(1000, i => "seek {i.zero_pad(1024)} {terms}\n")
    expect send("a", calls.join("")).count("try ") == 1000
  })
}

test "a caller may send 2 MB ahead, and leave the replies unread for under ten minutes"
    with scenarios {
  with_server(() => {
    socket = connect()
    expect tasks.limit_waits(1s, () => Net.write(socket, longest_calls(1000))) is :sent
    wait(595s)
    (replies, is_open) = read_replies(socket)
    first = first_ticket(replies)
    expect is_open
    expect replies == List.filled_by(1000, i => "try {i.zero_pad(1024)} {first + i} 1\n").join("")
  })
}

test "a caller that's much more than 2 MB ahead has to wait" with scenarios {
  with_server(() => {
    expect tasks.limit_waits(30s, () => Net.write(connect(), longest_calls(1500))) is :timed_out
  })
}

test "a caller may spend two minutes on an evaluation while other tries are backed up"
    with scenarios {
  with_server(() => {
    socket = connect()
    expect Net.write(socket, longest_calls(1)) is :sent
    ticket = first_ticket(read_replies(socket).0)
    expect Net.write(socket, longest_calls(1000)[longest_calls(1).size..]) is :sent
    wait(2m)
    expect Net.write(socket, "value {0.zero_pad(1024)} {ticket} 0\n") is :sent
    expect read_replies(socket).0.ends_with(" input=1 value=0 evaluations=1\n")
  })
}

test "a pause of under ten minutes costs no reply, however many are unread" with scenarios {
  (calls, pause, hangs_up) = (each(1, 200), each(61s, 599s), each(false, true))
  with_server(() => {
    socket = connect()
    expect Net.write(socket, longest_calls(calls)) is :sent
    if hangs_up { Net.shutdown(socket) }
    wait(pause)
    if not hangs_up { Net.shutdown(socket) }
    replies = read_replies(socket).0
    expect replies.count("try ") == calls
    expect replies.count(" disconnected evaluations=0\n") == calls
  })
}

test "a caller that reads nothing for ten minutes is disconnected, and holds up no other"
    with scenarios {
  with_server(() => {
    socket = connect()
    expect Net.write(socket, longest_calls(1000)) is :sent
    wait(570s)
    ticket = open_search("other", "p")
    wait(35s)
    (replies, is_open) = read_replies(socket)
    expect not is_open and not replies.contains("bye")
    expect send("other", "value p {ticket} 0\n") == "found p input=1 value=0 evaluations=1\n"
  })
}

// ---- Shutdowns

test "a shutdown ends each search with a diagnosis, without waiting for the caller" with scenarios {
  with_server(() => {
    _ = open_nested_searches()
    since = checkpoint()
    send_sigterm()
    expect since.exit_codes() == [0]
    expect checkpoint().at - since.at < 3000
    expect_closed_by("shutdown", "")
  })
}

test "a shutdown doesn't wait for the rest of a line" with scenarios {
  with_server(() => {
    ticket = open_nested_searches()
    expect send("a", "value p/q {ticket} 0") == ""
    since = checkpoint()
    send_sigterm()
    expect checkpoint().at - since.at < 1000
    expect_closed_by("shutdown", "")
  })
}

// With 200 calls, the replies back up, and requests are still waiting when the shutdown begins.
test "a shutdown ends every search at once, however far ahead its caller is" with scenarios {
  (calls, unfinished) = (each(1, 200), each("", "p", "seek last {terms}"))
  with_server(() => {
    socket = connect()
    expect Net.write(socket, longest_calls(calls) + unfinished) is :sent
    wait(1s)
    (_, (replies, is_open)) = tasks.all(send_sigterm, () => {
      wait(100ms)
      read_replies(socket)
    })

    started = replies.count("try ")
    expect not is_open and replies.ends_with("bye shutdown\n")
    expect replies.count(" shutdown evaluations=0\n") == started
    expect 1 <= started < 200
  })
}

test "a caller that has stopped reading delays a shutdown by at most four seconds" with scenarios {
  with_server(() => {
    socket = connect()
    expect Net.write(socket, longest_calls(1000)) is :sent
    since = checkpoint()
    send_sigterm()
    expect since.exit_codes() == [0]
    expect checkpoint().at - since.at <= 4000
    expect not read_replies(socket).1
  })
}

test "a caller that doesn't read its endings delays a shutdown by at most four seconds"
    with scenarios {
  with_server(() => {
    socket = connect()
    expect Net.write(socket, longest_calls(1000)) is :sent
    expect read_replies(socket).0.count("try ") == 1000
    since = checkpoint()
    send_sigterm()
    expect since.exit_codes() == [0]
    expect checkpoint().at - since.at <= 4000
  })
}

type LastAct = nothing | half_line | bad_line | long_line | hang_up | time_out

test "a shutdown takes at most four seconds, whatever a caller was doing" with scenarios {
  (calls, reads_tries, act) = (each(1, 200), each(true, false), each(LastAct.all))
  with_server(() => {
    socket = connect()
    expect Net.write(socket, longest_calls(calls)) is :sent
    if reads_tries { expect read_replies(socket).0.count("try ") == calls }
    match act {
      :nothing => {}
      :half_line => expect Net.write(socket, "pi") is :sent
      :bad_line => expect Net.write(socket, "hello\n") is :sent
      :long_line => expect Net.write(socket, "x".repeat(3000)) is :sent
      :hang_up => Net.shutdown(socket)
      :time_out => wait(10m)
    }

    wait(1s)
    since = checkpoint()
    send_sigterm()
    expect since.exit_codes() == [0]
    expect checkpoint().at - since.at <= 4000
  })
}

// ---- A full server

// The real main has as many slots as the machine allows, so test/full.py fills that one.
fn main_with_two_slots() -> u8 {
  _ = listener.serve(
    "127.0.0.1",
    8090,
    listener.Options { ..talk.options, max_connections: 2 },
    _ => {},
    connection => talk.handle_connection(edit connection),
    talk.send_goodbye,
  )
  0
}

test "a full server turns a new caller away at once, and open searches go on" with scenarios {
  pause = each(0s, 9m)
  scenarios.run(main_with_two_slots, () => {
    _ = open_search("a", "p")
    ticket = open_search("b", "p")
    wait(pause)
    reply = write_bytes("c", "seek inner {terms}\n", 10ms)
    expect reply.bytes() == "bye server_full\n" and reply.is_closed()

    _ = open_search("a", "p/q")
    expect send("b", "value p {ticket} 0\n") == "found p input=1 value=0 evaluations=1\n"
    close("b")
    wait(1s)
    _ = open_search("d", "inner")
  })
}

test "a caller that hasn't finished a first line gives way on a full server" with scenarios {
  begun = each("", "se")
  scenarios.run(main_with_two_slots, () => {
    ticket = open_search("a", "p")
    socket = connect()
    expect Net.write(socket, begun) is :sent
    wait(10s)
    expect send("b", "ping\n") == "pong\n"
    expect not read_replies(socket).1
    expect send("a", "value p {ticket} 0\n") == "found p input=1 value=0 evaluations=1\n"
  })
}
