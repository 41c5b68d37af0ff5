// A caller for the tests that speak the protocol's own lines.
import ./protocol
import ./session { Session }

// Returns the replies to one request.
pub fn reply_to(edit session: Session, line: Str) -> Text {
  protocol.lines(session.handle(protocol.parse_request(line) else panic("not a request")))
}

// Starts a search through `say`, and answers each `try` from the formula, as a plain, blocking
// caller would. Returns the inputs as they were sent, and the last line.
pub fn play_through(
  say: fn(Str) -> Text,
  name: Str,
  call: Str,
  formula: fn(F64) -> F64,
) -> (List<Text>, Text) {
  var line = say("seek {name} {call}"), tries = List<Text>()
  while line.words().list() is ["try", _, ticket, input] {
    tries.push(input)
    line = say("value {name} {ticket} {formula(input.to_float() else panic("not a number"))}")
  }

  (tries, line)
}

// Plays a search that's named `a`, in a session of its own.
pub fn play(call: Str, formula: fn(F64) -> F64) -> (List<Text>, Text) {
  var session = Session(0)
  play_through(line => reply_to(edit session, line), "a", call, formula)
}

pub fn ending(call: Str, formula: fn(F64) -> F64) -> Text { play(call, formula).1 }

// Returns the input in a `found` line.
pub fn input_found(line: Str) -> F64 {
  ["found", _, input, ..] = line.words().list() else panic("no answer: {line}")
  input.trim_prefix("input=").to_float() else panic("not a number")
}
