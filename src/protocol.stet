// The lines that a caller and the server exchange. README.md describes them.
import ./answer { Answer }
import ./diagnosis { Diagnosis, Reason }
import ./goal { Flaw, Preference, Terms }
import ./samples { Gap, Sample }

const max_name_size = 1024
pub const max_line_size = 2048
const default_tolerance = 0.000001
const default_evaluations = 200

pub type Request =
  | seek(name: Text, terms: Terms)
  | result(name: Text, ticket: Int, value: F64?)
  | cancel(name: Text)
  | ping

pub type Reply =
  | evaluate(name: Text, ticket: Int, input: F64)
  | found(name: Text, answer: Answer)
  | failed(name: Text, diagnosis: Diagnosis)
  | stopped(name: Text, cause: Cause, evaluations: Int)
  | invalid(name: Text, flaw: Flaw)
  | refused(name: Text, refusal: Refusal)
  | ignored(name: Text)
  | pong

// Why a call with good terms didn't start a search.
pub type Refusal = name_in_use | busy | no_parent | parent_busy | too_deep

// Why a search ended while it was waiting for a result.
pub type Cause = canceled | abandoned | timed_out | shutdown | bad_line | disconnected | server_full

// Returns none if the line isn't a request.
pub fn parse_request(line: [u8]) -> Request? {
  claim never panics

  words = (try line.utf8()).words().list()
  match words {
    ["seek", name, ..] => :seek(try parse_name(name), try parse_terms(words[2..]))
    ["value" | "error", name, ticket, ..] => {
      // A cell may show anything, so all but one number is that evaluation's error.
      value = if words is ["value", _, _, word] { parse_number(word) } else { none }
      :result(try parse_name(name), try ticket.to_int(), value)
    }
    ["cancel", name] => :cancel(try parse_name(name))
    ["ping"] => :ping
    else => none
  }
}

fn parse_name(word: Str) -> Text? {
  if word.size > max_name_size or not word.bytes.all(byte => byte is '!'..='~') { return none }
  if word.split('/').any(part => part.is_empty()) { none } else { word }
}

// A number that's too large for a float is an infinity, so that an overflow in one call's terms
// doesn't close the connection on every search.
fn parse_number(word: Str) -> F64? {
  word.parse_float() catch error {
    match error {
      :too_large => if word.starts_with("-") { -F64.infinity() } else { F64.infinity() }
      :malformed => try word.to_inf_or_nan()
    }
  }
}

// A count that's too large for an Int is refused like any other that's out of range.
fn parse_count(word: Str) -> Int? {
  word.parse_int() catch error {
    match error {
      :too_large => Int.max_value()
      :malformed => return none
    }
  }
}

// An unknown or repeated key is an error, so that a misspelled limit is never replaced by a
// default.
fn parse_terms(words: [Str]) -> Terms? {
  var target: F64? = none, start: F64? = none, low: F64? = none, high: F64? = none
  var tolerance = default_tolerance, evaluations = default_evaluations, keys = List<Str>()
  var step: F64? = none, prefer: Preference? = none, decimals: Int? = none
  for word in words {
    (key, rest) = word.cut('=')
    text = try rest
    if keys.has(key) { return none }
    keys.push(key)
    match key {
      "target" => target = try parse_number(text)
      "start" => start = try parse_number(text)
      "low" => low = try parse_number(text)
      "high" => high = try parse_number(text)
      "tolerance" => tolerance = try parse_number(text)
      "evaluations" => evaluations = try parse_count(text)
      "step" => step = try parse_number(text)
      "prefer" => prefer = try Preference.from_name(text)
      "decimals" => decimals = try parse_count(text)
      else => return none
    }
  }

  Terms {
    target: try target,
    start: try start,
    low: try low,
    high: try high,
    tolerance,
    evaluations,
    step,
    prefer,
    decimals,
  }
}

pub fn goodbye(cause: Cause) -> Text { "bye {cause.name}\n" }

pub fn lines(replies: [Reply]) -> Text { replies.map(reply => reply.line()).join("") }

fn Reply.line(self) -> Text {
  match self {
    :evaluate(name, ticket, input) => "try {name} {ticket} {input}\n"
    :found(name, Answer { input, value, evaluations, settled, rounded }) =>
      "found {name} input={input} value={value} evaluations={evaluations}"
        + "{flag_word("settled", settled)}{flag_word("rounded", rounded)}\n"
    :failed(name, Diagnosis { reason, closest, evaluations }) =>
      "failed {name} {reason_words(reason)}{closest_words(closest)} evaluations={evaluations}\n"
    :stopped(name, cause, evaluations) => "failed {name} {cause.name} evaluations={evaluations}\n"
    :invalid(name, flaw) => "refused {name} {flaw.name}\n"
    :refused(name, refusal) => "refused {name} {refusal.name}\n"
    :ignored(name) => "ignored {name}\n"
    :pong => "pong\n"
  }
}

fn flag_word(key: Str, flag: Bool?) -> Text {
  match flag {
    none => ""
    some(true) => " {key}=yes"
    some(false) => " {key}=no"
  }
}

fn reason_words(reason: Reason) -> Text {
  match reason {
    :between_steps(from, to) =>
      "between_steps{sample_words(from, "from", "from_value")}{sample_words(to, "to", "to_value")}"
    :jump(Gap { low, high }) => "jump from={low} to={high}"
    :errors_at_crossing(Gap { low, high }) => "errors_at_crossing from={low} to={high}"
    :still_closing(Gap { low, high }) => "still_closing from={low} to={high}"
    :still_widening => "still_widening"
    :no_crossing => "no_crossing"
    :all_errors => "all_errors"
  }
}

fn closest_words(closest: Sample?) -> Text { sample_words(closest, "closest", "value") }

fn sample_words(sample: Sample?, input_key: Str, value_key: Str) -> Text {
  some(Sample { input, value: some(value), .. }) = sample else return ""
  " {input_key}={input} {value_key}={value}"
}
