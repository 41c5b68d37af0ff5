const required = "target=1 start=2 low=-3 high=4e2"

test "a call's terms come in any order, and two have defaults" {
  terms = Terms {
    target: 1.0,
    start: 2.0,
    low: -3.0,
    high: 400.0,
    tolerance: 1e-6,
    evaluations: 200,
  }

  expect parse_request("seek Sheet1!B2 {required}") == :seek("Sheet1!B2", terms)
  expect parse_request("seek a evaluations=7 tolerance=0.5 {required}")
    == :seek("a", Terms { ..terms, tolerance: 0.5, evaluations: 7 })
}

test "a term that's missing, unknown, repeated or not a number is an error" {
  expect parse_request(
    "seek a {required}".replace(each("target=1", "start=2", "low=-3", "high=4e2"), "")
  ) is none
  extra = each(
    "prefer=",
    "prefer=Lowest",
    "prefer=nearest",
    "prefer=lowest prefer=lowest",
    "step=",
    "step=1 step=1",
    "tolerence=1",
    "low=0",
    "tolerance",
    "tolerance=",
    "tolerance=1,5",
    "evaluations=1.5",
    "decimals=",
    "decimals=2.5",
    "decimals=2.0",
    "decimals=1e0",
    "decimals=2 decimals=2",
  )
  expect parse_request("seek a {required} {extra}") is none
}

test "a name is short, printable ASCII, and has no empty part" {
  expect parse_request("seek {"n".repeat(1024)} {required}") is not none
  expect parse_request(
    "seek {each("n".repeat(1025), "é", "/a", "a/", "a//b", "a\u{1b}")} {required}"
  ) is none
}

test "a result is a number or an error" {
  expect parse_request("value a 7 -1.5e3") == :result("a", 7, -1500.0)
  expect parse_request("value a 7 Infinity") == :result("a", 7, F64.infinity())
  expect parse_request("error a 7") == :result("a", 7, none)
  expect parse_request(each("value a 7", "value a 7 1,5")) == :result("a", 7, none)
  expect parse_request(each("value a x 1", "error a", "cancel", "")) is none
}

// What a cell may show. Only `number` is one.
type Word = number(i32) | known(CellText) | other(Text)

table CellText | text: Str {
  division     | "#DIV/0!"
  russian      | "#ЗНАЧ!"
  thousands    | "1,200.50"
  comma        | "1,5"
  no_break     | "1\u{a0}200"
  money        | "$5"
  percent      | "5%"
  bracketed    | "(5)"
  date         | "2027-01-09"
  dash         | "-"
  truth        | "TRUE"
  request      | "ping"
}

test "whatever follows a ticket makes a result, which has a value only if it's one number" (
  is_error: Bool,
  ticket: u32,
  words: List<Word>,
) {
  var line = "{if is_error { "error" } else { "value" }} a/b {ticket}"
  for word in words {
    line.add(match word {
      :number(number) => " {number}"
      :known(cell) => " {cell.text}"
      :other(text) => " #{text}"
    })
  }

  value: F64? = if not is_error and words is [:number(number)] { F64(number) } else { none }
  expect parse_request(line) == :result("a/b", ticket, value)
}

test "a result needs a valid name and a ticket, and has to be UTF-8" {
  verb = each("value", "error")
  expect parse_request(
    "{verb} {each("a", "a #N/A", "a x 1", "a 1.5 1", "a 7#N/A", "a//b 7 1", "é 7 #N/A")}"
  ) is none
  expect parse_request(concat(["{verb} a 7 #", [0xff]])) is none
}

test "the caller reads exactly the input that the search chose" (bits: u64) {
  input = F64.from_bits(bits)
  if not input.is_finite() { return }
  expect Reply.evaluate("a", 1, input).line().words().last()?.to_float() == input
}

fn failed_line(reason: Reason) -> Text {
  closest: Sample? = if reason is :all_errors {
    none
  } else {
    Sample { number: 3, input: 0.25, value: -4.0 }
  }

  Reply.failed("a/b", Diagnosis { reason, closest, evaluations: 9 }).line()
}

test "each diagnosis is written as README.md says" {
  gap = Gap { low: -1.5, high: 1e21 }
  rest = "closest=0.25 value=-4 evaluations=9\n"
  expect failed_line(:jump(gap)) == "failed a/b jump from=-1.5 to=1e+21 {rest}"
  expect failed_line(:errors_at_crossing(gap))
    == "failed a/b errors_at_crossing from=-1.5 to=1e+21 {rest}"
  expect failed_line(:still_closing(gap)) == "failed a/b still_closing from=-1.5 to=1e+21 {rest}"
  from = Sample { number: 2, input: -0.25, value: 7.0 }
  to = Sample { number: 1, input: 0.0, value: -1e21 }
  expect failed_line(:between_steps(from, to))
    == "failed a/b between_steps from=-0.25 from_value=7 to=0 to_value=-1e+21 {rest}"
  expect failed_line(:still_widening) == "failed a/b still_widening {rest}"
  expect failed_line(:no_crossing) == "failed a/b no_crossing {rest}"
  expect failed_line(:all_errors) == "failed a/b all_errors evaluations=9\n"
}

// These words are the cases' own names, so renaming a case would change the protocol.
test "each cause and refusal is written as README.md says" {
  expect Cause.all.map(cause => Reply.stopped("a", cause, 9).line())
    == "canceled abandoned timed_out shutdown bad_line disconnected server_full".words()
      .map(word => "failed a {word} evaluations=9\n")
  expect Flaw.all.map(flaw => Reply.invalid("a", flaw).line())
    == (
      "not_finite limits_reversed start_outside_limits negative_tolerance bad_evaluation_count"
        + " bad_step step_too_fine no_steps step_needed bad_decimals"
    ).words().map(word => "refused a {word}\n")
  expect Refusal.all.map(refusal => Reply.refused("a", refusal).line())
    == "name_in_use busy no_parent parent_busy too_deep".words().map(word => "refused a {word}\n")
}

test "the caller reads exactly the numbers in an ending" (bits: [u64; 4]) {
  numbers = bits.map(each => F64.from_bits(each))
  if not numbers.all(number => number.is_finite()) { return }
  [low, high, input, value] = numbers else panic("there are four")
  gap = Gap { low, high }
  reason: Reason = each(:jump(gap), :errors_at_crossing(gap), :still_closing(gap))
  closest = Sample { number: 1, input, value }
  expect numbers_in(:failed("a", Diagnosis { reason, closest, evaluations: 9 }))
    == [low, high, input, value, 9.0]
  expect numbers_in(:found("a", Answer { input, value, evaluations: 9 })) == [input, value, 9.0]
}

fn numbers_in(reply: Reply) -> List<F64> {
  reply.line().words().filter_map(word => word.cut('=').1?.to_float())
}

test "a call with a number that's too large has a flaw" {
  (term, flaw) = each(
    ("tolerance=1e999", Flaw.not_finite),
    ("step=-1e999", Flaw.not_finite),
    ("evaluations=18446744073709551615", Flaw.bad_evaluation_count),
    ("evaluations=-18446744073709551615", Flaw.bad_evaluation_count),
    ("decimals=18446744073709551615", Flaw.bad_decimals),
    ("decimals=-18446744073709551615", Flaw.bad_decimals),
  )
  expect parse_request("seek a {term} {required}") is some(:seek(_, terms)) and terms.flaw() == flaw
}

test "any decimal number makes a request" (digits: u64, exponent: i16, is_negative: Bool) {
  number = "{if is_negative { "-" } else { "" }}{digits}e{exponent}"
  expected = number.to_float() else if is_negative { -F64.infinity() } else { F64.infinity() }
  expect parse_request("value a 7 {number}") == :result("a", 7, expected)
  expect parse_request("seek a tolerance={number} {required}") is some(:seek(_, terms))
    and terms.tolerance == expected
}
