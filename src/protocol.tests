const required = "target=1 start=2 low=-3 high=4e2"

test "a call's terms come in any order, and two have defaults" {
  terms = Terms {
    target: 1.0,
    start: 2.0,
    low: -3.0,
    high: 400.0,
    tolerance: 1e-6,
    evaluations: 200,
  }

  expect parse_request("seek Sheet1!B2 {required}") == :seek("Sheet1!B2", terms)
  expect parse_request("seek a evaluations=7 tolerance=0.5 {required}")
    == :seek("a", Terms { ..terms, tolerance: 0.5, evaluations: 7 })
}

test "a term that's missing, unknown, repeated or not a number is an error" {
  expect parse_request(
    "seek a {required}".replace(each("target=1", "start=2", "low=-3", "high=4e2"), "")
  ) is none
  extra =
    each("tolerence=1", "low=0", "tolerance", "tolerance=", "tolerance=1,5", "evaluations=1.5")
  expect parse_request("seek a {required} {extra}") is none
}

test "a name is short, printable ASCII, and has no empty part" {
  expect parse_request("seek {"n".repeat(1024)} {required}") is not none
  expect parse_request(
    "seek {each("n".repeat(1025), "é", "/a", "a/", "a//b", "a\u{1b}")} {required}"
  ) is none
}

test "a result is a number or an error" {
  expect parse_request("value a 7 -1.5e3") == :result("a", 7, -1500.0)
  expect parse_request("value a 7 Infinity") == :result("a", 7, F64.infinity())
  expect parse_request("error a 7") == :result("a", 7, none)
  expect parse_request(each("value a 7", "value a 7 1,5", "value a x 1", "error a", "cancel", ""))
    is none
}

test "the caller reads exactly the input that the search chose" (bits: u64) {
  input = F64.from_bits(bits)
  if not input.is_finite() { return }
  expect Reply.evaluate("a", 1, input).line().words().last()?.to_float() == input
}
