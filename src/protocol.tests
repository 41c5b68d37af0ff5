const required = "target=1 start=2 low=-3 high=4e2"

test "a call's terms come in any order, and two have defaults" {
  terms = Terms {
    target: 1.0,
    start: 2.0,
    low: -3.0,
    high: 400.0,
    tolerance: 1e-6,
    evaluations: 200,
  }

  expect parse_request("seek Sheet1!B2 {required}") == :seek("Sheet1!B2", terms)
  expect parse_request("seek a evaluations=7 tolerance=0.5 {required}")
    == :seek("a", Terms { ..terms, tolerance: 0.5, evaluations: 7 })
}

test "a term that's missing, unknown, repeated or not a number is an error" {
  expect parse_request(
    "seek a {required}".replace(each("target=1", "start=2", "low=-3", "high=4e2"), "")
  ) is none
  extra =
    each("tolerence=1", "low=0", "tolerance", "tolerance=", "tolerance=1,5", "evaluations=1.5")
  expect parse_request("seek a {required} {extra}") is none
}

test "a name is short, printable ASCII" {
  expect parse_request("seek {"n".repeat(1024)} {required}") is not none
  expect parse_request("seek {each("n".repeat(1025), "é", "a\u{1b}")} {required}") is none
}
