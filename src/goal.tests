const terms = Terms {
  target: 10.0,
  start: 1.0,
  low: 0.0,
  high: 2.0,
  tolerance: 0.5,
  evaluations: 9,
}

test "terms at the edges of what's allowed have no flaw" {
  expect Terms { ..terms, low: 1.0, high: 1.0, tolerance: 0.0, evaluations: each(1, 1000) }.flaw()
    is none
}

test "each flaw is named" {
  odd = each(F64.nan(), F64.infinity(), -F64.infinity())
  expect Terms { ..terms, target: odd }.flaw() == :not_finite
  expect Terms { ..terms, start: odd }.flaw() == :not_finite
  expect Terms { ..terms, low: odd }.flaw() == :not_finite
  expect Terms { ..terms, high: odd }.flaw() == :not_finite
  expect Terms { ..terms, tolerance: odd }.flaw() == :not_finite
  expect Terms { ..terms, low: 3.0 }.flaw() == :limits_reversed
  expect Terms { ..terms, start: each(-0.1, 2.1) }.flaw() == :start_outside_limits
  expect Terms { ..terms, tolerance: -0.1 }.flaw() == :negative_tolerance
  expect Terms { ..terms, evaluations: each(-1, 0, 1001) }.flaw() == :bad_evaluation_count
}

test "the tolerance includes its ends, and nothing beyond them" {
  expect terms.is_met_by(each(9.5, 10.0, 10.5))
  expect not terms.is_met_by(each(9.499999999999998, 10.500000000000002, F64.nan(), F64.infinity()))
}
