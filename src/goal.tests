const terms = Terms {
  target: 10.0,
  start: 1.0,
  low: 0.0,
  high: 2.0,
  tolerance: 0.5,
  evaluations: 9,
}

test "terms at the edges of what's allowed have no flaw" {
  expect Terms { ..terms, low: 1.0, high: 1.0, tolerance: 0.0, evaluations: each(1, 1000) }.flaw()
    is none
}

test "each flaw is named" {
  odd = each(F64.nan(), F64.infinity(), -F64.infinity())
  expect Terms { ..terms, target: odd }.flaw() == :not_finite
  expect Terms { ..terms, start: odd }.flaw() == :not_finite
  expect Terms { ..terms, low: odd }.flaw() == :not_finite
  expect Terms { ..terms, high: odd }.flaw() == :not_finite
  expect Terms { ..terms, tolerance: odd }.flaw() == :not_finite
  expect Terms { ..terms, low: 3.0 }.flaw() == :limits_reversed
  expect Terms { ..terms, start: each(-0.1, 2.1) }.flaw() == :start_outside_limits
  expect Terms { ..terms, tolerance: -0.1 }.flaw() == :negative_tolerance
  expect Terms { ..terms, evaluations: each(-1, 0, 1001) }.flaw() == :bad_evaluation_count
}

test "the tolerance includes its ends, and nothing beyond them" {
  expect Goal(terms).is_met_by(each(9.5, 10.0, 10.5))
  expect not Goal(terms)
    .is_met_by(each(9.499999999999998, 10.500000000000002, F64.nan(), F64.infinity()))
}

test "each flaw of a step is named, after the other terms' flaws" {
  odd = each(F64.nan(), F64.infinity(), -F64.infinity())
  expect Terms { ..terms, step: odd, low: 3.0 }.flaw() == :not_finite
  expect Terms { ..terms, step: 0.0, evaluations: 0 }.flaw() == :bad_evaluation_count
  expect Terms { ..terms, step: each(0.0, -0.0, -1.0, -1e-10), high: 1e20 }.flaw() == :bad_step
  expect Terms { ..terms, step: 1e-10 }.flaw() == :step_too_fine
  expect Terms { ..terms, step: 0.01, low: -2e13 }.flaw() == :step_too_fine
  expect Terms { ..terms, step: 1e20, low: 1.0, high: 2e15 }.flaw() == :step_too_fine
  expect Terms { ..terms, step: each(3.0, 1e20), low: 0.5 }.flaw() == :no_steps
  expect Terms { ..terms, prefer: :lowest, evaluations: 0 }.flaw() == :bad_evaluation_count
  expect Terms { ..terms, prefer: each(Preference.all) }.flaw() == :step_needed
}

test "decimals are from 0 to 9, with no step, and are checked last" {
  expect Terms { ..terms, decimals: each(0, 9) }.flaw() is none
  expect Terms { ..terms, decimals: each(-1, 10) }.flaw() == :bad_decimals
  expect Terms { ..terms, decimals: 2, step: 0.01 }.flaw() == :bad_decimals

  bad = Terms { ..terms, decimals: 10 }
  expect Terms { ..bad, evaluations: 0 }.flaw() == :bad_evaluation_count
  expect Terms { ..bad, step: 0.0 }.flaw() == :bad_step
  expect Terms { ..bad, step: 1e-10 }.flaw() == :step_too_fine
  expect Terms { ..bad, step: 3.0, low: 0.5 }.flaw() == :no_steps
  expect Terms { ..bad, prefer: :lowest }.flaw() == :step_needed
}

// Returns the lowest allowed input, the first to be tried, and the highest.
fn snapped(step: F64, low: F64, start: F64, high: F64) -> (F64, F64, F64) {
  call = Terms { ..terms, step, low, start, high }
  expect call.flaw() is none
  goal = Goal(call)
  (goal.low, goal.start, goal.high)
}

test "the start and the limits move to allowed inputs" {
  expect snapped(0.01, 0.0, 10.004, 100.0) == (0.0, 10.0, 100.0)
  expect snapped(0.01, -1e13, 10.006, 1e13) == (-1e13, 10.01, 1e13)
  expect snapped(0.1, 0.05, 0.3, 0.3) == (0.1, 0.3, 0.3)
  expect snapped(1.0, 0.1, 0.1, 2.9) == (1.0, 1.0, 2.0)
  expect snapped(1.0, 0.1, 2.9, 2.9) == (1.0, 2.0, 2.0)
  expect snapped(1e300, -1e15, 1e15, 1e15) == (0.0, 0.0, 0.0)

  // A tie goes to the lower input, but only a tie in floats is one.
  expect snapped(1.0, -3.0, 1.5, 3.0) == (-3.0, 1.0, 3.0)
  expect snapped(1.0, -3.0, -1.5, 3.0) == (-3.0, -2.0, 3.0)
  expect snapped(0.1, 0.0, 0.55, 1.0) == (0.0, 0.6, 1.0)
}
