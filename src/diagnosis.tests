import ./goal { Terms }

const call =
  Goal(Terms { target: 5.0, start: 0.0, low: 0.0, high: 9.0, tolerance: 0.0, evaluations: 9 })

// Diagnoses a search that was given these values at the inputs 0, 1, 2 and so on.
fn reason_after(values: [F64?]) -> Reason {
  samples =
    List.filled_by(values.size, i => Sample { number: i + 1, input: F64(i), value: values[i] })
  diagnose(call, samples).reason
}

test "of several crossings, the one with the nearest result is described" {
  expect reason_after([4.0, 8.0, 1.0, 9.0]) == :still_closing(Gap { low: 0.0, high: 1.0 })
  expect reason_after([1.0, 8.0, 4.0, 3.0, 9.0]) == :still_closing(Gap { low: 1.0, high: 2.0 })
  expect reason_after([1.0, 8.0, 2.0, none, 6.0])
    == :errors_at_crossing(Gap { low: 2.0, high: 4.0 })
}

test "a crossing is as near as its nearer end, however far the other is" {
  expect reason_after([3.0, 7.0, 1e9, 4.0]) == :still_closing(Gap { low: 2.0, high: 3.0 })
}

test "a near result that isn't at a crossing doesn't choose one" {
  expect reason_after([4.9, 1.0, 9.0, 7.0, 3.0]) == :still_closing(Gap { low: 3.0, high: 4.0 })
}

test "crossings whose distances round to the same float are told apart" {
  expect reason_after([1e-30, 1e9, 1e-20]) == :still_closing(Gap { low: 1.0, high: 2.0 })
}

// All three are 5 from the target in floats, but the last is nearer than the first.
test "an end that ties with the other end of its crossing still counts" {
  expect reason_after([1e-30, 10.0, 1e-20]) == :still_closing(Gap { low: 1.0, high: 2.0 })
}

test "in a tie, the lowest crossing is described" {
  expect reason_after([4.0, 6.0, 4.0, 6.0]) == :still_closing(Gap { low: 0.0, high: 1.0 })
}

// Diagnoses a search in whole units, and returns the inputs that `between_steps` names.
fn steps_after(values: [(F64, F64)]) -> (F64, F64)? {
  terms = Terms {
    target: 5.0,
    start: 0.0,
    low: 0.0,
    high: 9.0,
    tolerance: 0.0,
    evaluations: 9,
    step: 1.0,
  }

  samples = List.filled_by(values.size, i => Sample {
    number: i + 1,
    input: values[i].0,
    value: values[i].1,
  })

  :between_steps(from, to) = diagnose(Goal(terms), samples).reason else return none
  (from.input, to.input)
}

test "a crossing between steps is described even if another came nearer" {
  expect steps_after([(0.0, 4.9), (3.0, 5.1), (6.0, 90.0), (7.0, -90.0)]) == (6.0, 7.0)
  expect steps_after([(0.0, 4.9), (2.0, 5.1)]) is none
}

test "of two crossings between steps, the nearer is described, or the lower in a tie" {
  expect steps_after([(1.0, 1.0), (2.0, 9.0), (3.0, 4.0)]) == (2.0, 3.0)
  expect steps_after([(1.0, 4.0), (2.0, 9.0), (3.0, each(1.0, 4.0))]) == (1.0, 2.0)
  expect steps_after([(1.0, 1.0), (2.0, 5.5), (3.0, 4.0)]) == (1.0, 2.0)
}
