import ./goal { Terms }

const call =
  Goal(Terms { target: 5.0, start: 0.0, low: 0.0, high: 9.0, tolerance: 0.0, evaluations: 9 })

// Diagnoses a search that was given these values at the inputs 0, 1, 2 and so on.
fn reason_after(values: [F64?]) -> Reason {
  samples =
    List.filled_by(values.size, i => Sample { number: i + 1, input: F64(i), value: values[i] })
  diagnose(call, samples).reason
}

test "of several crossings, the one with the nearest result is described" {
  expect reason_after([4.0, 8.0, 1.0, 9.0]) == :still_closing(Gap { low: 0.0, high: 1.0 })
  expect reason_after([1.0, 8.0, 4.0, 3.0, 9.0]) == :still_closing(Gap { low: 1.0, high: 2.0 })
  expect reason_after([1.0, 8.0, 2.0, none, 6.0])
    == :errors_at_crossing(Gap { low: 2.0, high: 4.0 })
}

test "a crossing is as near as its nearer end, however far the other is" {
  expect reason_after([3.0, 7.0, 1e9, 4.0]) == :still_closing(Gap { low: 2.0, high: 3.0 })
}

test "a near result that isn't at a crossing doesn't choose one" {
  expect reason_after([4.9, 1.0, 9.0, 7.0, 3.0]) == :still_closing(Gap { low: 3.0, high: 4.0 })
}

test "crossings whose distances round to the same float are told apart" {
  expect reason_after([1e-30, 1e9, 1e-20]) == :still_closing(Gap { low: 1.0, high: 2.0 })
}

test "in a tie, the lowest crossing is described" {
  expect reason_after([4.0, 6.0, 4.0, 6.0]) == :still_closing(Gap { low: 0.0, high: 1.0 })
}
