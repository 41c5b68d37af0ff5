import ./caller { reason }
import ./calls { error, usual }
import ./goal { Terms }
import ./lines { ending }

const call =
  Goal(Terms { target: 5.0, start: 0.0, low: 0.0, high: 9.0, tolerance: 0.0, evaluations: 9 })

// Diagnoses a search that was given these values at the inputs 0, 1, 2 and so on.
fn reason_after(values: [F64?]) -> Reason {
  samples =
    List.filled_by(values.size, i => Sample { number: i + 1, input: F64(i), value: values[i] })
  diagnose(call, samples).reason
}

test "of several crossings, the one with the nearest result is described" {
  expect reason_after([4.0, 8.0, 1.0, 9.0]) == :still_closing(Gap { low: 0.0, high: 1.0 })
  expect reason_after([1.0, 8.0, 4.0, 3.0, 9.0]) == :still_closing(Gap { low: 1.0, high: 2.0 })
  expect reason_after([1.0, 8.0, 2.0, none, 6.0])
    == :errors_at_crossing(Gap { low: 2.0, high: 4.0 })
}

test "a crossing is as near as its nearer end, however far the other is" {
  expect reason_after([3.0, 7.0, 1e9, 4.0]) == :still_closing(Gap { low: 2.0, high: 3.0 })
}

test "a near result that isn't at a crossing doesn't choose one" {
  expect reason_after([4.9, 1.0, 9.0, 7.0, 3.0]) == :still_closing(Gap { low: 3.0, high: 4.0 })
}

test "crossings whose distances round to the same float are told apart" {
  expect reason_after([1e-30, 1e9, 1e-20]) == :still_closing(Gap { low: 1.0, high: 2.0 })
}

// All three are 5 from the target in floats, but the last is nearer than the first.
test "an end that ties with the other end of its crossing still counts" {
  expect reason_after([1e-30, 10.0, 1e-20]) == :still_closing(Gap { low: 1.0, high: 2.0 })
}

test "in a tie, the lowest crossing is described" {
  expect reason_after([4.0, 6.0, 4.0, 6.0]) == :still_closing(Gap { low: 0.0, high: 1.0 })
}

// Diagnoses a search in whole units, and returns the inputs that `between_steps` names.
fn steps_after(values: [(F64, F64)]) -> (F64, F64)? {
  terms = Terms {
    target: 5.0,
    start: 0.0,
    low: 0.0,
    high: 9.0,
    tolerance: 0.0,
    evaluations: 9,
    step: 1.0,
  }

  samples = List.filled_by(values.size, i => Sample {
    number: i + 1,
    input: values[i].0,
    value: values[i].1,
  })

  :between_steps(from, to) = diagnose(Goal(terms), samples).reason else return none
  (from.input, to.input)
}

test "a crossing between steps is described even if another came nearer" {
  expect steps_after([(0.0, 4.9), (3.0, 5.1), (6.0, 90.0), (7.0, -90.0)]) == (6.0, 7.0)
  expect steps_after([(0.0, 4.9), (2.0, 5.1)]) is none
}

test "of two crossings between steps, the nearer is described, or the lower in a tie" {
  expect steps_after([(1.0, 1.0), (2.0, 9.0), (3.0, 4.0)]) == (2.0, 3.0)
  expect steps_after([(1.0, 4.0), (2.0, 9.0), (3.0, each(1.0, 4.0))]) == (1.0, 2.0)
  expect steps_after([(1.0, 1.0), (2.0, 5.5), (3.0, 4.0)]) == (1.0, 2.0)
}

test "a jump across the target is never an answer, and is located exactly" {
  at = each(0.0, 1.0, 2.5, -1e5)
  expect reason(usual, x => if x < at { -1e-8 } else { 1e-8 })
    == :jump(Gap { low: at.nextafter(-1e6), high: at })
}

test "rounding that skips the target is a jump" {
  expect reason(Terms { ..usual, target: 10.005 }, x => (x * 3.0).round_to(2)) is some(:jump(gap))
    and gap.low.is_near(3.335, 1e-9)
}

test "a tolerance that no float can meet ends in a jump" {
  expect reason(Terms { ..usual, target: 2.0, low: 0.0, tolerance: 0.0 }, x => x * x)
    == :jump(Gap { low: 1.414213562373095, high: 1.4142135623730951 })
}

test "errors that hide a crossing are located" {
  expect reason(usual, x => if 4.0 <= x <= 6.0 { error } else { x - 5.0 })
      is some(:errors_at_crossing(gap))
    and gap.low.is_near(4.0, 0.01)
    and gap.high.is_near(6.0, 0.01)
}

test "the other diagnoses" {
  expect reason(usual, x => x * x + 1.0) == :no_crossing
  expect reason(usual, _ => error) == :all_errors
  expect reason(Terms { ..usual, evaluations: 5 }, x => x - 1000.0) == :still_widening
  expect reason(Terms { ..usual, evaluations: 8 }, x => x.powi(9) - 1000.0)
    is some(:still_closing(_))
}

test "the caller is told why each kind of formula had no answer" {
  terms = "target=5 start=10 low=0 high=100"
  expect ending(terms, x => if x < 20.0 { 3.0 } else { 9.0 })
    == "failed a jump from=19.999999999999996 to=20 closest=0 value=3 evaluations=200\n"
  only_upward = "target=5 start=10 low=10 high=100 evaluations=3"
  expect ending(only_upward, x => if x == 11.0 { F64.nan() } else { x - 6.5 })
    == "failed a errors_at_crossing from=10 to=12 closest=12 value=5.5 evaluations=3\n"
  expect ending("{terms} evaluations=3", x => x - 50.0)
    == "failed a still_widening closest=12 value=-38 evaluations=3\n"
  expect ending(terms, x => x + 6.0) == "failed a no_crossing closest=0 value=6 evaluations=200\n"
  expect ending(terms, _ => F64.infinity()) == "failed a all_errors evaluations=200\n"
}

test "the closest result is named even when the target dwarfs them all" {
  expect ending("target=1e20 start=10 low=0 high=100", x => x)
    == "failed a no_crossing closest=100 value=100 evaluations=200\n"
}
