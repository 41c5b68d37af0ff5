import random
import ./caller { answers_both_ways, ends_both_ways, expect_found_both_ways, expect_root, run }
import ./calls { draw, error, everyday_terms, usual }
import ./decimals { round }
import ./diagnosis { Diagnosis }
import ./goal { Terms }
import ./lines { ending, input_found }

test "a curve that only touches the target is solved" {
  expect_root(usual, 7.0, 40, x => (x - 7.0).powi(2))
  expect_root(Terms { ..usual, tolerance: 1e-6 }, 7.0, 150, x => (x - 7.0).abs())
}

test "two crossings that widening passed over are found" {
  // There's a profit only at prices from 49 to 51.
  end = run(usual, price => 1.0 - (price - 50.0).powi(2)).end
  expect end is :found(answer) and (answer.input - 50.0).abs().is_near(1.0, 1e-6)
  expect end is :found(answer) and answer.evaluations <= 40
}

test "a slope is followed even where the results are tiny beside the target" {
  end = run(Terms { ..usual, target: 0.5 }, x => (-(x - 150.0).powi(2) / 8.0).exp()).end
  expect end is :found(answer) and answer.evaluations <= 60
}

test "a root just before the formula begins to fail is found" {
  expect_root(Terms { ..usual, start: 10.0, target: 0.01 }, 3.0001, 120, x => (x - 3.0).sqrt())
  expect_root(Terms { ..usual, start: 10.0, target: -20.0 }, 2.06115e-9, 80, x => x.ln())
}

fn overtime_pay(hours: F64) -> F64 {
  if hours > 60.0 { error } else { 30.0 * max(0.0, hours - 40.0) }
}

fn tax(income: F64) -> F64 {
  if income > 50_270.0 { error } else { 0.2 * max(0.0, income - 12_570.0) }
}

const from_one = Terms { ..usual, low: 0.0, high: 10_000.0, tolerance: 1e-6 }

test "overtime and tax are solved, whichever side their errors are on" {
  for hours in answers_both_ways(Terms { ..from_one, target: 300.0 }, overtime_pay) {
    expect (hours.input - 50.0).abs() <= 1e-7
  }

  for income in answers_both_ways(Terms { ..from_one, target: 3000.0, high: 1e7 }, tax) {
    expect (income.input - 27_570.0).abs() <= 1e-5
  }
}

test "a slope between flat ground and errors or a cliff is found, on either side" (seed: u64) {
  var rng = random.new(seed)
  foot = draw(edit rng, 10.0, 1e5)
  length = foot * draw(edit rng, 0.01, 4.0)
  root = (foot + length * (0.1 + rng.float() * 0.8)).round_to(2)
  rate = draw(edit rng, 0.1, 100.0) * F64(rng.below(2) * 2 - 1)
  beyond = if rng.below(2) == 0 { error } else { -rate }
  terms = Terms { ..everyday_terms(edit rng), target: rate * (root - foot) }
  top = foot + length
  for end in ends_both_ways(terms, x => if x > top { beyond } else { rate * max(0.0, x - foot) }) {
    // A cliff crosses the target too, and a search with a step has to end if it tries both sides.
    if end is :failed(Diagnosis { reason: :between_steps(from, to), .. }) {
      expect (from.input.abs() > top) != (to.input.abs() > top)
    } else {
      expect end is :found(_)
    }
  }
}

test "a check cell that rounds its input is followed down to zero" {
  for answer in answers_both_ways(from_one, x => (round(x, 2) - 19.99).abs()) {
    expect round(answer.input, 2) == 19.99 and answer.value == 0.0
  }

  for end in ends_both_ways(from_one, x => (round(x, 2) - 19.995).abs()) {
    expect end is :failed(Diagnosis { reason: :no_crossing, evaluations: 200, .. })
  }
}

test "a count that fills a given number of boxes is found" {
  line = ending("target=0 start=100 low=0 high=1e6 step=1", x => ((x / 12.0).ceil() - 68.0).abs())
  count = input_found(line)
  expect 805.0 <= count <= 816.0 and count == count.round() and line.contains(" value=0 ")
}

test "stairs that lead down to the target from both sides are followed to the bottom" (seed: u64) {
  var rng = random.new(seed)
  tread = draw(edit rng, 0.02, 100.0)
  bottom = draw(edit rng, 1.0, 5000.0).floor()
  power = draw(edit rng, 0.5, 3.0)

  // If the two sides are alike, stairs that face each other give equal results.
  tilt = if rng.below(2) == 0 { 1.0 } else { draw(edit rng, 0.01, 100.0) }
  sign = F64(rng.below(2) * 2 - 1)
  expect_found_both_ways(everyday_terms(edit rng), x => {
    stairs = (x / tread).floor() - bottom
    sign * stairs.abs().pow(power) * (if stairs > 0.0 { tilt } else { 1.0 })
  })
}

test "the lowest of a few tiers is found, though the last tier runs to the limit" {
  var rng = random.new(each(0..100))
  from = draw(edit rng, 5.0, 5000.0)
  to = from * draw(edit rng, 1.3, 2.0)
  breaks = [from / draw(edit rng, 1.1, 3.0), to * draw(edit rng, 1.1, 3.0)]
  expect_found_both_ways(Terms { ..usual, low: 0.0, high: 1e9 }, x => {
    if from <= x <= to {
      0.0
    } else if x < breaks[0] {
      3.0
    } else if x > breaks[1] {
      2.0
    } else {
      1.0
    }
  })
}
