import random
import ./caller { expect_root, run }
import ./calls { error, unlimited, usual }
import ./goal { Terms }

test "a straight line is solved as soon as it's trapped" {
  expect_root(Terms { ..usual, start: 10.0 }, 16.5, 6, price => (price - 4.0) * 800.0 - 10_000.0)
}

test "smooth curves are solved in a few evaluations" {
  expect_root(Terms { ..usual, target: 2.0 }, 1.41421, 12, x => x * x)
  expect_root(usual, 0.739085, 12, x => x.cos() - x)
  expect_root(Terms { ..usual, target: 1000.0 }, 6.90776, 20, x => x.exp())

  // The interest rate at which a 30-year loan of 200,000 costs 1,200 a month.
  loan = Terms { ..usual, target: 1200.0, start: 0.1, low: 0.001, high: 1.0 }
  expect_root(
    loan,
    0.0600699,
    12,
    rate => 200_000.0 * rate / 12.0 / (1.0 - (1.0 + rate / 12.0).powi(-360)),
  )
}

test "a root is found at any scale" {
  root = each(1e-200, -1e-12, 1e12, -1e200, 1e307)
  expect_root(unlimited, root, 100, x => (x / root - 1.0).clamp(-1e300, 1e300))
}

test "a steep rise isn't mistaken for a jump" {
  expect_root(Terms { ..usual, tolerance: 1e-6 }, 3.3, 60, x => ((x - 3.3) * 1e8).tanh())
}

test "closing in doesn't stall where a curve is flat at its root" {
  expect_root(
    Terms { ..usual, low: -1e3, high: 1e3, tolerance: 1e-30 },
    7.0,
    60,
    x => (x - 7.0).powi(5),
  )
}

test "a rising curve of any shape is solved within 80 evaluations" {
  var rng = random.new(each(0..500))
  root = (rng.float() * 2.0 - 1.0) * 10.0.powi(rng.below(8) - 3)
  power_before = 0.5 + rng.float() * 8.0
  power_after = 0.5 + rng.float() * 8.0
  tolerance = (root.abs() * 1e-8).pow(max(power_before, power_after))
    + (root.abs() * 1e-8).pow(min(power_before, power_after))
  end = run(Terms { ..usual, tolerance }, x => if x < root {
    -(root - x).pow(power_before)
  } else {
    (x - root).pow(power_after)
  }).end

  expect end is :found(answer) and answer.evaluations <= 80
}

test "an error at the very root is worked around" {
  expect_root(usual, 5.0, 15, x => if (x - 5.0).abs() < 1e-12 { error } else { x - 5.0 })
}

test "a root beside a stretch of errors is found" {
  root = each(2.999, 8.001)
  expect_root(usual, root, 60, x => if 3.0 <= x <= 8.0 { error } else { x.powi(3) - root.powi(3) })
}

test "a root on an island among errors is found" {
  expect_root(usual, 7.0, 60, x => if 3.0 <= x <= 9.0 and (x - 7.0).abs() > 0.3 {
    error
  } else {
    x.powi(3) - 343.0
  })
}

test "a formula that fails a third of the time is still solved" {
  var rng = random.new(each(0..50))
  expect_root(usual, 20.0, 150, x => if rng.below(3) == 0 { error } else { x.powi(3) - 8000.0 })
}
