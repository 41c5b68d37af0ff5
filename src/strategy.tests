import random
import ./caller { expect_root }
import ./calls { error, usual }
import ./goal { Terms }
import ./lines { ending }

test "a search goes on past a jump, to a real crossing" {
  expect_root(usual, 500.0, 30, x => if x < 1.05 { -1.0 } else { 1.0 - x / 500.0 })
}

test "a search goes on past a pole" {
  expect_root(Terms { ..usual, target: 0.1 }, 13.0, 60, x => 1.0 / (x - 3.0))
  expect_root(Terms { ..usual, start: -1.0, target: 0.1 }, 10.0, 60, x => 1.0 / x)
}

test "a search goes on past a crossing that errors hide" {
  expect_root(usual, 500.0, 80, x => if x < 2.0 {
    -1.0
  } else if x < 4.0 {
    error
  } else {
    1.0 - x / 500.0
  })
}

test "a crossing among errors isn't given up while evaluations are left" {
  expect_root(
    Terms { ..usual, low: 0.0, high: 200.0 },
    10.0,
    200,
    x => if 5.0 < x < 30.0 and (x - 10.0).abs() > 0.5 { error } else { x.powi(3) - 1000.0 },
  )
}

test "an island among a crossing's errors is found by the same tries each time" {
  line = ending("target=0 start=1 low=0 high=200", x => {
    if 5.0 < x < 30.0 and not (9.5 <= x <= 10.5) { F64.nan() } else { x * x * x - 1000.0 }
  })

  expect line.starts_with("found a input=10.000000003291776 ")
  expect line.ends_with(" evaluations=62\n")
}

test "an island that's a 25th of a crossing's errors is found, wherever it is" {
  var rng = random.new(each(0..200))
  from = 10.0.pow(0.5 + rng.float() * 3.0)
  width = from * 10.0.pow(rng.float() * 2.0 - 1.0)
  root = from + width * (0.02 + rng.float() * 0.96)
  expect_root(
    usual,
    root,
    200,
    x => if from < x < from + width and (x - root).abs() > width / 50.0 {
      error
    } else {
      (x / root).powi(3) - 1.0
    },
  )
}
