import random

fn grid(step: F64) -> Grid { Grid.of(step) else panic("not a step") }

test "a step is positive, and has at most nine decimal places" {
  step = each(1e-9, 0.123456789, 0.01, 1.0, 250.0, 1e15)
  expect grid(step).step() == step
  expect Grid.of(each(0.0, -1.0, 1e-10, 1.0000000001, 0.1 + 0.2, 5e-324, F64.nan())) is none
}

test "the range is fifteen digits, counting the step's decimal places" {
  (step, size) = each((0.01, 1e13), (0.25, 1e13), (1.0, 1e15), (1000.0, 1e15), (1e-9, 1e6))
  expect grid(step).covers(each(size, -size))
  expect not grid(step).covers(each(1.0, -1.0) * size.nextafter(1e300))
}

test "multiples are counted from zero, and have no stray digits" {
  expect grid(0.01).around(11.785) == (11.78, 11.79)
  expect grid(0.1).around(0.3) == (0.3, 0.3)
  expect grid(0.1).around(0.1 + 0.2) == (0.3, 0.4)
  expect grid(250.0).around(-1.0) == (-250.0, 0.0)
  expect "{grid(1.0).around(each(-0.0, -0.2)).1}" == "0"
}

test "a huge step has only zero in range" {
  (below, above) = grid(each(1e15 + 1.0, 1e22, F64.max_value(), 12345678.123456789)).around(1e6)
  expect below == 0.0 and above > 1e6
  expect grid(1e22).around(1e15).1 > 1e15
}

// The expected multiples are written out in decimal, and read back.
test "each multiple is the float nearest the exact product" (seed: u64) {
  var rng = random.new(seed)
  places = rng.below(10)
  digits = 1 + rng.below(10.pow(rng.below(14)))
  most = 10.pow(15 - rng.below(2) * rng.below(15)) / digits
  index = rng.below(2 * most + 1) - most
  [step, below, here, above] = [1, index - 1, index, index + 1].map(
    n => "{n * digits}e-{places}".to_float() else panic("not a number")
  ) else return

  expect grid(step).around(here) == (here, here)
  if index < most {
    expect grid(step).around(here.nextafter(above)) == (here, above)
  }

  if index > -most {
    expect grid(step).around(here.nextafter(below)) == (below, here)
  }
}
