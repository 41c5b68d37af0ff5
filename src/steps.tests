// Whole searches with a step, which every module has a part in. grid.tests has the multiples.
import random
import ./caller { Run, expect_root, index_of, multiple, run }
import ./calls { error, random_steps, usual, whole }
import ./goal { Preference, Terms }
import ./lines { ending, play, reply_to }
import ./search { Progress }
import ./session { Session }

test "whole units break even, or the caller is told which two they fall between" {
  units = "target=0 start=100 low=0 high=100000 step=1"
  (tries, line) = play(units, x => 7.5 * x - 6001.0)
  expect tries.size <= 20 and tries.all(input => input.to_int() is not none)
  expect line
    == "failed a between_steps from=800 from_value=-1 to=801 to_value=6.5 closest=800 value=-1"
      + " evaluations={tries.size}\n"

  (exact_tries, exact_line) = play(units, x => 7.5 * x - 6000.0)
  expect exact_line == "found a input=800 value=0 evaluations={exact_tries.size}\n"
}

fn profit(price: F64) -> F64 { (price - 4.0) * 800.0 - 6232.0 }

test "a price is sought in cents, however the step is written" {
  price = "target=0 start=10.004 low=0 high=100"
  (tries, line) = play("{price} step=0.01", profit)
  expect tries[0] == "10" and tries.all(input => (input.cut('.').1 else "").size <= 2)
  expect line == "found a input=11.79 value={profit(11.79)} evaluations={tries.size}\n"
  expect play("{price} step=1e-2", profit) == (tries, line)
}

test "both limits are the lowest and the highest allowed inputs" {
  (tries, line) = play("target=5 start=0.3 low=0.05 high=0.3 step=0.1", _ => 1.0)
  expect tries[0] == "0.3" and tries.sorted() == ["0.1", "0.2", "0.3"]
  expect line == "failed a no_crossing closest=0.1 value=1 evaluations=3\n"
}

test "a search with a step ends once every allowed input has been tried" {
  result = each(1.0, error)
  tried = run(Terms { ..usual, low: -0.3, high: 1.9, step: 0.25 }, _ => result).tried
  expect tried.sorted_by(x => x) == [-0.25, 0.0, 0.25, 0.5, 0.75, 1.0, 1.25, 1.5, 1.75]
}

test "results with an error between them aren't between steps" {
  (tries, line) = play("target=0 start=1.5 low=1 high=3 step=1", x => if x == 2.0 {
    F64.nan()
  } else {
    1.5 * x - 2.5
  })

  expect tries[0] == "1"
  expect line == "failed a errors_at_crossing from=1 to=3 closest=1 value=-1 evaluations=3\n"
}

test "the last evaluation can put the target between steps" {
  expect ending("target=0 start=-1 low=-1 high=0.5 step=1 evaluations=2", x => 5.0 * x + 2.0)
    == "failed a between_steps from=-1 from_value=-3 to=0 to_value=2 closest=0 value=2 evaluations=2\n"
}

test "a step that can't be used is refused" {
  (more, reply) = each(
    ("high=9 step=inf", "refused r not_finite"),
    ("high=9 step=nan", "refused r not_finite"),
    ("high=9 step=0", "refused r bad_step"),
    ("high=9 step=0 evaluations=0", "refused r bad_evaluation_count"),
    ("high=9 step=1e-10", "refused r step_too_fine"),
    ("high=2e13 step=0.01", "refused r step_too_fine"),
    ("high=0.8 step=1", "refused r no_steps"),
    ("high=9 prefer=lowest", "refused r step_needed"),
    ("high=1e13 step=0.01", "try r 1 0.5"),
  )
  var session = Session(0)
  expect reply_to(edit session, "seek r target=0 start=0.5 low=0.2 {more}") == "{reply}\n"
}

test "with a step, smooth curves are solved in a few evaluations" {
  cents = Terms { ..usual, start: 10.0, tolerance: 1e-6, step: 0.01 }
  expect_root(cents, 11.79, 8, price => (price - 4.0) * 800.0 - 6232.0)
  expect_root(Terms { ..cents, target: 152.2756 }, 12.34, 12, x => x * x)
  expect_root(Terms { ..whole, target: 8e9 }, 2000.0, 20, x => x.powi(3))
  expect_root(Terms { ..usual, step: 250.0 }, -7750.0, 10, x => x + 7750.0)
}

test "with a step, a search copes with errors, and with a curve that only touches the target" {
  expect_root(whole, 70.0, 40, x => (x - 70.0).powi(2))
  expect_root(whole, 50.0, 60, x => if (x - 50.0).abs() == 1.0 { error } else { x - 50.0 })
  expect_root(whole, 10.0, 100, x => if 5.0 < x < 30.0 and x != 10.0 { error } else { x - 10.0 })
}

test "with any step, the rules hold for noise" (seed: u64) {
  var rng = random.new(seed)
  terms = Terms { ..random_steps(edit rng), evaluations: 1 + rng.below(60) }
  bias = rng.float().powi(3)
  _ = run(terms, _ => if rng.below(3) == 0 { error } else { rng.float() - bias })
}

// For a formula that never falls or never rises, `run` has shown that each of these is the truth
// about every allowed input.
fn expect_conclusive(end: Progress) {
  expect match end {
    :found(answer) => answer.settled != false
    :failed(diagnosis) => diagnosis.reason is :between_steps(_, _) | :no_crossing
    :continues(_) => false
  }
}

// Returns the formula's shape, which never falls, at this many steps past its turning point.
fn rising_shape(kind: Int, power: F64, steps: F64) -> F64 {
  match kind {
    0 => steps.abs().pow(power).copysign(steps)
    1 => (steps.abs() + 1.0).ln().copysign(steps)
    2 => if steps < 0.0 { -1e308 } else { steps.pow(power) }
    3 => min(steps, 0.0)
    4 => (steps / 10.0.pow(power)).floor()
    else => (steps / 10.0.pow(power)).tanh()
  }
}

test "with a step, a formula that never falls or never rises is solved, and settled" (seed: u64) {
  var rng = random.new(seed)
  drawn = random_steps(edit rng)
  step = drawn.step else panic("it has one")
  root = multiple(step, index_of(step, drawn.low + (drawn.high - drawn.low) * rng.float()))
  (kind, power, sign) = (rng.below(6), 0.1 + rng.float() * 12.0, F64(rng.below(2) * 2 - 1))
  offset = F64(rng.below(2)) / 2.0
  terms = Terms {
    ..drawn,
    tolerance: F64(rng.below(2)) * 10.0.powi(rng.below(20) - 10),
    prefer: Preference.all.get(rng.below(3)),
  }

  Run { end, .. } = run(
    terms,
    x => sign * rising_shape(kind, power, F64(index_of(step, x) - index_of(step, root)) + offset),
  )
  expect_conclusive(end)
}

// The caller makes up a rising formula as it goes. Time after time it seems about to meet the
// target, which draws tries that barely narrow the crossing.
test "with a step, the default evaluations are enough for a formula that's made to stall them" {
  (share, prefer) = (each(0.02, 0.05, 0.08, 0.12), each(none, some(Preference.lowest)))
  terms = Terms { ..whole, start: each(0.0, -1e15), low: -1e15, high: 1e15, tolerance: 0.0, prefer }
  var low = -2e15, high = 2e15, under = -1e300, was_over = false
  Run { end, .. } = run(terms, x => {
    if x < low { return -1e300 }
    was_over = x == 1e15 or (high <= 1e15 and not was_over and x - low > (high - low) / 8.0)
    if was_over { high = x } else { low = x }
    if not was_over and high <= 1e15 { under *= share }
    if was_over { -under } else { under }
  })

  expect_conclusive(end)
}
