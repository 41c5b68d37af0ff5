import random
import ./caller { Run, expect_root, index_of, multiple, reason, run }
import ./calls { draw_range, error, random_steps, usual, whole }
import ./decimals { round }
import ./goal { Preference, Terms }
import ./samples { Gap }

test "a start that meets the target is the answer" {
  expect run(usual, x => x - 1.0).end == :found(Answer { input: 1.0, value: 0.0, evaluations: 1 })
}

test "a search stops at its count of evaluations" {
  evaluations = each(1, 2, 7)
  expect run(Terms { ..usual, evaluations }, _ => 1.0).tried.size == evaluations
}

test "equal limits leave one input to try" {
  expect run(Terms { ..usual, low: 1.0, high: 1.0 }, _ => 1.0).tried == [1.0]
}

test "a jump across the target is never an answer, and is located exactly" {
  at = each(0.0, 1.0, 2.5, -1e5)
  expect reason(usual, x => if x < at { -1e-8 } else { 1e-8 })
    == :jump(Gap { low: at.nextafter(-1e6), high: at })
}

test "an infinite result is an error, and not one side of a crossing" {
  expect run(usual, x => if x < 2.0 { -1.0 } else { F64.infinity() }).tried.first_items(30).has(1e6)
}

test "a search with no answer stops early only when no input is left" {
  expect run(usual, x => x * x + 1.0).tried.size == 200
  expect run(Terms { ..usual, low: 1.0, high: 1.0 + F64.epsilon() * 9.0 }, _ => 1.0).tried.size
    == 10
}

// The caller ignores the input, and gives these results over and over.
test "the rules hold for any terms and any results" (
  a: F64,
  b: F64,
  c: F64,
  target: F64,
  results: List<F64>,
) {
  [low, start, high] = [a, b, c].sorted_by(x => x.ordered_bits()) else return
  terms = Terms { ..usual, target, start, low, high, evaluations: 120 }
  if terms.flaw() is not none or results.is_empty() { return }
  var count = 0
  _ = run(terms, _ => {
    count += 1
    results[count % results.size]
  })
}

test "the rules hold for noise of any size, within limits of any size" {
  var rng = random.new(each(0..200))
  for _ in 0..5 {
    size = 10.0.powi(rng.below(617) - 308)
    (low, start, high) = draw_range(edit rng, size)
    noise = 10.0.powi(rng.below(617) - 308)
    bias = rng.float()
    terms = Terms { ..usual, start, low, high, tolerance: 0.0, evaluations: 100 }
    tried =
      run(terms, _ => if rng.below(4) == 0 { error } else { (rng.float() - bias) * noise }).tried
    expect tried.size == 100
  }
}

test "rounding that steps over the target is a jump" {
  expect reason(Terms { ..usual, target: 10.005 }, x => (x * 3.0).round_to(2)) is some(:jump(gap))
    and gap.low.is_near(3.335, 1e-9)
}

test "a tolerance that no float can meet ends in a jump" {
  expect reason(Terms { ..usual, target: 2.0, low: 0.0, tolerance: 0.0 }, x => x * x)
    == :jump(Gap { low: 1.414213562373095, high: 1.4142135623730951 })
}

test "errors that hide a crossing are located" {
  expect reason(usual, x => if 4.0 <= x <= 6.0 { error } else { x - 5.0 })
      is some(:errors_at_crossing(gap))
    and gap.low.is_near(4.0, 0.01)
    and gap.high.is_near(6.0, 0.01)
}

test "the other diagnoses" {
  expect reason(usual, x => x * x + 1.0) == :no_crossing
  expect reason(usual, _ => error) == :all_errors
  expect reason(Terms { ..usual, evaluations: 5 }, x => x - 1000.0) == :still_widening
  expect reason(Terms { ..usual, evaluations: 8 }, x => x.powi(9) - 1000.0)
    is some(:still_closing(_))
}

test "with a step, smooth curves are solved in a few evaluations" {
  cents = Terms { ..usual, start: 10.0, tolerance: 1e-6, step: 0.01 }
  expect_root(cents, 11.79, 8, price => (price - 4.0) * 800.0 - 6232.0)
  expect_root(Terms { ..cents, target: 152.2756 }, 12.34, 12, x => x * x)
  expect_root(Terms { ..whole, target: 8e9 }, 2000.0, 20, x => x.powi(3))
  expect_root(Terms { ..usual, step: 250.0 }, -7750.0, 10, x => x + 7750.0)
}

test "with a step, a search copes with errors, and with a curve that only touches the target" {
  expect_root(whole, 70.0, 40, x => (x - 70.0).powi(2))
  expect_root(whole, 50.0, 60, x => if (x - 50.0).abs() == 1.0 { error } else { x - 50.0 })
  expect_root(whole, 10.0, 100, x => if 5.0 < x < 30.0 and x != 10.0 { error } else { x - 10.0 })
}

test "a search with a step ends once every allowed input has been tried" {
  result = each(1.0, error)
  tried = run(Terms { ..usual, low: -0.3, high: 1.9, step: 0.25 }, _ => result).tried
  expect tried.sorted_by(x => x) == [-0.25, 0.0, 0.25, 0.5, 0.75, 1.0, 1.25, 1.5, 1.75]
}

test "with any step, the rules hold for noise" (seed: u64) {
  var rng = random.new(seed)
  terms = Terms { ..random_steps(edit rng), evaluations: 1 + rng.below(60) }
  bias = rng.float().powi(3)
  _ = run(terms, _ => if rng.below(3) == 0 { error } else { rng.float() - bias })
}

test "with a preference, the rules hold for noise that often meets the target" (seed: u64) {
  var rng = random.new(seed)
  terms = Terms {
    ..random_steps(edit rng),
    tolerance: rng.float() / 2.0,
    evaluations: 1 + rng.below(60),
    prefer: rng.choice(Preference.all),
  }

  _ = run(terms, _ => if rng.below(4) == 0 { error } else { rng.float() - 0.3 })
}

// Expects this answer, settled, in at most `budget` evaluations.
fn expect_settled(terms: Terms, input: F64, budget: Int, formula: fn(F64) -> F64) {
  end = run(terms, formula).end
  expect end is :found(answer) and answer.input == input and answer.settled == true
  expect end is :found(answer) and answer.evaluations <= budget
}

test "a lone answer is settled by one more evaluation" {
  plain = run(whole, x => x.powi(3) - 8e9).tried
  prefer = each(Preference.all)
  expect_settled(Terms { ..whole, prefer }, 2000.0, plain.size + 1, x => x.powi(3) - 8e9)
}

test "on a smooth curve, either end of a long run of answers is soon settled" {
  terms = Terms { ..usual, start: 10.0, tolerance: 75.0, step: 0.0001 }
  expect_settled(Terms { ..terms, prefer: :lowest }, 18.0278, 15, x => x * x - 400.0)
  expect_settled(Terms { ..terms, prefer: :highest }, 21.7944, 15, x => 400.0 - x * x)
}

test "an error just beyond an answer settles it" {
  terms = Terms { ..whole, start: 100.0, prefer: :lowest }
  expect_settled(terms, 42.0, 20, x => if x < 42.0 { error } else { 0.0 })
}

// Returns the formula's shape, which never falls, at this many steps past its turning point.
fn rising_shape(kind: Int, power: F64, steps: F64) -> F64 {
  match kind {
    0 => steps.abs().pow(power).copysign(steps)
    1 => (steps.abs() + 1.0).ln().copysign(steps)
    2 => if steps < 0.0 { -1e308 } else { steps.pow(power) }
    3 => min(steps, 0.0)
    4 => (steps / 10.0.pow(power)).floor()
    else => (steps / 10.0.pow(power)).tanh()
  }
}

test "with a step, a formula that never falls or never rises is solved, and settled" (seed: u64) {
  var rng = random.new(seed)
  drawn = random_steps(edit rng)
  step = drawn.step else panic("it has one")
  root = multiple(step, index_of(step, drawn.low + (drawn.high - drawn.low) * rng.float()))
  (kind, power, sign) = (rng.below(6), 0.1 + rng.float() * 12.0, F64(rng.below(2) * 2 - 1))
  offset = F64(rng.below(2)) / 2.0
  terms = Terms {
    ..drawn,
    tolerance: F64(rng.below(2)) * 10.0.powi(rng.below(20) - 10),
    prefer: Preference.all.get(rng.below(3)),
  }

  Run { end, .. } = run(
    terms,
    x => sign * rising_shape(kind, power, F64(index_of(step, x) - index_of(step, root)) + offset),
  )
  expect_conclusive(end)
}

// For a formula that never falls or never rises, `run` has shown that each of these is the truth
// about every allowed input.
fn expect_conclusive(end: Progress) {
  expect match end {
    :found(answer) => answer.settled != false
    :failed(diagnosis) => diagnosis.reason is :between_steps(_, _) | :no_crossing
    :continues(_) => false
  }
}

// The caller makes up a rising formula as it goes. Time after time it seems about to meet the
// target, which draws tries that barely narrow the crossing.
test "with a step, the default evaluations are enough for a formula that's made to stall them" {
  (share, prefer) = (each(0.02, 0.05, 0.08, 0.12), each(none, some(Preference.lowest)))
  terms = Terms { ..whole, start: each(0.0, -1e15), low: -1e15, high: 1e15, tolerance: 0.0, prefer }
  var low = -2e15, high = 2e15, under = -1e300, was_over = false
  Run { end, .. } = run(terms, x => {
    if x < low { return -1e300 }
    was_over = x == 1e15 or (high <= 1e15 and not was_over and x - low > (high - low) / 8.0)
    if was_over { high = x } else { low = x }
    if not was_over and high <= 1e15 { under *= share }
    if was_over { -under } else { under }
  })

  expect_conclusive(end)
}

const to_cents = Terms { ..usual, start: 1.004, tolerance: 0.5, decimals: 2 }

fn in_full(evaluations: Int) -> Progress {
  :found(Answer { input: 1.004, value: 0.25, evaluations, rounded: false })
}

test "a rounded input is evaluated, and given with its own result" {
  Run { tried, end } = run(to_cents, x => if x == 1.0 { -0.5 } else { 0.25 })
  expect tried == [1.004, 1.0]
  expect end == :found(Answer { input: 1.0, value: -0.5, evaluations: 2, rounded: true })
}

test "an input with few enough places needs no more evaluations" {
  expect run(Terms { ..to_cents, decimals: each(3, 9), evaluations: each(1, 200) }, _ => 0.25).end
    == :found(Answer { input: 1.004, value: 0.25, evaluations: 1, rounded: true })
}

test "an answer is given in full if its rounded input misses or fails" {
  result = each(0.5000000000000001, -9.0, error, F64.infinity())
  terms = Terms { ..to_cents, evaluations: each(2, 200) }
  expect run(terms, x => if x == 1.0 { result } else { 0.25 }).end == in_full(2)
}

test "an answer is given in full if its rounded input can't be asked for" {
  terms = each(
    Terms { ..to_cents, low: 1.001 },
    Terms { ..to_cents, low: 1.004, high: 1.004 },
    Terms { ..to_cents, evaluations: 1 },
  )
  expect run(terms, _ => 0.25).end == in_full(1)
}

test "a rounded input that has already missed isn't asked for again" {
  result = each(9.0, error)
  expect run(Terms { ..usual, decimals: 0 }, x => if x == 1.0 { result } else { 0.0 }).end
    == :found(Answer { input: 1.1, value: 0.0, evaluations: 2, rounded: false })
}

test "decimals change no diagnosis, and add at most one try to an answer" (seed: u64) {
  var rng = random.new(seed)
  size = 10.0.powi(rng.below(24) - 11)
  (low, start, high) = draw_range(edit rng, size)
  terms = Terms {
    ..usual,
    start,
    low,
    high,
    tolerance: rng.float() / 4.0,
    evaluations: 1 + rng.below(12),
  }

  places = rng.below(10)
  [plain, asked] = [terms, Terms { ..terms, decimals: places }].map(call => {
    var noise = random.new(seed +% 1)
    run(call, _ => if noise.below(4) == 0 { error } else { noise.float() - 0.3 })
  }) else panic("two")

  :found(full) = plain.end else {
    expect asked == plain
    return
  }

  short = round(full.input, places)
  expect asked.tried == plain.tried or asked.tried == plain.tried + [short]
  expect asked.end is :found(answer)
    and if answer.rounded == true {
      answer.input == short
    } else {
      answer == Answer { ..full, evaluations: asked.tried.size, rounded: false }
    }
}
