import random
import ./caller { Run, reason, run }
import ./calls { draw_range, error, usual }
import ./decimals { round }
import ./goal { Terms }
import ./samples { Gap }

test "a start that meets the target is the answer" {
  expect run(usual, x => x - 1.0).end == :found(Answer { input: 1.0, value: 0.0, evaluations: 1 })
}

test "a search stops at its count of evaluations" {
  evaluations = each(1, 2, 7)
  expect run(Terms { ..usual, evaluations }, _ => 1.0).tried.size == evaluations
}

test "equal limits leave one input to try" {
  expect run(Terms { ..usual, low: 1.0, high: 1.0 }, _ => 1.0).tried == [1.0]
}

test "a jump across the target is never an answer, and is located exactly" {
  at = each(0.0, 1.0, 2.5, -1e5)
  expect reason(usual, x => if x < at { -1e-8 } else { 1e-8 })
    == :jump(Gap { low: at.nextafter(-1e6), high: at })
}

test "an infinite result is an error, and not one side of a crossing" {
  expect run(usual, x => if x < 2.0 { -1.0 } else { F64.infinity() }).tried.first_items(30).has(1e6)
}

test "a search with no answer stops early only when no input is left" {
  expect run(usual, x => x * x + 1.0).tried.size == 200
  expect run(Terms { ..usual, low: 1.0, high: 1.0 + F64.epsilon() * 9.0 }, _ => 1.0).tried.size
    == 10
}

// The caller ignores the input, and gives these results over and over.
test "the rules hold for any terms and any results" (
  a: F64,
  b: F64,
  c: F64,
  target: F64,
  results: List<F64>,
) {
  [low, start, high] = [a, b, c].sorted_by(x => x.ordered_bits()) else return
  terms = Terms { ..usual, target, start, low, high, evaluations: 120 }
  if terms.flaw() is not none or results.is_empty() { return }
  var count = 0
  _ = run(terms, _ => {
    count += 1
    results[count % results.size]
  })
}

test "the rules hold for noise of any size, within limits of any size" {
  var rng = random.new(each(0..200))
  for _ in 0..5 {
    size = 10.0.powi(rng.below(617) - 308)
    (low, start, high) = draw_range(edit rng, size)
    noise = 10.0.powi(rng.below(617) - 308)
    bias = rng.float()
    terms = Terms { ..usual, start, low, high, tolerance: 0.0, evaluations: 100 }
    tried =
      run(terms, _ => if rng.below(4) == 0 { error } else { (rng.float() - bias) * noise }).tried
    expect tried.size == 100
  }
}

test "rounding that steps over the target is a jump" {
  expect reason(Terms { ..usual, target: 10.005 }, x => (x * 3.0).round_to(2)) is some(:jump(gap))
    and gap.low.is_near(3.335, 1e-9)
}

test "a tolerance that no float can meet ends in a jump" {
  expect reason(Terms { ..usual, target: 2.0, low: 0.0, tolerance: 0.0 }, x => x * x)
    == :jump(Gap { low: 1.414213562373095, high: 1.4142135623730951 })
}

test "errors that hide a crossing are located" {
  expect reason(usual, x => if 4.0 <= x <= 6.0 { error } else { x - 5.0 })
      is some(:errors_at_crossing(gap))
    and gap.low.is_near(4.0, 0.01)
    and gap.high.is_near(6.0, 0.01)
}

test "the other diagnoses" {
  expect reason(usual, x => x * x + 1.0) == :no_crossing
  expect reason(usual, _ => error) == :all_errors
  expect reason(Terms { ..usual, evaluations: 5 }, x => x - 1000.0) == :still_widening
  expect reason(Terms { ..usual, evaluations: 8 }, x => x.powi(9) - 1000.0)
    is some(:still_closing(_))
}

const to_cents = Terms { ..usual, start: 1.004, tolerance: 0.5, decimals: 2 }

fn in_full(evaluations: Int) -> Progress {
  :found(Answer { input: 1.004, value: 0.25, evaluations, rounded: false })
}

test "a rounded input is evaluated, and given with its own result" {
  Run { tried, end } = run(to_cents, x => if x == 1.0 { -0.5 } else { 0.25 })
  expect tried == [1.004, 1.0]
  expect end == :found(Answer { input: 1.0, value: -0.5, evaluations: 2, rounded: true })
}

test "an input with few enough places needs no more evaluations" {
  expect run(Terms { ..to_cents, decimals: each(3, 9), evaluations: each(1, 200) }, _ => 0.25).end
    == :found(Answer { input: 1.004, value: 0.25, evaluations: 1, rounded: true })
}

test "an answer is given in full if its rounded input misses or fails" {
  result = each(0.5000000000000001, -9.0, error, F64.infinity())
  terms = Terms { ..to_cents, evaluations: each(2, 200) }
  expect run(terms, x => if x == 1.0 { result } else { 0.25 }).end == in_full(2)
}

test "an answer is given in full if its rounded input can't be asked for" {
  terms = each(
    Terms { ..to_cents, low: 1.001 },
    Terms { ..to_cents, low: 1.004, high: 1.004 },
    Terms { ..to_cents, evaluations: 1 },
  )
  expect run(terms, _ => 0.25).end == in_full(1)
}

test "a rounded input that has already missed isn't asked for again" {
  result = each(9.0, error)
  expect run(Terms { ..usual, decimals: 0 }, x => if x == 1.0 { result } else { 0.0 }).end
    == :found(Answer { input: 1.1, value: 0.0, evaluations: 2, rounded: false })
}

test "decimals change no diagnosis, and add at most one try to an answer" (seed: u64) {
  var rng = random.new(seed)
  size = 10.0.powi(rng.below(24) - 11)
  (low, start, high) = draw_range(edit rng, size)
  terms = Terms {
    ..usual,
    start,
    low,
    high,
    tolerance: rng.float() / 4.0,
    evaluations: 1 + rng.below(12),
  }

  places = rng.below(10)
  [plain, asked] = [terms, Terms { ..terms, decimals: places }].map(call => {
    var noise = random.new(seed +% 1)
    run(call, _ => if noise.below(4) == 0 { error } else { noise.float() - 0.3 })
  }) else panic("two")

  :found(full) = plain.end else {
    expect asked == plain
    return
  }

  short = round(full.input, places)
  expect asked.tried == plain.tried or asked.tried == plain.tried + [short]
  expect asked.end is :found(answer)
    and if answer.rounded == true {
      answer.input == short
    } else {
      answer == Answer { ..full, evaluations: asked.tried.size, rounded: false }
    }
}
