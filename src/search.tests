import random
import ./caller { run }
import ./calls { draw_range, error, usual }
import ./goal { Terms }

test "a start that meets the target is the answer" {
  expect run(usual, x => x - 1.0).end == :found(Answer { input: 1.0, value: 0.0, evaluations: 1 })
}

test "a search stops at its count of evaluations" {
  evaluations = each(1, 2, 7)
  expect run(Terms { ..usual, evaluations }, _ => 1.0).tried.size == evaluations
}

test "equal limits leave one input to try" {
  expect run(Terms { ..usual, low: 1.0, high: 1.0 }, _ => 1.0).tried == [1.0]
}

test "an infinite result is an error, and not one side of a crossing" {
  expect run(usual, x => if x < 2.0 { -1.0 } else { F64.infinity() }).tried.first_items(30).has(1e6)
}

test "a search with no answer stops early only when no input is left" {
  expect run(usual, x => x * x + 1.0).tried.size == 200
  expect run(Terms { ..usual, low: 1.0, high: 1.0 + F64.epsilon() * 9.0 }, _ => 1.0).tried.size
    == 10
}

// The caller ignores the input, and gives these results over and over.
test "the rules hold for any terms and any results" (
  a: F64,
  b: F64,
  c: F64,
  target: F64,
  results: List<F64>,
) {
  [low, start, high] = [a, b, c].sorted_by(x => x.ordered_bits()) else return
  terms = Terms { ..usual, target, start, low, high, evaluations: 120 }
  if terms.flaw() is not none or results.is_empty() { return }
  var count = 0
  _ = run(terms, _ => {
    count += 1
    results[count % results.size]
  })
}

test "the rules hold for noise of any size, within limits of any size" {
  var rng = random.new(each(0..200))
  for _ in 0..5 {
    size = 10.0.powi(rng.below(617) - 308)
    (low, start, high) = draw_range(edit rng, size)
    noise = 10.0.powi(rng.below(617) - 308)
    bias = rng.float()
    terms = Terms { ..usual, start, low, high, tolerance: 0.0, evaluations: 100 }
    tried =
      run(terms, _ => if rng.below(4) == 0 { error } else { (rng.float() - bias) * noise }).tried
    expect tried.size == 100
  }
}
