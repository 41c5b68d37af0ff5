import ./goal { Terms }

const usual = Terms {
  target: 0.0,
  start: 1.0,
  low: -1e6,
  high: 1e6,
  tolerance: 1e-9,
  evaluations: 200,
}

const unlimited = Terms { ..usual, low: F64.min_value(), high: F64.max_value() }

data Run { tried: List<F64>, end: Step }

// Plays the caller, and checks the rules that hold for every search.
fn run(terms: Terms, formula: fn(F64) -> F64) -> Run {
  var search = Search(Goal(terms)), tried = List<F64>()
  loop {
    input = search.input
    expect terms.low <= input <= terms.high
    expect not tried.has(input)
    tried.push(input)
    expect tried.size <= terms.evaluations

    value = formula(input)
    step = search.advance(value)
    expect (step is :found(_)) == ((value - terms.target).abs() <= terms.tolerance)
    if step is :found(answer) {
      expect answer == Answer { input, value, evaluations: tried.size }
    }

    :continues(next) = step else return Run { tried, end: step }
    search = next
  }
}

test "a start that meets the target is the answer" {
  expect run(usual, x => x - 1.0).end == :found(Answer { input: 1.0, value: 0.0, evaluations: 1 })
}

test "on level ground the search widens to each side in turn" {
  tried = run(Terms { ..usual, start: 100.0 }, _ => 1.0).tried
  expect tried[..7] == [100.0, 110.0, 90.0, 120.0, 80.0, 140.0, 60.0]
}

test "on a slope the search widens toward the target" {
  expect run(Terms { ..usual, start: 100.0 }, x => x - 20.0).tried[..5]
    == [100.0, 110.0, 90.0, 80.0, 60.0]
}

test "any limits are reached from any start within fifty evaluations" {
  start = each(0.0, 5e-324, -1e-300, 1.0, 1e300, F64.max_value(), F64.min_value())
  tried = run(Terms { ..unlimited, start, evaluations: 50 }, _ => 1.0).tried
  expect tried.has(F64.min_value()) and tried.has(F64.max_value())
}

test "a search stops at its count of evaluations" {
  evaluations = each(1, 2, 7)
  expect run(Terms { ..usual, evaluations }, _ => 1.0).tried.size == evaluations
}

test "equal limits leave one input to try" {
  expect run(Terms { ..usual, low: 1.0, high: 1.0 }, _ => 1.0).tried == [1.0]
}
