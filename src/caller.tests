// A caller for the tests of one search. It keeps its own record and its own model of README.md's
// rules, and checks every search against them. Keep that model apart from the code that it checks.
import ./answer { Answer }
import ./decimals { round }
import ./diagnosis { Diagnosis, Reason }
import ./goal { Goal, Terms }
import ./samples { Gap, Sample }
import ./search { Progress, Search }

pub data Run { tried: List<F64>, end: Progress }

// Plays the caller, and checks the rules that hold for every search.
pub fn run(terms: Terms, formula: fn(F64) -> F64) -> Run {
  var search = Search(Goal(terms)), tried = List<F64>(), values = List<(F64, F64)>()
  loop {
    input = search.input
    expect terms.low <= input <= terms.high
    if terms.step is some(step) {
      expect input.bits() == multiple(step, index_of(step, input)).bits()
    }

    expect not tried.has(input)
    tried.push(input)
    expect tried.size <= terms.evaluations

    value = formula(input)
    if value.is_finite() { values.push((input, value)) }
    progress = search.advance(value)
    best = best_answer(terms, tried, values)
    is_over = best is some(answer)
      and ((answer.settled != false and not awaits_rounding(terms, tried, answer))
        or tried.size == terms.evaluations)
    expect (progress is :found(_)) == is_over
    if progress is :found(answer) { expect answer == best }
    expect (progress is :failed(Diagnosis { reason: :between_steps(_, _), .. }))
      == (best is none and not step_pairs(terms, values).is_empty())
    if progress is :failed(diagnosis) { expect_true(diagnosis, terms, tried, values) }
    :continues(next) = progress else return Run { tried, end: progress }
    search = next
  }
}

pub fn reason(terms: Terms, formula: fn(F64) -> F64) -> Reason? {
  if run(terms, formula).end is :failed(diagnosis) { diagnosis.reason } else { none }
}

// Expects an answer near `root`, in at most `budget` evaluations.
pub fn expect_root(terms: Terms, root: F64, budget: Int, formula: fn(F64) -> F64) {
  end = run(terms, formula).end
  expect end is :found(answer) and answer.input.is_near(root, root.abs() * 1e-4)
  expect end is :found(answer) and answer.evaluations <= budget
}

// Returns how the call ends, and how its mirror image does.
pub fn ends_both_ways(terms: Terms, formula: fn(F64) -> F64) -> [Progress; 2] {
  mirrored = Terms { ..terms, start: -terms.start, low: -terms.high, high: -terms.low }
  [run(terms, formula).end, run(mirrored, x => formula(-x)).end]
}

pub fn expect_found_both_ways(terms: Terms, formula: fn(F64) -> F64) {
  for end in ends_both_ways(terms, formula) { expect end is :found(_) }
}

// Returns the answer to the call and to its mirror image, whose input is turned back to match.
pub fn answers_both_ways(terms: Terms, formula: fn(F64) -> F64) -> [Answer; 2] {
  [:found(given), :found(mirrored)] = ends_both_ways(terms, formula) else panic("no answer")
  [given, Answer { ..mirrored, input: -mirrored.input }]
}

// Returns the answer so far, from the caller's own record.
fn best_answer(terms: Terms, tried: [F64], values: [(F64, F64)]) -> Answer? {
  answers = values.filter(((_, value)) => (value - terms.target).abs() <= terms.tolerance)
  if terms.decimals is some(places) {
    first = try answers.first()
    short = answers.first_where(((input, _)) => input == round(first.0, places))
    (input, value) = short else first
    return Answer { input, value, evaluations: tried.size, rounded: short is not none }
  }

  direction = if terms.prefer == :highest { 1 } else { -1 }
  (input, value) = try answers.max_by(((input, _)) => input * F64(direction))
  settled = terms.prefer.map(
    _ => is_at_limit(terms, input, direction) or tried.has(beside(terms, input, direction))
  )
  Answer { input, value, evaluations: tried.size, settled }
}

fn awaits_rounding(terms: Terms, tried: [F64], answer: Answer) -> Bool {
  short = round(answer.input, terms.decimals else return false)
  answer.rounded == false and terms.low <= short <= terms.high and not tried.has(short)
}

// The caller's own idea of a step's multiples, which it works out in decimal.
pub fn multiple(step: F64, index: Int) -> F64 {
  (digits, exponent) = step.decimal_digits() else panic("not finite")
  F64.from_decimal(digits * index, exponent)
}

pub fn index_of(step: F64, input: F64) -> Int {
  (input / step).round().to_int() else panic("too far")
}

// Whether there's no allowed input beyond this one, in a direction that's -1 or 1.
fn is_at_limit(terms: Terms, input: F64, direction: Int) -> Bool {
  not (terms.low <= beside(terms, input, direction) <= terms.high)
}

fn beside(terms: Terms, input: F64, direction: Int) -> F64 {
  step = terms.step else return input.nextafter(F64(direction) * F64.infinity())
  multiple(step, index_of(step, input) + direction)
}

// Returns the neighboring allowed inputs that have results on opposite sides, lowest first.
fn step_pairs(terms: Terms, values: [(F64, F64)]) -> List<[(F64, F64); 2]> {
  if terms.step is none { return [] }
  sorted = values.sorted_by(((input, _)) => input)
  List
    .filled_by(max(sorted.size - 1, 0), at => [sorted[at], sorted[at + 1]])
    .filter(
      ([a, b]) => (a.1 < terms.target) != (b.1 < terms.target) and beside(terms, a.0, 1) == b.0
    )
}

// Checks a diagnosis against the caller's own record, in the words of README.md.
fn expect_true(diagnosis: Diagnosis, terms: Terms, tried: [F64], values: [(F64, F64)]) {
  expect diagnosis.evaluations == tried.size
  expect (diagnosis.reason is :all_errors) == values.is_empty()
  expect (diagnosis.closest is none) == values.is_empty()
  if diagnosis.closest is some(Sample { input, value: some(value), .. }) {
    expect values.has((input, value))
    expect values.all(((_, other)) => (other - terms.target).abs() >= (value - terms.target).abs())
    expect not values.any(
      ((_, other)) => min(value, terms.target) < other < max(value, terms.target)
    )
  }

  under = values.filter(((_, value)) => value < terms.target).map(((input, _)) => input)
  over = values.filter(((_, value)) => value > terms.target).map(((input, _)) => input)
  match diagnosis.reason {
    :between_steps(from, to) => {
      [a, b] = step_pairs(terms, values).min_by(pair => nearest_crossing(terms, pair) else 0.0)
        else panic("there's no such pair")
      expect from.input == a.0 and from.value == a.1 and to.input == b.0 and to.value == b.1
    }
    :jump(Gap { low, high })
        | :errors_at_crossing(Gap { low, high })
        | :still_closing(Gap { low, high }) => {
      expect low < high
      expect (under.has(low) and over.has(high)) or (over.has(low) and under.has(high))
      expect not values.any(((input, _)) => low < input < high)
      expect (diagnosis.reason is :jump(_)) == (beside(terms, low, 1) == high)
      expect (diagnosis.reason is :errors_at_crossing(_)) == tried.any(input => low < input < high)
      expect nearest_crossing(terms, values.filter(((input, _)) => low <= input <= high))
        == nearest_crossing(terms, values)
    }
    :no_crossing | :still_widening => {
      expect under.is_empty() or over.is_empty()
      expect (diagnosis.reason is :no_crossing)
        == [-1, 1].all(way => tried.any(input => is_at_limit(terms, input, way)))
    }
    :all_errors => {}
  }
}

// Returns how near the target the values come, among those at either end of a crossing.
fn nearest_crossing(terms: Terms, values: [(F64, F64)]) -> F64? {
  offsets = values.sorted_by(((input, _)) => input).map(((_, value)) => value - terms.target)
  var misses = List<F64>()
  for at in 1..offsets.size {
    if offsets[at - 1].sign() != offsets[at].sign() {
      misses.extend([offsets[at - 1].abs(), offsets[at].abs()])
    }
  }

  misses.min()
}
