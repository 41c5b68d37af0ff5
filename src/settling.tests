import random
import ./caller { run }
import ./calls { error, random_steps, usual, whole }
import ./goal { Terms }
import ./lines { ending, play }

fn balance(month: F64) -> F64 { max(0.0, 10_000.0 - 240.0 * month) }

test "the first month in which a loan is paid off is found, or the last" {
  months = "target=0 start=120 low=1 high=480 step=1"
  (tries, line) = play("{months} prefer=lowest", balance)
  expect tries.has("41") and tries.size <= 25
  expect line == "found a input=42 value=0 evaluations={tries.size} settled=yes\n"
  expect ending("{months} prefer=lowest evaluations={tries.size}", balance) == line
  expect ending("{months} prefer=lowest evaluations=1", balance)
    == "found a input=120 value=0 evaluations=1 settled=no\n"

  (rising, last) = play("{months} prefer=highest", balance)
  expect last == "found a input=480 value=0 evaluations={rising.size} settled=yes\n"
  expect ending(months, balance) == "found a input=120 value=0 evaluations=1\n"
}

test "either end of the bottom stair is settled" {
  (prefer, count) = each(("lowest", 805), ("highest", 816))
  call = "target=0 start=100 low=0 high=1e6 step=1 prefer={prefer}"
  expect ending(call, x => ((x / 12.0).ceil() - 68.0).abs())
    == "found a input={count} value=0 evaluations=49 settled=yes\n"
}

// Expects this answer, settled, in at most `budget` evaluations.
fn expect_settled(terms: Terms, input: F64, budget: Int, formula: fn(F64) -> F64) {
  end = run(terms, formula).end
  expect end is :found(answer) and answer.input == input and answer.settled == true
  expect end is :found(answer) and answer.evaluations <= budget
}

test "a lone answer is settled by one more evaluation" {
  plain = run(whole, x => x.powi(3) - 8e9).tried
  prefer = each(Preference.all)
  expect_settled(Terms { ..whole, prefer }, 2000.0, plain.size + 1, x => x.powi(3) - 8e9)
}

test "on a smooth curve, either end of a long run of answers is soon settled" {
  terms = Terms { ..usual, start: 10.0, tolerance: 75.0, step: 0.0001 }
  expect_settled(Terms { ..terms, prefer: :lowest }, 18.0278, 15, x => x * x - 400.0)
  expect_settled(Terms { ..terms, prefer: :highest }, 21.7944, 15, x => 400.0 - x * x)
}

test "an error just beyond an answer settles it" {
  terms = Terms { ..whole, start: 100.0, prefer: :lowest }
  expect_settled(terms, 42.0, 20, x => if x < 42.0 { error } else { 0.0 })
}

test "with a preference, the rules hold for noise that often meets the target" (seed: u64) {
  var rng = random.new(seed)
  terms = Terms {
    ..random_steps(edit rng),
    tolerance: rng.float() / 2.0,
    evaluations: 1 + rng.below(60),
    prefer: rng.choice(Preference.all),
  }

  _ = run(terms, _ => if rng.below(4) == 0 { error } else { rng.float() - 0.3 })
}
