import random
import ./caller { Run, run }
import ./calls { draw_range, error, margin, usual }
import ./goal { Terms }
import ./lines { ending, play, reply_to }
import ./search { Progress }
import ./session { Session }

test "a price and a rate lose their stray digits" {
  price = "target=0 start=28 low=0 high=1000"
  (tries, line) = play(price, margin)
  expect line
    == "found a input=12.000000010888881 value={margin(12.000000010888881)} evaluations={tries.size}\n"
  expect play("{price} decimals=2", margin)
    == (tries + ["12"], "found a input=12 value=0 evaluations={tries.size + 1} rounded=yes\n")

  rate = ending(
    "target=11449 start=0.05 low=0 high=1 tolerance=0.005 decimals=4",
    x => 10_000.0 * (1.0 + x).powi(2),
  )
  expect rate.starts_with("found a input=0.07 ") and rate.ends_with(" rounded=yes\n")
}

test "an answer that has few enough places is given as it is" {
  expect ending("target=0 start=10 low=0 high=100 decimals=2", x => (x - 4.0) * 800.0 - 6000.0)
    == "found a input=11.5 value=0 evaluations=4 rounded=yes\n"
  expect ending("target=0 start=1e21 low=0 high=1e22 decimals=9", _ => 0.0)
    == "found a input=1e+21 value=0 evaluations=1 rounded=yes\n"
  expect ending("target=0 start=-0 low=-9 high=9 decimals=0", _ => 0.0)
    == "found a input=0 value=0 evaluations=1 rounded=yes\n"
}

test "an answer that exploring finds is rounded too" {
  expect ending("target=0 start=1 low=0 high=10000 decimals=2", x => (round(x, 2) - 19.99).abs())
    == "found a input=19.99 value=0 evaluations=54 rounded=yes\n"
  expect ending("target=0 start=1e-99 low=0 high=1e6 decimals=2", margin)
    == "found a input=12 value=0 evaluations=33 rounded=yes\n"
}

test "a half goes away from zero, and zero has no sign" {
  (more, input) = each(
    ("start=1.005 decimals=2", "1.01"),
    ("start=-2.5 decimals=0", "-3"),
    ("start=-0.004 decimals=2", "0"),
  )
  expect ending("target=0 low=-9 high=9 {more}", _ => 0.0)
    == "found a input={input} value=0 evaluations=2 rounded=yes\n"
}

test "an answer isn't rounded across a jump, or past a limit" {
  call = "target=0 start=99.996 low=0 decimals=2"
  expect ending("{call} high=1000", x => if x < 100.0 { 0.0 } else { 15.0 })
    == "found a input=99.996 value=0 evaluations=2 rounded=no\n"
  expect ending("{call} high=99.999", _ => 0.0)
    == "found a input=99.996 value=0 evaluations=1 rounded=no\n"
}

test "the numbers in a diagnosis aren't rounded" {
  expect ending("target=107 start=50 low=0 high=1000 decimals=2", x => if x < 100.0 {
    x
  } else {
    x + 15.0
  })
    == "failed a jump from=99.99999999999999 to=100 closest=99.99999999999999"
      + " value=99.99999999999999 evaluations=200\n"
}

test "decimals that can't be used are refused" {
  (more, flaw) = each(
    ("decimals=10", "bad_decimals"),
    ("decimals=-1", "bad_decimals"),
    ("decimals=2 step=0.01", "bad_decimals"),
    ("decimals=10 step=0", "bad_step"),
  )
  var session = Session(0)
  expect reply_to(edit session, "seek r target=0 start=1 low=0 high=9 {more}")
    == "refused r {flaw}\n"
}

const to_cents = Terms { ..usual, start: 1.004, tolerance: 0.5, decimals: 2 }

fn in_full(evaluations: Int) -> Progress {
  :found(Answer { input: 1.004, value: 0.25, evaluations, rounded: false })
}

test "a rounded input is evaluated, and given with its own result" {
  Run { tried, end } = run(to_cents, x => if x == 1.0 { -0.5 } else { 0.25 })
  expect tried == [1.004, 1.0]
  expect end == :found(Answer { input: 1.0, value: -0.5, evaluations: 2, rounded: true })
}

test "an input with few enough places needs no more evaluations" {
  expect run(Terms { ..to_cents, decimals: each(3, 9), evaluations: each(1, 200) }, _ => 0.25).end
    == :found(Answer { input: 1.004, value: 0.25, evaluations: 1, rounded: true })
}

test "an answer is given in full if its rounded input misses or fails" {
  result = each(0.5000000000000001, -9.0, error, F64.infinity())
  terms = Terms { ..to_cents, evaluations: each(2, 200) }
  expect run(terms, x => if x == 1.0 { result } else { 0.25 }).end == in_full(2)
}

test "an answer is given in full if its rounded input can't be asked for" {
  terms = each(
    Terms { ..to_cents, low: 1.001 },
    Terms { ..to_cents, low: 1.004, high: 1.004 },
    Terms { ..to_cents, evaluations: 1 },
  )
  expect run(terms, _ => 0.25).end == in_full(1)
}

test "a rounded input that has already missed isn't asked for again" {
  result = each(9.0, error)
  expect run(Terms { ..usual, decimals: 0 }, x => if x == 1.0 { result } else { 0.0 }).end
    == :found(Answer { input: 1.1, value: 0.0, evaluations: 2, rounded: false })
}

test "decimals change no diagnosis, and add at most one try to an answer" (seed: u64) {
  var rng = random.new(seed)
  size = 10.0.powi(rng.below(24) - 11)
  (low, start, high) = draw_range(edit rng, size)
  terms = Terms {
    ..usual,
    start,
    low,
    high,
    tolerance: rng.float() / 4.0,
    evaluations: 1 + rng.below(12),
  }

  places = rng.below(10)
  [plain, asked] = [terms, Terms { ..terms, decimals: places }].map(call => {
    var noise = random.new(seed +% 1)
    run(call, _ => if noise.below(4) == 0 { error } else { noise.float() - 0.3 })
  }) else panic("two")

  :found(full) = plain.end else {
    expect asked == plain
    return
  }

  short = round(full.input, places)
  expect asked.tried == plain.tried or asked.tried == plain.tried + [short]
  expect asked.end is :found(answer)
    and if answer.rounded == true {
      answer.input == short
    } else {
      answer == Answer { ..full, evaluations: asked.tried.size, rounded: false }
    }
}
