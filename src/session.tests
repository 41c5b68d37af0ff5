import ./calls { margin }
import ./decimals { round }
import ./lines { ending, play, reply_to }
import ./protocol

const terms = "target=5 start=10 low=0 high=100"

fn Session.say(edit self, line: Str) -> Text { reply_to(edit self, line) }

test "searches are answered in any order" {
  var session = Session(0)
  expect session.say("seek a {terms}") == "try a 1 10\n"
  expect session.say("seek b {terms} evaluations=2") == "try b 2 10\n"
  expect session.say("error b 2") == "try b 3 11\n"
  expect session.say("value a 1 5") == "found a input=10 value=5 evaluations=1\n"
  expect session.say("value b 3 nan") == "failed b all_errors evaluations=2\n"
}

test "a name in use is refused, and its search goes on" {
  var session = Session(0)
  _ = session.say("seek a {terms}")
  expect session.say("seek a target=1 start=1 low=1 high=1") == "refused a name_in_use\n"
  expect session.say("value a 1 5") == "found a input=10 value=5 evaluations=1\n"
}

test "a flaw in the terms is named before any trouble with the name" {
  var session = Session(0)
  expect session.say("seek a target=0 start=1 low=0 high=9") == "try a 1 1\n"
  expect session.say("seek a target=0 start=10 low=0 high=9") == "refused a start_outside_limits\n"
  expect session.say("seek x/y target=0 start=1 low=0 high=9 decimals=10")
    == "refused x/y bad_decimals\n"
  expect session.say("value a 1 0") == "found a input=1 value=0 evaluations=1\n"
}

test "a repeated result isn't taken for the next input's" {
  var session = Session(0)
  _ = session.say("seek a {terms}")
  expect session.say("value a 1 0") == "try a 2 11\n"
  expect session.say("value a 1 5") == "ignored a\n"
}

test "a late result doesn't reach a new search with the same name" {
  var session = Session(0)
  _ = session.say("seek a {terms}")
  expect session.say("cancel a") == "failed a canceled evaluations=0\n"
  expect session.say("cancel a") == "ignored a\n"
  expect session.say("seek a {terms}") == "try a 2 10\n"
  expect session.say("value a 1 5") == "ignored a\n"
}

test "a call over the quota is refused at once, until a search ends" {
  var session = Session(0)
  for i in 0..1000 { expect session.say("seek s{i} {terms}").starts_with("try ") }
  expect session.say("seek extra {terms}") == "refused extra busy\n"
  _ = session.say("cancel s7")
  expect session.say("seek extra {terms}") == "try extra 1001 10\n"
}

test "a diagnosis says where the crossing is, and what came closest" {
  var session = Session(0)
  _ = session.say("seek a {terms} evaluations=2")
  _ = session.say("value a 1 4")
  expect session.say("value a 2 7")
    == "failed a still_closing from=10 to=11 closest=10 value=4 evaluations=2\n"
}

test "the caller is told why each kind of formula had no answer" {
  expect ending(terms, x => if x < 20.0 { 3.0 } else { 9.0 })
    == "failed a jump from=19.999999999999996 to=20 closest=0 value=3 evaluations=200\n"
  only_upward = "target=5 start=10 low=10 high=100 evaluations=3"
  expect ending(only_upward, x => if x == 11.0 { F64.nan() } else { x - 6.5 })
    == "failed a errors_at_crossing from=10 to=12 closest=12 value=5.5 evaluations=3\n"
  expect ending("{terms} evaluations=3", x => x - 50.0)
    == "failed a still_widening closest=12 value=-38 evaluations=3\n"
  expect ending(terms, x => x + 6.0) == "failed a no_crossing closest=0 value=6 evaluations=200\n"
  expect ending(terms, _ => F64.infinity()) == "failed a all_errors evaluations=200\n"
}

test "the closest result is named even when the target dwarfs them all" {
  expect ending("target=1e20 start=10 low=0 high=100", x => x)
    == "failed a no_crossing closest=100 value=100 evaluations=200\n"
}

test "a search that holds an answer is stopped like any other, and passes on no terms" {
  var session = Session(0)
  expect session.say("seek a target=0 start=5 low=0 high=9 step=1 prefer=lowest") == "try a 1 5\n"
  expect session.say("value a 1 0").starts_with("try a 2 ")
  expect session.say("seek a/b target=0 start=0.5 low=0 high=1") == "try a/b 3 0.5\n"
  expect protocol.lines(session.endings(:shutdown))
    == "failed a/b shutdown evaluations=0\nfailed a shutdown evaluations=1\n"
  expect session.say("cancel a")
    == "failed a/b abandoned evaluations=0\nfailed a canceled evaluations=1\n"
}

test "a nested search that holds an answer is abandoned with its evaluation" {
  var session = Session(0)
  _ = session.say("seek a {terms}")
  _ = session.say("seek a/b {terms} step=1 prefer=highest")
  expect session.say("value a/b 2 5").starts_with("try a/b 3 ")
  expect session.say("value a 1 5")
    == "failed a/b abandoned evaluations=1\nfound a input=10 value=5 evaluations=1\n"
}

test "an answer that exploring finds is rounded too" {
  expect ending("target=0 start=1 low=0 high=10000 decimals=2", x => (round(x, 2) - 19.99).abs())
    == "found a input=19.99 value=0 evaluations=54 rounded=yes\n"
  expect ending("target=0 start=1e-99 low=0 high=1e6 decimals=2", margin)
    == "found a input=12 value=0 evaluations=33 rounded=yes\n"
}

test "a price and a rate lose their stray digits" {
  price = "target=0 start=28 low=0 high=1000"
  (tries, line) = play(price, margin)
  expect line
    == "found a input=12.000000010888881 value={margin(12.000000010888881)} evaluations={tries.size}\n"
  expect play("{price} decimals=2", margin)
    == (tries + ["12"], "found a input=12 value=0 evaluations={tries.size + 1} rounded=yes\n")

  rate = ending(
    "target=11449 start=0.05 low=0 high=1 tolerance=0.005 decimals=4",
    x => 10_000.0 * (1.0 + x).powi(2),
  )
  expect rate.starts_with("found a input=0.07 ") and rate.ends_with(" rounded=yes\n")
}

test "an answer that has few enough places is given as it is" {
  expect ending("target=0 start=10 low=0 high=100 decimals=2", x => (x - 4.0) * 800.0 - 6000.0)
    == "found a input=11.5 value=0 evaluations=4 rounded=yes\n"
  expect ending("target=0 start=1e21 low=0 high=1e22 decimals=9", _ => 0.0)
    == "found a input=1e+21 value=0 evaluations=1 rounded=yes\n"
  expect ending("target=0 start=-0 low=-9 high=9 decimals=0", _ => 0.0)
    == "found a input=0 value=0 evaluations=1 rounded=yes\n"
}

test "a half goes away from zero, and zero has no sign" {
  (more, input) = each(
    ("start=1.005 decimals=2", "1.01"),
    ("start=-2.5 decimals=0", "-3"),
    ("start=-0.004 decimals=2", "0"),
  )
  expect ending("target=0 low=-9 high=9 {more}", _ => 0.0)
    == "found a input={input} value=0 evaluations=2 rounded=yes\n"
}

test "an answer isn't rounded across a jump, or past a limit" {
  call = "target=0 start=99.996 low=0 decimals=2"
  expect ending("{call} high=1000", x => if x < 100.0 { 0.0 } else { 15.0 })
    == "found a input=99.996 value=0 evaluations=2 rounded=no\n"
  expect ending("{call} high=99.999", _ => 0.0)
    == "found a input=99.996 value=0 evaluations=1 rounded=no\n"
}

test "the numbers in a diagnosis aren't rounded" {
  expect ending("target=107 start=50 low=0 high=1000 decimals=2", x => if x < 100.0 {
    x
  } else {
    x + 15.0
  })
    == "failed a jump from=99.99999999999999 to=100 closest=99.99999999999999"
      + " value=99.99999999999999 evaluations=200\n"
}

test "a nested search doesn't inherit decimals" {
  var session = Session(0)
  expect session.say("seek a target=0 start=5 low=0 high=9 decimals=0") == "try a 1 5\n"
  expect session.say("seek a/b target=0 start=0.25 low=0 high=1") == "try a/b 2 0.25\n"
  expect session.say("value a/b 2 0") == "found a/b input=0.25 value=0 evaluations=1\n"
  expect session.say("value a 1 0") == "found a input=5 value=0 evaluations=1 rounded=yes\n"
}

test "the try of a rounded input is like any other" {
  var session = Session(0)
  _ = session.say("seek a target=0 start=5.25 low=0 high=9 decimals=0")
  expect session.say("value a 1 0") == "try a 2 5\n"
  expect session.say("value a 1 0") == "ignored a\n"
  expect session.say("seek a/b {terms}") == "try a/b 3 10\n"
  expect protocol.lines(session.endings(:shutdown))
    == "failed a/b shutdown evaluations=0\nfailed a shutdown evaluations=1\n"

  (request, reply) = each(
    ("value a 2 0", "found a input=5 value=0 evaluations=2 rounded=yes"),
    ("error a 2", "found a input=5.25 value=0 evaluations=2 rounded=no"),
    ("cancel a", "failed a canceled evaluations=1"),
  )
  expect session.say(request) == "failed a/b abandoned evaluations=0\n{reply}\n"
}

test "decimals that can't be used are refused" {
  (more, flaw) = each(
    ("decimals=10", "bad_decimals"),
    ("decimals=-1", "bad_decimals"),
    ("decimals=2 step=0.01", "bad_decimals"),
    ("decimals=10 step=0", "bad_step"),
  )
  var session = Session(0)
  expect session.say("seek r target=0 start=1 low=0 high=9 {more}") == "refused r {flaw}\n"
}

test "a search nests in one that's open, one at a time" {
  var session = Session(0)
  expect session.say("seek a/b {terms}") == "refused a/b no_parent\n"
  _ = session.say("seek a {terms}")
  expect session.say("seek a/b/c {terms}") == "refused a/b/c no_parent\n"
  expect session.say("seek a/b {terms}") == "try a/b 2 10\n"
  expect session.say("seek a/b {terms}") == "refused a/b name_in_use\n"
  expect session.say("seek a/c {terms}") == "refused a/c parent_busy\n"
  expect session.say("value a/b 2 5") == "found a/b input=10 value=5 evaluations=1\n"
  expect session.say("seek a/c {terms}") == "try a/c 3 10\n"
}

test "nested searches end with the evaluation that they serve" {
  var session = Session(0)
  for name in ["a", "a/b", "a/b/c"] { _ = session.say("seek {name} {terms}") }
  expect session.say("value a 2 0") == "ignored a\n"

  (request, reply) =
    each(("value a 1 0", "try a 4 11"), ("cancel a", "failed a canceled evaluations=0"))
  expect session.say(request)
    == "failed a/b/c abandoned evaluations=0\nfailed a/b abandoned evaluations=0\n{reply}\n"
  expect session.say("value a/b 2 5") == "ignored a/b\n"
}

test "a cell's error abandons the searches that are nested in its own, and no others" {
  var session = Session(0)
  expect session.say("seek a target=0 start=1 low=0 high=9") == "try a 1 1\n"
  expect session.say("seek a/b target=0 start=2 low=0 high=9") == "try a/b 2 2\n"
  expect session.say("seek c target=0 start=3 low=0 high=9") == "try c 3 3\n"
  expect session.say("value a 1 #N/A") == "failed a/b abandoned evaluations=0\ntry a 4 1.1\n"
  expect session.say("value a/b 2 0") == "ignored a/b\n"
  expect session.say("value c 3 0") == "found c input=3 value=0 evaluations=1\n"
}

test "on a full connection, every search can still nest to the full depth" {
  var session = Session(0)
  for depth in 0..16 {
    for i in 0..1000 {
      expect session.say("seek s{i}{"/n".repeat(depth)} {terms}").starts_with("try ")
    }
  }

  expect session.say("seek s0{"/n".repeat(16)} {terms}").ends_with(" too_deep\n")
  expect session.say("seek extra {terms}") == "refused extra busy\n"
}

// With few names and results, random moves often meet.
table Name | text: Str {
  a        | "a"
  b        | "b"
  a_x      | "a/x"
  a_y      | "a/y"
  a_x_z    | "a/x/z"
  b_x      | "b/x"
}

table Outcome | value: F64? {
  under       | 4.0
  over        | 6.0
  near        | 5.25
  error       | none
}

type Move = seek(Name) | answer(Name, Outcome) | answer_late(Name, u8) | cancel(Name)

// All that a caller knows of one of its searches, from the lines that it has seen.
data Asked { ticket: Int, input: F64, count: Int }

test "a caller's own record agrees with every reply" (moves: List<Move>) {
  call = Terms { target: 5.0, start: 10.0, low: 0.0, high: 11.5, tolerance: 0.25, evaluations: 4 }
  var session = Session(0), open = Map<Text, Asked>(), tickets = Set<Int>()
  for move in moves {
    request: Request = match move {
      :seek(name) => :seek(name.text, call)
      :answer(name, outcome) =>
        :result(name.text, open.get(name.text)?.ticket else 0, outcome.value)
      :answer_late(name, age) => :result(name.text, tickets.size - age % 4, 5.0)
      :cancel(name) => :cancel(name.text)
    }

    replies = session.handle(request)
    expect not replies.is_empty()
    for reply in replies {
      match reply {
        :evaluate(name, ticket, input) => {
          count = (open.get(name)?.count else 0) + 1
          expect tickets.add(ticket) and 0.0 <= input <= 11.5 and count <= 4
          open[name] = Asked { ticket, input, count }
        }
        :found(name, answer) => {
          asked = open.swap_remove(name) else panic("{name} isn't open")
          expect request == :result(name, asked.ticket, answer.value)
          expect answer.input == asked.input and answer.evaluations == asked.count
          expect 4.75 <= answer.value <= 5.25
        }
        :failed(name, _) => expect open.swap_remove(name)?.count == 4
        :stopped(name, _, evaluations) => expect open.swap_remove(name)?.count == evaluations + 1
        :ignored(name) => {
          expect if request is :result(_, ticket, _) {
            open.get(name)?.ticket != ticket
          } else {
            not open.has(name)
          }
        }
        :refused(name, refusal) => {
          parent = name.cut_last('/').0
          expect match refusal {
            :name_in_use => open.has(name)
            :no_parent => not open.has(parent)
            :parent_busy => open.any((other, _) => other.starts_with("{parent}/"))
            :busy | :too_deep => false
          }
        }
        :invalid(_, _) | :pong => panic("nothing asked for that")
      }
    }

    expect open.all((name, _) => open.has(name.cut_last('/').0))
  }

  for reply in session.endings(:shutdown) {
    :stopped(name, :shutdown, _) = reply else panic("not an ending")
    expect open.swap_remove(name) is not none
  }

  expect open.is_empty()
}
