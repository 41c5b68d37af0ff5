import ./lines { reply_to }
import ./protocol

const terms = "target=5 start=10 low=0 high=100"

fn Session.say(edit self, line: Str) -> Text { reply_to(edit self, line) }

test "searches are answered in any order" {
  var session = Session(0)
  expect session.say("seek a {terms}") == "try a 1 10\n"
  expect session.say("seek b {terms} evaluations=2") == "try b 2 10\n"
  expect session.say("error b 2") == "try b 3 11\n"
  expect session.say("value a 1 5") == "found a input=10 value=5 evaluations=1\n"
  expect session.say("value b 3 nan") == "failed b all_errors evaluations=2\n"
}

test "a name in use is refused, and its search goes on" {
  var session = Session(0)
  _ = session.say("seek a {terms}")
  expect session.say("seek a target=1 start=1 low=1 high=1") == "refused a name_in_use\n"
  expect session.say("value a 1 5") == "found a input=10 value=5 evaluations=1\n"
}

test "a flaw in the terms is named before any trouble with the name" {
  var session = Session(0)
  expect session.say("seek a target=0 start=1 low=0 high=9") == "try a 1 1\n"
  expect session.say("seek a target=0 start=10 low=0 high=9") == "refused a start_outside_limits\n"
  expect session.say("seek x/y target=0 start=1 low=0 high=9 decimals=10")
    == "refused x/y bad_decimals\n"
  expect session.say("value a 1 0") == "found a input=1 value=0 evaluations=1\n"
}

test "a repeated result isn't taken for the next input's" {
  var session = Session(0)
  _ = session.say("seek a {terms}")
  expect session.say("value a 1 0") == "try a 2 11\n"
  expect session.say("value a 1 5") == "ignored a\n"
}

test "a late result doesn't reach a new search with the same name" {
  var session = Session(0)
  _ = session.say("seek a {terms}")
  expect session.say("cancel a") == "failed a canceled evaluations=0\n"
  expect session.say("cancel a") == "ignored a\n"
  expect session.say("seek a {terms}") == "try a 2 10\n"
  expect session.say("value a 1 5") == "ignored a\n"
}

test "a call over the quota is refused at once, until a search ends" {
  var session = Session(0)
  for i in 0..1000 { expect session.say("seek s{i} {terms}").starts_with("try ") }
  expect session.say("seek extra {terms}") == "refused extra busy\n"
  _ = session.say("cancel s7")
  expect session.say("seek extra {terms}") == "try extra 1001 10\n"
}

test "a diagnosis says where the crossing is, and what came closest" {
  var session = Session(0)
  _ = session.say("seek a {terms} evaluations=2")
  _ = session.say("value a 1 4")
  expect session.say("value a 2 7")
    == "failed a still_closing from=10 to=11 closest=10 value=4 evaluations=2\n"
}

test "a search nests in one that's open, one at a time" {
  var session = Session(0)
  expect session.say("seek a/b {terms}") == "refused a/b no_parent\n"
  _ = session.say("seek a {terms}")
  expect session.say("seek a/b/c {terms}") == "refused a/b/c no_parent\n"
  expect session.say("seek a/b {terms}") == "try a/b 2 10\n"
  expect session.say("seek a/b {terms}") == "refused a/b name_in_use\n"
  expect session.say("seek a/c {terms}") == "refused a/c parent_busy\n"
  expect session.say("value a/b 2 5") == "found a/b input=10 value=5 evaluations=1\n"
  expect session.say("seek a/c {terms}") == "try a/c 3 10\n"
}

test "nested searches end with the evaluation that they serve" {
  var session = Session(0)
  for name in ["a", "a/b", "a/b/c"] { _ = session.say("seek {name} {terms}") }
  expect session.say("value a 2 0") == "ignored a\n"

  (request, reply) =
    each(("value a 1 0", "try a 4 11"), ("cancel a", "failed a canceled evaluations=0"))
  expect session.say(request)
    == "failed a/b/c abandoned evaluations=0\nfailed a/b abandoned evaluations=0\n{reply}\n"
  expect session.say("value a/b 2 5") == "ignored a/b\n"
}

test "a cell's error abandons the searches that are nested in its own, and no others" {
  var session = Session(0)
  expect session.say("seek a target=0 start=1 low=0 high=9") == "try a 1 1\n"
  expect session.say("seek a/b target=0 start=2 low=0 high=9") == "try a/b 2 2\n"
  expect session.say("seek c target=0 start=3 low=0 high=9") == "try c 3 3\n"
  expect session.say("value a 1 #N/A") == "failed a/b abandoned evaluations=0\ntry a 4 1.1\n"
  expect session.say("value a/b 2 0") == "ignored a/b\n"
  expect session.say("value c 3 0") == "found c input=3 value=0 evaluations=1\n"
}

test "on a full connection, every search can still nest to the full depth" {
  var session = Session(0)
  for depth in 0..16 {
    for i in 0..1000 {
      expect session.say("seek s{i}{"/n".repeat(depth)} {terms}").starts_with("try ")
    }
  }

  expect session.say("seek s0{"/n".repeat(16)} {terms}").ends_with(" too_deep\n")
  expect session.say("seek extra {terms}") == "refused extra busy\n"
}

test "a search that holds an answer is stopped like any other, and passes on no terms" {
  var session = Session(0)
  expect session.say("seek a target=0 start=5 low=0 high=9 step=1 prefer=lowest") == "try a 1 5\n"
  expect session.say("value a 1 0").starts_with("try a 2 ")
  expect session.say("seek a/b target=0 start=0.5 low=0 high=1") == "try a/b 3 0.5\n"
  expect protocol.lines(session.endings(:shutdown))
    == "failed a/b shutdown evaluations=0\nfailed a shutdown evaluations=1\n"
  expect session.say("cancel a")
    == "failed a/b abandoned evaluations=0\nfailed a canceled evaluations=1\n"
}

test "a nested search that holds an answer is abandoned with its evaluation" {
  var session = Session(0)
  _ = session.say("seek a {terms}")
  _ = session.say("seek a/b {terms} step=1 prefer=highest")
  expect session.say("value a/b 2 5").starts_with("try a/b 3 ")
  expect session.say("value a 1 5")
    == "failed a/b abandoned evaluations=1\nfound a input=10 value=5 evaluations=1\n"
}

test "a nested search doesn't inherit decimals" {
  var session = Session(0)
  expect session.say("seek a target=0 start=5 low=0 high=9 decimals=0") == "try a 1 5\n"
  expect session.say("seek a/b target=0 start=0.25 low=0 high=1") == "try a/b 2 0.25\n"
  expect session.say("value a/b 2 0") == "found a/b input=0.25 value=0 evaluations=1\n"
  expect session.say("value a 1 0") == "found a input=5 value=0 evaluations=1 rounded=yes\n"
}

test "the try of a rounded input is like any other" {
  var session = Session(0)
  _ = session.say("seek a target=0 start=5.25 low=0 high=9 decimals=0")
  expect session.say("value a 1 0") == "try a 2 5\n"
  expect session.say("value a 1 0") == "ignored a\n"
  expect session.say("seek a/b {terms}") == "try a/b 3 10\n"
  expect protocol.lines(session.endings(:shutdown))
    == "failed a/b shutdown evaluations=0\nfailed a shutdown evaluations=1\n"

  (request, reply) = each(
    ("value a 2 0", "found a input=5 value=0 evaluations=2 rounded=yes"),
    ("error a 2", "found a input=5.25 value=0 evaluations=2 rounded=no"),
    ("cancel a", "failed a canceled evaluations=1"),
  )
  expect session.say(request) == "failed a/b abandoned evaluations=0\n{reply}\n"
}

// With few names and results, random moves often meet.
table Name | text: Str {
  a        | "a"
  b        | "b"
  a_x      | "a/x"
  a_y      | "a/y"
  a_x_z    | "a/x/z"
  b_x      | "b/x"
}

table Outcome | value: F64? {
  under       | 4.0
  over        | 6.0
  near        | 5.25
  error       | none
}

type Move = seek(Name) | answer(Name, Outcome) | answer_late(Name, u8) | cancel(Name)

// All that a caller knows of one of its searches, from the lines that it has seen.
data Asked { ticket: Int, input: F64, count: Int }

test "a caller's own record agrees with every reply" (moves: List<Move>) {
  call = Terms { target: 5.0, start: 10.0, low: 0.0, high: 11.5, tolerance: 0.25, evaluations: 4 }
  var session = Session(0), open = Map<Text, Asked>(), tickets = Set<Int>()
  for move in moves {
    request: Request = match move {
      :seek(name) => :seek(name.text, call)
      :answer(name, outcome) =>
        :result(name.text, open.get(name.text)?.ticket else 0, outcome.value)
      :answer_late(name, age) => :result(name.text, tickets.size - age % 4, 5.0)
      :cancel(name) => :cancel(name.text)
    }

    replies = session.handle(request)
    expect not replies.is_empty()
    for reply in replies {
      match reply {
        :evaluate(name, ticket, input) => {
          count = (open.get(name)?.count else 0) + 1
          expect tickets.add(ticket) and 0.0 <= input <= 11.5 and count <= 4
          open[name] = Asked { ticket, input, count }
        }
        :found(name, answer) => {
          asked = open.swap_remove(name) else panic("{name} isn't open")
          expect request == :result(name, asked.ticket, answer.value)
          expect answer.input == asked.input and answer.evaluations == asked.count
          expect 4.75 <= answer.value <= 5.25
        }
        :failed(name, _) => expect open.swap_remove(name)?.count == 4
        :stopped(name, _, evaluations) => expect open.swap_remove(name)?.count == evaluations + 1
        :ignored(name) => {
          expect if request is :result(_, ticket, _) {
            open.get(name)?.ticket != ticket
          } else {
            not open.has(name)
          }
        }
        :refused(name, refusal) => {
          parent = name.cut_last('/').0
          expect match refusal {
            :name_in_use => open.has(name)
            :no_parent => not open.has(parent)
            :parent_busy => open.any((other, _) => other.starts_with("{parent}/"))
            :busy | :too_deep => false
          }
        }
        :invalid(_, _) | :pong => panic("nothing asked for that")
      }
    }

    expect open.all((name, _) => open.has(name.cut_last('/').0))
  }

  for reply in session.endings(:shutdown) {
    :stopped(name, :shutdown, _) = reply else panic("not an ending")
    expect open.swap_remove(name) is not none
  }

  expect open.is_empty()
}
