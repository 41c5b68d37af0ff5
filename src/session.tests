import ./protocol

const terms = "target=5 start=10 low=0 high=100"

fn Session.say(edit self, line: Str) -> Text {
  protocol.lines(@handle(protocol.parse_request(line) else panic("not a request")))
}

test "searches are answered in any order" {
  var session = Session()
  expect session.say("seek a {terms}") == "try a 1 10\n"
  expect session.say("seek b {terms} evaluations=2") == "try b 2 10\n"
  expect session.say("error b 2") == "try b 3 11\n"
  expect session.say("value a 1 5") == "found a input=10 value=5 evaluations=1\n"
  expect session.say("value b 3 nan") == "failed b all_errors evaluations=2\n"
}

test "a name in use is refused, and its search goes on" {
  var session = Session()
  _ = session.say("seek a {terms}")
  expect session.say("seek a target=1 start=1 low=1 high=1") == "refused a name_in_use\n"
  expect session.say("value a 1 5") == "found a input=10 value=5 evaluations=1\n"
}

test "a repeated result isn't taken for the next input's" {
  var session = Session()
  _ = session.say("seek a {terms}")
  expect session.say("value a 1 0") == "try a 2 11\n"
  expect session.say("value a 1 5") == "ignored a\n"
}

test "a late result doesn't reach a new search with the same name" {
  var session = Session()
  _ = session.say("seek a {terms}")
  expect session.say("cancel a") == "failed a canceled evaluations=0\n"
  expect session.say("cancel a") == "ignored a\n"
  expect session.say("seek a {terms}") == "try a 2 10\n"
  expect session.say("value a 1 5") == "ignored a\n"
}

test "a call over the quota is refused at once, until a search ends" {
  var session = Session()
  for i in 0..1000 { expect session.say("seek s{i} {terms}").starts_with("try ") }
  expect session.say("seek extra {terms}") == "refused extra busy\n"
  _ = session.say("cancel s7")
  expect session.say("seek extra {terms}") == "try extra 1001 10\n"
}

test "a diagnosis says where the crossing is, and what came closest" {
  var session = Session()
  _ = session.say("seek a {terms} evaluations=2")
  _ = session.say("value a 1 4")
  expect session.say("value a 2 7")
    == "failed a still_closing from=10 to=11 closest=10 value=4 evaluations=2\n"
}

test "a search nests in one that's open, one at a time" {
  var session = Session()
  expect session.say("seek a/b {terms}") == "refused a/b no_parent\n"
  _ = session.say("seek a {terms}")
  expect session.say("seek a/b/c {terms}") == "refused a/b/c no_parent\n"
  expect session.say("seek a/b {terms}") == "try a/b 2 10\n"
  expect session.say("seek a/b {terms}") == "refused a/b name_in_use\n"
  expect session.say("seek a/c {terms}") == "refused a/c parent_busy\n"
  expect session.say("value a/b 2 5") == "found a/b input=10 value=5 evaluations=1\n"
  expect session.say("seek a/c {terms}") == "try a/c 3 10\n"
}

test "nested searches end with the evaluation that they serve" {
  var session = Session()
  for name in ["a", "a/b", "a/b/c"] { _ = session.say("seek {name} {terms}") }
  expect session.say("value a 2 0") == "ignored a\n"

  (request, reply) =
    each(("value a 1 0", "try a 4 11"), ("cancel a", "failed a canceled evaluations=0"))
  expect session.say(request)
    == "failed a/b/c abandoned evaluations=0\nfailed a/b abandoned evaluations=0\n{reply}\n"
  expect session.say("value a/b 2 5") == "ignored a/b\n"
}

test "on a full connection, every search can still nest to the full depth" {
  var session = Session()
  for depth in 0..16 {
    for i in 0..1000 {
      expect session.say("seek s{i}{"/n".repeat(depth)} {terms}").starts_with("try ")
    }
  }

  expect session.say("seek s0{"/n".repeat(16)} {terms}").ends_with(" too_deep\n")
  expect session.say("seek extra {terms}") == "refused extra busy\n"
}
