import ./protocol

const terms = "target=5 start=10 low=0 high=100"

fn Session.say(edit self, line: Str) -> Text {
  @handle(protocol.parse_request(line) else panic("not a request")).line()
}

test "searches are answered in any order" {
  var session = Session()
  expect session.say("seek a {terms}") == "try a 1 10\n"
  expect session.say("seek b {terms} evaluations=2") == "try b 2 10\n"
  expect session.say("error b 2") == "try b 3 11\n"
  expect session.say("value a 1 5") == "found a input=10 value=5 evaluations=1\n"
  expect session.say("value b 3 nan") == "failed b all_errors evaluations=2\n"
}

test "a name in use is refused, and its search goes on" {
  var session = Session()
  _ = session.say("seek a {terms}")
  expect session.say("seek a target=1 start=1 low=1 high=1") == "refused a name_in_use\n"
  expect session.say("value a 1 5") == "found a input=10 value=5 evaluations=1\n"
}

test "a repeated result isn't taken for the next input's" {
  var session = Session()
  _ = session.say("seek a {terms}")
  expect session.say("value a 1 0") == "try a 2 11\n"
  expect session.say("value a 1 5") == "ignored a\n"
}

test "a late result doesn't reach a new search with the same name" {
  var session = Session()
  _ = session.say("seek a {terms}")
  expect session.say("cancel a") == "failed a canceled evaluations=0\n"
  expect session.say("cancel a") == "ignored a\n"
  expect session.say("seek a {terms}") == "try a 2 10\n"
  expect session.say("value a 1 5") == "ignored a\n"
}

test "a call over the quota is refused at once, until a search ends" {
  var session = Session()
  for i in 0..1000 { expect session.say("seek s{i} {terms}").starts_with("try ") }
  expect session.say("seek extra {terms}") == "refused extra busy\n"
  _ = session.say("cancel s7")
  expect session.say("seek extra {terms}") == "try extra 1001 10\n"
}

test "a diagnosis says where the crossing is, and what came closest" {
  var session = Session()
  _ = session.say("seek a {terms} evaluations=2")
  _ = session.say("value a 1 4")
  expect session.say("value a 2 7")
    == "failed a still_closing from=10 to=11 closest=10 value=4 evaluations=2\n"
}
