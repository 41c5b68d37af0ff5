// The terms in which session.stet states its claims. None of this runs.
part of session

// Whether this reply is an answer that the request earned: the request gives the result for the
// very input that was asked for under its ticket, and that result is within the tolerance.
spec fn Session.has_earned(self, request: Request, name: Str, answer: Answer) -> Bool {
  request is :result(given_name, ticket, some(value))
    and given_name == name
    and answer.value == value
    and any waiting in @stack(name) {
      waiting.name == name
        and waiting.ticket == ticket
        and answer.input == waiting.search.input
        and answer.evaluations == waiting.search.samples.size + 1
        and (value - waiting.search.goal.target).abs() <= waiting.search.goal.tolerance
    }
}

// Whether the request gives the result that the named search was waiting for, and the diagnosis is
// true of that result together with the search's earlier ones.
spec fn Session.bears_out(self, request: Request, name: Str, diagnosis: Diagnosis) -> Bool {
  request is :result(given_name, ticket, value)
    and given_name == name
    and any waiting in @stack(name) {
      samples = waiting.search.samples_after(value)
      waiting.name == name
        and waiting.ticket == ticket
        and is_true(diagnosis, waiting.search.goal, samples)
        and (samples.size == waiting.search.goal.evaluations
          or is_exhausted(waiting.search.goal, samples))
    }
}

// Whether the name is free, and its parent is the innermost search of a stack that has room.
spec fn Session.can_nest(self, name: Str) -> Bool {
  stack = @stack(name)
  stack.last() is some(top)
    and parent_name(name) == top.name
    and stack.size < 16
    and every waiting in stack { waiting.name != name }
}

// Whether this is the search that the request starts, or the one it answers, one evaluation on.
spec fn Session.leads_to(self, request: Request, next: Waiting) -> Bool {
  match request {
    :seek(name, terms) => name == next.name
      and identical(next.search.goal, terms)
      and next.search.samples.size == 0
      and next.search.input == terms.start
    :result(name, ticket, value) => name == next.name and any waiting in @stack(name) {
      waiting.name == name
        and waiting.ticket == ticket
        and identical(next.search.goal, waiting.search.goal)
        and next.search.samples.size == waiting.search.samples.size + 1
        and identical(next.search.samples, waiting.search.samples_after(value))
    }
    :cancel(_) | :ping => false
  }
}
