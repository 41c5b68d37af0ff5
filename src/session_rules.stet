// The terms in which session.stet states its claims. None of this runs. It has README.md's
// numbers, and not the code's constants, so that it can catch a slip in one.
part of session

// Whether this reply is an answer that the request earned: the request gives the result for the
// very input that was asked for under its ticket, and that result is within the tolerance. With a
// preference or decimals, the answer is instead chosen from that result and the search's earlier
// ones.
spec fn Session.has_earned(self, request: Request, name: Str, answer: Answer) -> Bool {
  request is :result(given_name, ticket, reported)
    and given_name == name
    and any waiting in @stack(name) {
      goal = waiting.search.goal
      waiting.name == name
        and waiting.ticket == ticket
        and (answer.rounded is none) == (goal.decimals is none)
        and if goal.decimals is not none {
          is_true_rounded_answer(answer, goal, waiting.search.samples_after(reported))
        } else if goal.prefer is none {
          reported is some(value)
            and answer.value == value
            and answer.input == waiting.search.input
            and answer.evaluations == waiting.search.samples.size + 1
            and answer.settled is none
            and (value - goal.target).abs() <= goal.tolerance
        } else {
          is_true_preferred_answer(answer, goal, waiting.search.samples_after(reported))
        }
    }
}

// Whether the request gives the result that the named search was waiting for, and the diagnosis is
// true of that result together with the search's earlier ones.
spec fn Session.bears_out(self, request: Request, name: Str, diagnosis: Diagnosis) -> Bool {
  request is :result(given_name, ticket, value)
    and given_name == name
    and any waiting in @stack(name) {
      samples = waiting.search.samples_after(value)
      waiting.name == name
        and waiting.ticket == ticket
        and is_true_diagnosis(diagnosis, waiting.search.goal, samples)
        and (samples.size == waiting.search.goal.evaluations
          or is_final(waiting.search.goal, samples))
    }
}

// Whether the name is free, and its parent is the innermost search of a stack that has room.
spec fn Session.can_nest(self, name: Str) -> Bool {
  stack = @stack(name)
  stack.last() is some(top)
    and parent_name(name) == top.name
    and stack.size < 16
    and every waiting in stack { waiting.name != name }
}

// Whether this is the search that the request starts, or the one it answers, one evaluation on.
spec fn Session.leads_to(self, request: Request, next: Waiting) -> Bool {
  match request {
    :seek(name, terms) => name == next.name
      and next.search.goal.is_for(terms)
      and next.search.samples.size == 0
      and next.search.input == next.search.goal.start
    :result(name, ticket, value) => name == next.name and any waiting in @stack(name) {
      waiting.name == name
        and waiting.ticket == ticket
        and identical(next.search.goal, waiting.search.goal)
        and next.search.samples.size == waiting.search.samples.size + 1
        and identical(next.search.samples, waiting.search.samples_after(value))
    }
    :cancel(_) | :ping => false
  }
}

// Whether a search of this name may go on top of the stack.
spec fn fits_on(stack: [Waiting], name: Str) -> Bool {
  stack.size < 16
    and is_above(stack, stack.size, name)
    and every waiting in stack { waiting.name != name }
}

// Whether the search just below this depth is the name's parent. At the bottom, it has to have
// none.
spec fn is_above(stack: [Waiting], depth: Int, name: Str) -> Bool {
  if stack.get(depth - 1) is some(below) {
    parent_name(name) == below.name
  } else {
    parent_name(name) is none
  }
}

// Whether these searches belong under this key, each just once and nested in the one before it.
spec fn is_stack(key: Str, stack: [Waiting]) -> Bool {
  1 <= stack.size <= 16
    and (every name: Text { name_count(stack, name) <= 1 })
    and every depth, waiting in stack {
      outermost_name(waiting.name) == key
        and is_above(stack, depth, waiting.name)
        and every below in 0..depth { stack[below].name != waiting.name }
    }
}

spec fn Session.has_grounds(self, name: Str, refusal: Refusal) -> Bool {
  stack = @stack(name)
  match refusal {
    :name_in_use => any waiting in stack { waiting.name == name }
    :busy => parent_name(name) is none and @stacks.size == 1000
    :no_parent => parent_name(name) is some(parent)
      and every waiting in stack { waiting.name != parent }
    :parent_busy => parent_name(name) is some(parent)
      and any waiting in stack { parent_name(waiting.name) == parent }
    :too_deep => stack.size == 16 and is_above(stack, 16, name)
  }
}

spec fn name_count(stack: [Waiting], name: Str) -> Int {
  stack.count(waiting => waiting.name == name)
}

// This is 1 if a search of this name is open, and otherwise 0.
spec fn Session.open_count(self, name: Str) -> Int { name_count(@stack(name), name) }

spec fn one_if(condition: Bool) -> Int {
  if condition { 1 } else { 0 }
}

spec fn start_count(request: Request, replies: [Reply], name: Str) -> Int {
  one_if(
    request is :seek(sought, _) and sought == name and replies.first() is some(:evaluate(_, _, _))
  )
}

spec fn Session.changes_only_stack(self, before: Session, name: Str) -> Bool {
  every key: Text {
    key == outermost_name(name) or identical(@stacks.get(key), before.stacks.get(key))
  }
}

spec fn ends(reply: Reply, name: Str) -> Bool {
  reply is :found(ended, _) | :failed(ended, _) | :stopped(ended, _, _) and ended == name
}

spec fn ending_count(replies: [Reply], name: Str) -> Int {
  replies.count(reply => ends(reply, name))
}

// Whether the reply ends this search for this cause, and counts the results that it was given.
spec fn stops(reply: Reply, waiting: Waiting, cause: Cause) -> Bool {
  reply is :stopped(name, told, evaluations)
    and name == waiting.name
    and told == cause
    and evaluations == waiting.search.samples.size
}

// Whether the replies stop just these searches, innermost first.
spec fn are_stopped(replies: [Reply], stack: [Waiting], cause: Cause) -> Bool {
  replies.size == stack.size
    and every at, reply in replies { stops(reply, stack[stack.size - 1 - at], cause) }
}

spec fn Session.has_search_stopped_by(self, reply: Reply, cause: Cause) -> Bool {
  reply is :stopped(name, _, _) and any waiting in @stack(name) { stops(reply, waiting, cause) }
}

// Whether the request cancels this search, or gives the result that it's waiting for.
spec fn is_for(request: Request, waiting: Waiting) -> Bool {
  match request {
    :result(name, ticket, _) => name == waiting.name and ticket == waiting.ticket
    :cancel(name) => name == waiting.name
    :seek(_, _) | :ping => false
  }
}

spec fn acts_on(reply: Reply, request: Request, waiting: Waiting) -> Bool {
  if request is :cancel(_) { return stops(reply, waiting, :canceled) }
  reply is :evaluate(name, _, _) | :found(name, _) | :failed(name, _) and name == waiting.name
}

// The claims share these two helpers with the code, so this says what they have to return.
pub proof fn names_split_at_slashes(name: Str) {
  claim not outermost_name(name).has('/')
  claim name == outermost_name(name) or name.starts_with(outermost_name(name) + "/")
  claim (parent_name(name) is none) == not name.has('/')
  claim if parent_name(name) is some(parent) {
    name.starts_with(parent + "/") and not name.bytes[parent.size + 1..].has('/')
  }
}
