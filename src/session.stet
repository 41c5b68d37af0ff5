// The searches that are open on one connection. Each request is answered at once from this state.
//
// A search named `a/b` is nested in `a`, so each outermost search has a stack. The quota counts
// stacks, and not searches. Otherwise outer searches could take all the room that their nested
// searches need, and none of them could finish.
part session_rules

import ./answer { Answer }
import ./diagnosis { Diagnosis }
import ./goal { Goal, Terms }
import ./protocol { Cause, Refusal, Reply, Request }
import ./search { Search }
import ./truth { is_final, is_true_diagnosis, is_true_preferred_answer, is_true_rounded_answer }

// The claims write 1000 and 16 for these on purpose. Their numbers come from README.md, so a slip
// in a constant fails a proof, and doesn't change the claim along with it.
pub const max_stacks = 1000
pub const max_depth = 16

// A search that's waiting for the result of the evaluation with this ticket.
data Waiting { name: Text, ticket: Int, search: Search }

pub type Session {
  stacks: Map<Text, List<Waiting>> = Map(),  // by the outermost name, with that search first
  last_ticket: Int,  // Tickets aren't reused, so a late result can't reach a later search.
}
  claim @last_ticket >= 0

  // No open evaluation has a ticket that's yet to be given out.
  claim every _, stack in @stacks {
    every waiting in stack { waiting.ticket <= @last_ticket }
  }

  claim every key, stack in @stacks { is_stack(key, stack) }
  claim @stacks.size <= 1000

// Its tickets count up from just above `base`.
pub fn Session.new(base: Size) -> Session {
  claim result.last_ticket == base

  Session { last_ticket: base }
}

fn outermost_name(name: Str) -> Str { name.cut('/').0 }

fn parent_name(name: Str) -> Str? {
  (before, after) = name.cut_last('/')
  if after is none { none } else { before }
}

// Returns the stack that a search of this name belongs in.
fn Session.stack(self, name: Str) -> [Waiting] { @stacks.get(outermost_name(name)) else [] }

fn Session.depth_of(self, name: Str) -> Int? { @stack(name).find_where(each => each.name == name) }

pub fn Session.handle(edit self, request: Request) -> List<Reply> uses nothing {
  // A panic would close the connection with no endings, and an endless loop would hold up the rest.
  claim never panics except [tickets_ran_out]
  claim terminates
  claim result.size > 0
  claim every reply in result {
    if reply is :found(name, answer) { (old self).has_earned(request, name, answer) }
  }

  claim every reply in result {
    if reply is :failed(name, diagnosis) { (old self).bears_out(request, name, diagnosis) }
  }

  // A search closes only with an ending, which it gets once, and opens only by its own `seek`.
  claim every name: Text {
    (old self).open_count(name) + start_count(request, result, name)
      == @open_count(name) + ending_count(result, name)
  }

  // An awaited result that's within the tolerance is never passed over. With a preference or
  // decimals, it's recorded, and no diagnosis is true after that.
  claim if request is :result(name, ticket, some(value))
      and value.is_finite()
      and (old self).depth_of(name) is some(depth) {
    waiting = (old self).stack(name)[depth]
    if waiting.ticket == ticket
        and waiting.search.goal.prefer is none
        and waiting.search.goal.decimals is none
        and (value - waiting.search.goal.target).abs() <= waiting.search.goal.tolerance {
      result[result.size - 1] is :found(_, _)
    }
  }

  // An input is sent out only with a new ticket, and only by the search that the request moved on.
  claim @last_ticket >= old @last_ticket
  claim every reply in result {
    if reply is :evaluate(name, ticket, input) {
      ticket > old @last_ticket
        and @stack(name).last() is some(top)
        and top.name == name
        and top.ticket == ticket
        and top.search.input == input
        and (old self).leads_to(request, top)
    }
  }

  // Every other search that's still open is as it was.
  claim every key, stack in @stacks {
    every waiting in stack {
      (result[result.size - 1] is :evaluate(name, _, _)
          and key == outermost_name(name)
          and identical(waiting, stack[stack.size - 1]))
        or ((old @stacks).get(key) is some(before)
          and any earlier in before { identical(waiting, earlier) })
    }
  }

  // A request that no search is waiting for changes nothing, even if it has another's ticket.
  claim if request is :result(name, _, _) | :cancel(name)
      and every waiting in (old self).stack(name) { not is_for(request, waiting) } {
    result == [:ignored(name)] and identical(self, old self)
  }

  // Any other is acted on. The searches that are nested in its own are abandoned, and no others.
  claim if request is :result(name, _, _) | :cancel(name) {
    stack = (old self).stack(name)
    every depth, waiting in stack {
      if is_for(request, waiting) {
        are_stopped(result[..result.size - 1], stack[depth + 1..], :abandoned)
          and acts_on(result[result.size - 1], request, waiting)
      }
    }
  }

  // A new call or a ping ends no search.
  claim if request is :seek(_, _) | :ping {
    result.size == 1 and result[0] is not :stopped(_, _, _)
  }

  // A call starts its search, or else is told truly why not and changes nothing.
  claim if request is :seek(name, terms) {
    match result[0] {
      :evaluate(_, _, _) => true
      :invalid(told, flaw) => told == name and terms.flaw() == flaw and identical(self, old self)
      :refused(told, refusal) =>
        told == name and (old self).has_grounds(name, refusal) and identical(self, old self)
      else => false
    }
  }

  // A nested search starts at once, however many other searches are open.
  claim if request is :seek(name, terms) and terms.flaw() is none and (old self).can_nest(name) {
    result[0] is :evaluate(_, _, _)
  }

  match request {
    :seek(name, terms) => [@seek(name, terms)]
    :result(name, ticket, value) => @report(name, ticket, value)
    :cancel(name) => @cancel(name)
    :ping => [:pong]
  }
}

// Returns an ending for every search, for when the connection closes.
pub fn Session.endings(self, cause: Cause) -> List<Reply> {
  claim never panics
  claim every name: Text { ending_count(result, name) == @open_count(name) }
  claim every reply in result { @has_search_stopped_by(reply, cause) }

  var replies = List<Reply>()
  for _, stack in @stacks {
    invariant every reply in replies { @has_search_stopped_by(reply, cause) }
    invariant every name: Text {
      ending_count(replies, name)
        == if _rest.has(outermost_name(name)) { 0 } else { @open_count(name) }
    }

    replies.append(stop_all(stack, cause))
  }

  replies
}

fn Session.refusal(self, name: Str) -> Refusal? {
  if @depth_of(name) is not none { return :name_in_use }
  parent = parent_name(name) else return if @stacks.size >= max_stacks { :busy } else { none }
  stack = @stack(name)
  if not stack.any(each => each.name == parent) { return :no_parent }
  if stack[stack.size - 1].name != parent { return :parent_busy }
  if stack.size >= max_depth { :too_deep } else { none }
}

fn Session.seek(edit self, name: Str, terms: Terms) -> Reply {
  if terms.flaw() is some(flaw) { return :invalid(name, flaw) }
  if @refusal(name) is some(refusal) { return :refused(name, refusal) }
  @ask(name, Search(Goal(terms)))
}

fn Session.report(edit self, name: Str, ticket: Int, value: F64?) -> List<Reply> {
  depth = @depth_of(name) else return [:ignored(name)]
  if @stack(name)[depth].ticket != ticket { return [:ignored(name)] }

  var replies = List<Reply>()
  progress = @remove(name, depth, edit replies).advance(value)
  replies.push(match take progress {
    :continues(search) => @ask(name, search)
    :found(answer) => :found(name, answer)
    :failed(diagnosis) => :failed(name, diagnosis)
  })

  replies
}

fn Session.cancel(edit self, name: Str) -> List<Reply> {
  depth = @depth_of(name) else return [:ignored(name)]
  var replies = List<Reply>()
  search = @remove(name, depth, edit replies)
  replies.push(:stopped(name, :canceled, search.samples.size))
  replies
}

// Puts a search on top of its stack, and asks for its next evaluation.
fn Session.ask(edit self, name: Str, take search: Search) -> Reply {
  proved require fits_on(@stack(name), name)
  proved require @stacks.size < 1000 or @stack(name).size > 0
  claim @last_ticket == old @last_ticket + 1 and @changes_only_stack(old self, name)
  claim result is :evaluate(asked, ticket, input)
    and asked == name
    and ticket == @last_ticket
    and input == (old search).input
  claim identical(
    @stack(name),
    (old self).stack(name) + [Waiting { name, ticket: @last_ticket, search: old search }],
  )
  claim every other: Text {
    @open_count(other) == (old self).open_count(other) + one_if(other == name)
  }

  @last_ticket = @last_ticket.checked_add(1) else tickets_ran_out()
  input = search.input
  @stacks.get_or_insert(outermost_name(name), [])
    .push(Waiting { name, ticket: @last_ticket, search })
  :evaluate(name, @last_ticket, input)
}

// At a million evaluations a second, this would take 290,000 years.
fn tickets_ran_out() -> never { panic("the connection has used every ticket") }

// Takes a search off its stack. Those nested in it end, since the evaluation they served is over.
fn Session.remove(edit self, name: Str, depth: Int, edit replies: List<Reply>) -> Search {
  proved require 0 <= depth < @stack(name).size,
    @stack(name)[depth].name == name,
    replies.is_empty()
  spec before = (old self).stack(name)
  claim identical(result, before[depth].search)
  claim identical(@stack(name), before[..depth])
  claim @changes_only_stack(old self, name) and @last_ticket == old @last_ticket
  claim @stacks.size < 1000 or depth > 0
  claim are_stopped(replies, before[depth + 1..], :abandoned)
  claim every other: Text {
    (old self).open_count(other)
      == @open_count(other) + ending_count(replies, other) + one_if(other == name)
  }

  edit stack = @stacks.get(outermost_name(name)) else panic("the search is open")
  replies.append(stop_all(stack.split_off(depth + 1), :abandoned))
  waiting = stack.remove(depth)
  if stack.is_empty() { @stacks.swap_remove(outermost_name(name)) }
  take waiting.search
}

// Returns an ending for each search, innermost first, which is the order in which a caller unwinds.
fn stop_all(stack: [Waiting], cause: Cause) -> List<Reply> {
  claim are_stopped(result, stack, cause)
  claim every name: Text { ending_count(result, name) == name_count(stack, name) }

  var replies = List<Reply>()
  for waiting in reverse stack {
    replies.push(:stopped(waiting.name, cause, waiting.search.samples.size))
  }

  replies
}
