// The searches that are open on one connection. Each request is answered at once from this state.
//
// A search named `a/b` is nested in `a`, so each outermost search has a stack. The quota counts
// stacks, and not searches. Otherwise outer searches could take all the room that their nested
// searches need, and none of them could finish.
import ./goal { Goal, Terms }
import ./protocol { Cause, Refusal, Reply, Request }
import ./search { Search }

pub const max_stacks = 1000
pub const max_depth = 16

// A search that's waiting for the result of the evaluation with this ticket.
data Waiting { name: Text, ticket: Int, search: Search }

pub type Session {
  stacks: Map<Text, List<Waiting>> = Map(),  // by the outermost name, with that search first
  last_ticket: Int = 0,  // Tickets aren't reused, so a late result can't reach a later search.
}

pub fn Session.new() -> Session { Session {} }

fn outermost_name(name: Str) -> Str { name.cut('/').0 }

fn parent_name(name: Str) -> Str? {
  (before, after) = name.cut_last('/')
  if after is none { none } else { before }
}

// Returns the stack that a search of this name belongs in.
fn Session.stack(self, name: Str) -> [Waiting] { @stacks.get(outermost_name(name)) else [] }

fn Session.depth_of(self, name: Str) -> Int? { @stack(name).find_where(each => each.name == name) }

pub fn Session.handle(edit self, request: Request) -> List<Reply> {
  match request {
    :seek(name, terms) => [@seek(name, terms)]
    :result(name, ticket, value) => @report(name, ticket, value)
    :cancel(name) => @cancel(name)
    :ping => [:pong]
  }
}

// Returns an ending for every search, for when the connection closes.
pub fn Session.endings(self, cause: Cause) -> List<Reply> {
  var replies = List<Reply>()
  for _, stack in @stacks { replies.append(stop_all(stack, cause)) }
  replies
}

fn Session.refusal(self, name: Str) -> Refusal? {
  if @depth_of(name) is not none { return :name_in_use }
  parent = parent_name(name) else return if @stacks.size >= max_stacks { :busy } else { none }
  stack = @stack(name)
  if not stack.any(each => each.name == parent) { return :no_parent }
  if stack[stack.size - 1].name != parent { return :parent_busy }
  if stack.size >= max_depth { :too_deep } else { none }
}

fn Session.seek(edit self, name: Str, terms: Terms) -> Reply {
  if terms.flaw() is some(flaw) { return :invalid(name, flaw) }
  if @refusal(name) is some(refusal) { return :refused(name, refusal) }
  @ask(name, Search(Goal(terms)))
}

fn Session.report(edit self, name: Str, ticket: Int, value: F64?) -> List<Reply> {
  depth = @depth_of(name) else return [:ignored(name)]
  if @stack(name)[depth].ticket != ticket { return [:ignored(name)] }

  var replies = List<Reply>()
  step = @remove(name, depth, edit replies).advance(value)
  replies.push(match take step {
    :continues(search) => @ask(name, search)
    :found(answer) => :found(name, answer)
    :failed(diagnosis) => :failed(name, diagnosis)
  })

  replies
}

fn Session.cancel(edit self, name: Str) -> List<Reply> {
  depth = @depth_of(name) else return [:ignored(name)]
  var replies = List<Reply>()
  search = @remove(name, depth, edit replies)
  replies.push(:stopped(name, :canceled, search.samples.size))
  replies
}

// Puts a search on top of its stack, and asks for its next evaluation.
fn Session.ask(edit self, name: Str, take search: Search) -> Reply {
  @last_ticket += 1
  input = search.input
  @stacks.get_or_insert(outermost_name(name), [])
    .push(Waiting { name, ticket: @last_ticket, search })
  :evaluate(name, @last_ticket, input)
}

// Takes a search off its stack. Those nested in it end, since the evaluation they served is over.
fn Session.remove(edit self, name: Str, depth: Int, edit replies: List<Reply>) -> Search {
  edit stack = @stacks.get(outermost_name(name)) else panic("the search is open")
  replies.append(stop_all(stack.split_off(depth + 1), :abandoned))
  waiting = stack.remove(depth)
  if stack.is_empty() { @stacks.swap_remove(outermost_name(name)) }
  take waiting.search
}

// Returns an ending for each search, innermost first, which is the order in which a caller unwinds.
fn stop_all(stack: [Waiting], cause: Cause) -> List<Reply> {
  var replies = List<Reply>()
  for waiting in reverse stack {
    replies.push(:stopped(waiting.name, cause, waiting.search.samples.size))
  }

  replies
}
