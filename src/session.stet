// The searches that are open on one connection. Each request is answered at once from this state.
import ./goal { Goal, Terms }
import ./protocol { Refusal, Reply, Request }
import ./search { Search }

pub const max_searches = 1000

// A search that's waiting for the result of the evaluation with this ticket.
data Waiting { ticket: Int, search: Search }

// Names can be used again but tickets aren't, so a late result can't reach a later search.
pub type Session { open: Map<Text, Waiting> = Map(), last_ticket: Int = 0 }

pub fn Session.new() -> Session { Session {} }

pub fn Session.handle(edit self, request: Request) -> Reply {
  match request {
    :seek(name, terms) => @seek(name, terms)
    :result(name, ticket, value) => @report(name, ticket, value)
    :cancel(name) => @cancel(name)
  }
}

fn Session.refusal(self, name: Str) -> Refusal? {
  if @open.has(name) { :name_in_use } else if @open.size >= max_searches { :busy } else { none }
}

fn Session.seek(edit self, name: Str, terms: Terms) -> Reply {
  if terms.flaw() is some(flaw) { return :invalid(name, flaw) }
  if @refusal(name) is some(refusal) { return :refused(name, refusal) }
  @ask(name, Search(Goal(terms)))
}

fn Session.report(edit self, name: Str, ticket: Int, value: F64?) -> Reply {
  if @open.get(name)?.ticket != ticket { return :ignored(name) }
  waiting = @open.swap_remove(name) else panic("the search was just found")
  match take (take waiting.search).advance(value) {
    :continues(search) => @ask(name, search)
    :found(answer) => :found(name, answer)
    :failed(diagnosis) => :failed(name, diagnosis)
  }
}

fn Session.cancel(edit self, name: Str) -> Reply {
  waiting = @open.swap_remove(name) else return :ignored(name)
  :stopped(name, :canceled, waiting.search.samples.size)
}

fn Session.ask(edit self, name: Str, take search: Search) -> Reply {
  @last_ticket += 1
  input = search.input
  @open[name] = Waiting { ticket: @last_ticket, search }
  :evaluate(name, @last_ticket, input)
}
