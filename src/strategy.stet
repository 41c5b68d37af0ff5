// Chooses the input to try next. It only proposes: src/search.stet decides when a search ends.
import ./closing
import ./exploring
import ./goal { Goal }
import ./samples { Crossing, Sample, crossings }
import ./widening

// Returns an input that hasn't been tried, or none if there's nothing left to try.
pub fn next_input(goal: Goal, samples: [Sample]) -> F64? {
  trapped = crossings(goal, samples).sorted_by(crossing => crossing.miss(goal, samples))
  close_in(goal, samples, trapped)
    else widening.next_input(goal, samples)
    else exploring.next_input(goal, samples)
}

// Narrows the first of the crossings that still can be.
fn close_in(goal: Goal, samples: [Sample], trapped: [Crossing]) -> F64? {
  for crossing in trapped {
    if closing.next_input(goal, samples, crossing) is some(input) { return input }
  }

  none
}
