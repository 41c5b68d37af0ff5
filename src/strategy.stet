// Chooses the input to try next. It only proposes: src/search.stet decides when a search ends.
import ./goal { Goal }
import ./samples { Sample }
import ./widening

// Returns an input that hasn't been tried, or none if there's nothing left to try.
pub fn next_input(goal: Goal, samples: [Sample]) -> F64? { widening.next_input(goal, samples) }
