// Chooses the input to try next, while a search has no answer. It only proposes: src/search.stet
// decides when a search ends.
import ./closing
import ./exploring
import ./goal { Goal }
import ./samples {
  Crossing, Sample, are_in_order, are_within, best_gap, crossings, exhausted_without_gaps,
  is_available, is_exhausted,
}
import ./turns
import ./widening

// Returns an input that hasn't been tried, or none if there's nothing left to try.
pub fn next_input(goal: Goal, samples: [Sample]) -> F64? {
  proved require are_within(samples, goal), are_in_order(samples)
  claim if result is some(input) { is_available(goal, samples, input) }
  claim if result is none and samples.size > 0 { is_exhausted(goal, samples) } by {
    exhausted_without_gaps(goal, samples)
  }

  // A blocked crossing is left until last, since there may be a clear one elsewhere.
  trapped = crossings(goal, samples)
    .filter(crossing => not closing.looks_blocked(samples, crossing))
    .sorted_by(crossing => crossing.miss(goal, samples))

  // It takes some 40 evaluations to tell a jump from a steep rise, so that waits for widening,
  // which may trap a better crossing.
  promising = trapped.filter(crossing => not closing.looks_like_jump(goal, samples, crossing))
  close_in(goal, samples, promising)
    else widening.next_input(goal, samples)
    else close_in(goal, samples, trapped)
    else match turns.last_resort(samples) {
      :look_for_island => look_for_island(goal, samples) else exploring.next_input(goal, samples)
      :explore => exploring.next_input(goal, samples)
    }
}

// Narrows the first of the crossings that still can be.
fn close_in(goal: Goal, samples: [Sample], trapped: [Crossing]) -> F64? {
  proved require are_within(samples, goal), are_in_order(samples)
  proved require every crossing in trapped { crossing.fits(samples) }
  claim if result is some(input) { is_available(goal, samples, input) }

  for crossing in trapped {
    if closing.next_input(goal, samples, crossing) is some(input) { return input }
  }

  none
}

// A crossing's errors may have an island of values among them, so this looks there, in the crossing
// that has had the fewest tries. Exploring would spread its own over the whole range.
fn look_for_island(goal: Goal, samples: [Sample]) -> F64? {
  proved require are_within(samples, goal), are_in_order(samples)
  claim if result is some(input) { is_available(goal, samples, input) }

  for crossing in crossings(goal, samples).sorted_by(crossing => crossing.error_count()) {
    inside = samples[crossing.left..crossing.right + 1]
    if best_gap(goal, inside, gap => gap.width()) is some(gap) { return gap.middle(goal) }
  }

  none
}
