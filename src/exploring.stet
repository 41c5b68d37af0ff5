// Looks between the samples for an answer that widening passed over. It covers the range itself,
// and leaves it to dips.stet to follow a lead.
import ./between
import ./dips
import ./goal { Goal }
import ./samples { Sample, are_in_order, are_within, best_gap, has_no_gaps, is_available }
import ./turns

// A start counts as almost zero if its scale is this many times smaller than that of zero itself.
// With everyday limits, that's a start under 1e-6.
const almost_zero_ratio = 1e6
const doublings_from_zero = 24  // from a tenth to about a million

// Returns none only if every input between the first and the last sample has been tried.
pub fn next_input(goal: Goal, samples: [Sample]) -> F64? {
  proved require are_within(samples, goal), are_in_order(samples)
  claim if result is some(input) { is_available(goal, samples, input) }
  claim if result is none { has_no_gaps(goal, samples) }

  turn = turns.exploring(samples)
  if turn.dip is some(move) and dips.next_input(goal, samples, move) is some(input) { return input }
  match turn.cover {
    // The tries from zero take these turns and not the start's, since the answer may really be
    // tiny.
    :whole_range =>
      next_from_zero(goal, samples) else best_gap(goal, samples, gap => gap.width())?.middle(goal)
    :near_start =>
      best_gap(goal, samples, gap => gap.width_near_start(goal, goal.scale()))?.middle(goal)
  }
}

// A start that's almost zero may show the formula's scale, or be what rounding left of a zero.
// Widening from it leaps over the inputs of an everyday size, so this returns the next of those,
// doubling out from zero on both sides. It returns none for any other start.
fn next_from_zero(goal: Goal, samples: [Sample]) -> F64? {
  claim if result is some(input) { is_available(goal, samples, input) }

  var size = goal.scale_from(0.0)
  if goal.scale() >= size / almost_zero_ratio or goal.low == goal.high { return none }
  for _ in 0..doublings_from_zero {
    for guess in [size, -size] {
      if between.nearest_if_inside(goal.grid, goal.low, goal.high, guess) is some(input)
          and samples.all(sample => sample.input != input) {
        return input
      }
    }

    size *= 2.0
  }

  none
}
