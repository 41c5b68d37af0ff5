// Moves outward from the start, until both limits have been tried.
import ./between
import ./goal { Goal }
import ./samples { Sample, are_in_order, are_within, is_available }

// Returns an input beyond all the samples, or none if they reach both limits.
pub fn next_input(goal: Goal, samples: [Sample]) -> F64? {
  proved require are_within(samples, goal), are_in_order(samples)
  claim if result is some(input) { is_available(goal, samples, input) }

  lowest = try samples.first()
  highest = try samples.last()
  if prefers_to_rise(goal, lowest, highest) {
    above(goal, highest.input) else below(goal, lowest.input)
  } else {
    below(goal, lowest.input) else above(goal, highest.input)
  }
}

// Returns the next input on from the highest that has been tried, or none if that's the limit.
pub fn above(goal: Goal, highest: F64) -> F64? {
  proved require goal.low <= highest <= goal.high
  claim if result is some(input) {
    input > highest and goal.allows(input)
  } else {
    highest == goal.high
  }

  if highest == goal.high { return none }
  guess = goal.start + next_distance(goal, highest - goal.start)
  between.nearest_if_inside(goal.grid, highest, goal.high, guess) else goal.high
}

pub fn below(goal: Goal, lowest: F64) -> F64? {
  proved require goal.low <= lowest <= goal.high
  claim if result is some(input) {
    input < lowest and goal.allows(input)
  } else {
    lowest == goal.low
  }

  if lowest == goal.low { return none }
  guess = goal.start - next_distance(goal, goal.start - lowest)
  between.nearest_if_inside(goal.grid, goal.low, lowest, guess) else goal.low
}

// Follows the end that's nearer the target. In a tie, the two sides take turns.
fn prefers_to_rise(goal: Goal, lowest: Sample, highest: Sample) -> Bool {
  if highest.is_nearer(lowest, goal) { return true }
  if lowest.is_nearer(highest, goal) { return false }
  highest.input - goal.start <= goal.start - lowest.input
}

// The distance from the start doubles at first, so that a nearby crossing is the one that's
// trapped. Then it grows ever faster, and gets to any limit in about twenty tries where doubling
// could take two thousand.
fn next_distance(goal: Goal, distance: F64) -> F64 {
  scale = goal.scale()
  if distance == 0.0 { scale } else { distance * max(2.0, distance.sqrt() / scale.sqrt()) }
}
