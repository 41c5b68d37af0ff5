// Moves outward from the start, until both limits have been tried.
import ./between
import ./goal { Goal }
import ./samples { Sample, are_in_order, are_within, is_available }

const doublings_from_zero = 24  // from a tenth to about a million

// Returns an input beyond all the samples, or none if they reach both limits.
pub fn next_input(goal: Goal, samples: [Sample]) -> F64? {
  proved require are_within(samples, goal), are_in_order(samples)
  claim if result is some(input) { is_available(goal, samples, input) }

  lowest = try samples.first()
  highest = try samples.last()
  if prefers_to_rise(goal, lowest, highest) {
    above(goal, highest.input) else below(goal, lowest.input)
  } else {
    below(goal, lowest.input) else above(goal, highest.input)
  }
}

// Returns the next input on from the highest that has been tried, or none if that's the limit.
pub fn above(goal: Goal, highest: F64) -> F64? {
  proved require goal.low <= highest <= goal.high
  claim if result is some(input) {
    input > highest and goal.allows(input)
  } else {
    highest == goal.high
  }

  if highest == goal.high { return none }
  inside(goal, highest, goal.high, goal.start + next_distance(goal, highest - goal.start))
    else goal.high
}

pub fn below(goal: Goal, lowest: F64) -> F64? {
  proved require goal.low <= lowest <= goal.high
  claim if result is some(input) {
    input < lowest and goal.allows(input)
  } else {
    lowest == goal.low
  }

  if lowest == goal.low { return none }
  inside(goal, goal.low, lowest, goal.start - next_distance(goal, goal.start - lowest))
    else goal.low
}

// A start that's almost zero may show the formula's scale, or be what rounding left of a zero.
// Widening from it leaps over the inputs of an everyday size, so this returns the next of those,
// doubling out from zero on both sides. It returns none for any other start.
pub fn next_from_zero(goal: Goal, samples: [Sample]) -> F64? {
  claim if result is some(input) { is_available(goal, samples, input) }

  var size = goal.scale_from(0.0)
  if goal.scale() >= size / 1e6 or goal.low == goal.high { return none }
  for _ in 0..doublings_from_zero {
    for guess in [size, -size] {
      if inside(goal, goal.low, goal.high, guess) is some(input)
          and samples.all(sample => sample.input != input) {
        return input
      }
    }

    size *= 2.0
  }

  none
}

// Returns an allowed input near the guess, if that lies between the two.
fn inside(goal: Goal, low: F64, high: F64, guess: F64) -> F64? {
  proved require goal.low <= low < high <= goal.high

  if low < guess < high { between.nearest(goal.grid, low, high, guess) } else { none }
}

// Follows the end that's nearer the target. In a tie, the two sides take turns.
fn prefers_to_rise(goal: Goal, lowest: Sample, highest: Sample) -> Bool {
  if highest.is_nearer(lowest, goal) { return true }
  if lowest.is_nearer(highest, goal) { return false }
  highest.input - goal.start <= goal.start - lowest.input
}

// The distance from the start doubles at first, so that a nearby crossing is the one that's
// trapped. Then it grows ever faster, and gets to any limit in about twenty tries where doubling
// could take two thousand.
fn next_distance(goal: Goal, distance: F64) -> F64 {
  scale = goal.scale()
  if distance == 0.0 { scale } else { distance * max(2.0, distance.sqrt() / scale.sqrt()) }
}
