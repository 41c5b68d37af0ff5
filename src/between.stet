// Ways to pick an input strictly between two others. Each returns none if the two are neighbors,
// among the floats or on a grid, and none of them overflows, however far apart they are.
import ./grid { Grid, are_covered, is_on, nearer }

pub spec fn are_neighbors(grid: Grid?, low: F64, high: F64) -> Bool {
  every x: F64 { not (low < x < high and is_on(grid, x)) }
}

// Returns the input inside that's nearest the guess.
pub fn nearest(grid: Grid?, low: F64, high: F64, guess: F64) -> F64? {
  proved require are_covered(grid, low, high)
  claim if result is some(x) {
    low < x < high and is_on(grid, x)
  } else {
    are_neighbors(grid, low, high)
  }

  input = if low < guess < high {
    guess
  } else if guess >= high {
    high.nextafter(low)
  } else {
    low.nextafter(high)
  }

  if not (low < input < high) { return none }
  (below, above) = grid?.around(input) else return input
  if below <= low {
    return if above < high { above } else { none }
  }

  if above < high { nearer(input, below, above) } else { below }
}

// Like `nearest`, but it also returns none if the guess itself isn't inside.
pub fn nearest_if_inside(grid: Grid?, low: F64, high: F64, guess: F64) -> F64? {
  proved require are_covered(grid, low, high)

  if low < guess < high { nearest(grid, low, high, guess) } else { none }
}

pub fn middle(grid: Grid?, low: F64, high: F64) -> F64? {
  proved require are_covered(grid, low, high)

  nearest(grid, low, high, low / 2.0 + high / 2.0)
}

// Halves the range in orders of magnitude, and then in size. Repeating it gets down to neighboring
// floats in under 80 splits, where plain halving takes over a thousand to get to zero.
pub fn split(grid: Grid?, low: F64, high: F64, scale: F64) -> F64? {
  proved require are_covered(grid, low, high)
  claim if result is some(x) {
    low < x < high and is_on(grid, x)
  } else {
    are_neighbors(grid, low, high)
  }

  guess = if low >= 0.0 {
    split_magnitudes(low.abs(), high, scale)
  } else if high <= 0.0 {
    -split_magnitudes(high.abs(), -low, scale)
  } else {
    0.0
  }

  nearest(grid, low, high, guess)
}

fn split_magnitudes(small: F64, large: F64, scale: F64) -> F64 {
  // Zero has no magnitude, so approach it ever faster once the range is below the formula's scale.
  if small == 0.0 { return large * min(0.5, large / scale) }
  F64.from_bits(small.bits() / 2 + large.bits() / 2)
}
