// Ways to pick an input strictly between two others. Each returns none if the two are neighboring
// floats, and none of them overflows, however far apart they are.

pub spec fn are_neighbors(low: F64, high: F64) -> Bool {
  every x: F64 { not (low < x < high) }
}

// Returns the guess if it's inside, and otherwise the nearest number that is.
pub fn nearest(low: F64, high: F64, guess: F64) -> F64? {
  claim if result is some(x) { low < x < high } else { are_neighbors(low, high) }

  input = if low < guess < high {
    guess
  } else if guess >= high {
    high.nextafter(low)
  } else {
    low.nextafter(high)
  }

  if low < input < high { input } else { none }
}

pub fn middle(low: F64, high: F64) -> F64? { nearest(low, high, low / 2.0 + high / 2.0) }

// Halves the range in orders of magnitude, and then in size. Repeating it gets down to neighboring
// floats in under 80 steps, where plain halving takes over a thousand to get to zero.
pub fn split(low: F64, high: F64, scale: F64) -> F64? {
  claim if result is some(x) { low < x < high }

  guess = if low >= 0.0 {
    split_magnitudes(low.abs(), high, scale)
  } else if high <= 0.0 {
    -split_magnitudes(high.abs(), -low, scale)
  } else {
    0.0
  }

  nearest(low, high, guess)
}

fn split_magnitudes(small: F64, large: F64, scale: F64) -> F64 {
  // Zero has no magnitude, so approach it ever faster once the range is below the formula's scale.
  if small == 0.0 { return large * min(0.5, large / scale) }
  F64.from_bits(small.bits() / 2 + large.bits() / 2)
}
