// Closes in on a crossing that has been trapped between two samples.
import ./between
import ./goal { Goal }
import ./samples { Crossing, Sample }
import ./widening

// Returns an input inside the crossing, or none if it can't be narrowed any further.
pub fn next_input(goal: Goal, samples: [Sample], crossing: Crossing) -> F64? {
  if crossing.right > crossing.left + 1 { return none }
  low = samples[crossing.left].input
  high = samples[crossing.right].input
  if estimate(goal, samples, crossing) is some(guess) { return between.nearest(low, high, guess) }
  between.split(low, high, widening.first_step(goal))
}

// Estimates where the formula meets the target, from the crossing's ends and the nearest sample
// outside it. Returns none unless those three look like part of a smooth curve.
fn estimate(goal: Goal, samples: [Sample], crossing: Crossing) -> F64? {
  left = samples[crossing.left]
  right = samples[crossing.right]
  before = samples.get(crossing.left - 1)
  after = samples.get(crossing.right + 1)
  room_before = if before is some(sample) { left.input - sample.input } else { F64.infinity() }
  room_after = if after is some(sample) { sample.input - right.input } else { F64.infinity() }
  if room_before < room_after {
    interpolate(goal.target, left, right, try before)
  } else {
    interpolate(goal.target, right, left, try after)
  }
}

// Inverse quadratic interpolation, where `a` lies between `b` and `c`. The test of whether it can
// be trusted is from T. R. Chandrupatla, Advances in Engineering Software 28 (1997), 145-149.
fn interpolate(target: F64, a: Sample, b: Sample, c: Sample) -> F64? {
  fa = (try a.value) - target
  fb = (try b.value) - target
  fc = (try c.value) - target
  run = (a.input - b.input) / (c.input - b.input)
  rise = (fa - fb) / (fc - fb)
  if not (rise * rise < run and (1.0 - rise) * (1.0 - rise) < 1.0 - run) { return none }

  weight_of_b = fa / (fb - fa) * (fc / (fb - fc))
  weight_of_c = fa / (fc - fa) * (fb / (fc - fb))
  guess = a.input + weight_of_b * (b.input - a.input) + weight_of_c * (c.input - a.input)
  if guess.is_finite() { guess } else { none }
}
