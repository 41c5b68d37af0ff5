// Closes in on a crossing that has been trapped between two samples.
import ./between
import ./goal { Goal }
import ./samples {
  Crossing, Sample, are_in_order, are_within, best_gap, gap_after, is_available, open_gap_after,
  wider,
}
import ./turns

// A formula can mislead the estimates again and again, so after this many evaluations a search with
// a step just halves. That takes at most 51 more, to trap an answer and settle it too, and widening
// takes at most 25 in all. So the default 200 are enough if the formula never turns or fails.
const evaluations_before_halving = 100

// Returns an input inside the crossing, or none if it can't be narrowed any further.
pub fn next_input(goal: Goal, samples: [Sample], crossing: Crossing) -> F64? {
  proved require are_within(samples, goal), are_in_order(samples), crossing.fits(samples)
  claim if result is some(input) { is_available(goal, samples, input) }

  if crossing.error_count() > 0 { return next_among_errors(goal, samples, crossing) }
  narrow(goal, samples, crossing.left, goal.target)
}

// Returns an input between this sample and the next, aimed at where the formula passes `level`.
pub fn narrow(goal: Goal, samples: [Sample], left: Int, level: F64) -> F64? {
  proved require are_within(samples, goal), 0 <= left < samples.size - 1

  gap = gap_after(samples, left)
  if goal.grid is not none and samples.size >= evaluations_before_halving {
    return gap.middle(goal)
  }

  guess = estimate(level, samples, Crossing { left, right: left + 1 })
    else return between.split(goal.grid, gap.low, gap.high, goal.scale())
  between.nearest(goal.grid, gap.low, gap.high, guess)
}

// Returns whether the crossing has been narrowed a long way, and now looks like a jump.
//
// This and `looks_blocked` are called inside a `filter`, where a `proved require` would keep
// `stet prove --thorough` from showing that a request terminates.
pub fn looks_like_jump(goal: Goal, samples: [Sample], crossing: Crossing) -> Bool {
  require 0 <= crossing.left < crossing.right < samples.size

  crossing.span(samples).is_narrow(goal.scale())
    and estimate(goal.target, samples, crossing) is none
}

// Returns whether errors are spread all through the crossing, and reach almost to its ends.
pub fn looks_blocked(samples: [Sample], crossing: Crossing) -> Bool {
  require 0 <= crossing.left < crossing.right < samples.size

  width = crossing.span(samples).width()
  for at in crossing.left..crossing.right {
    is_edge = at == crossing.left or at == crossing.right - 1
    if gap_after(samples, at).width() >= width / (if is_edge { 1024.0 } else { 8.0 }) {
      return false
    }
  }

  true
}

// It moves one of the crossing's ends inward, unless another move has the turn and an input to try.
// The aim is a little off, because a formula may fail just where it meets the target.
fn next_among_errors(goal: Goal, samples: [Sample], crossing: Crossing) -> F64? {
  proved require are_within(samples, goal), crossing.fits(samples)

  edge = try wider(
    open_gap_after(goal, samples, crossing.left),
    open_gap_after(goal, samples, crossing.right - 1),
  )
  inside = samples[crossing.left..crossing.right + 1]
  margin = goal.tolerance / 2.0
  probe = match turns.among_errors(samples) {
    :aim_under => untried_near(goal, inside, estimate(goal.target - margin, samples, crossing))
    :aim_over => untried_near(goal, inside, estimate(goal.target + margin, samples, crossing))
    :split_widest => best_gap(goal, inside, gap => gap.width())?.middle(goal)
    :move_end => none
  }

  probe else between.split(goal.grid, edge.low, edge.high, goal.scale())
}

fn untried_near(goal: Goal, samples: [Sample], guess: F64?) -> F64? {
  proved require are_within(samples, goal)

  input = try guess
  gap = gap_after(samples, try samples[1..].find_where(sample => sample.input >= input))
  between.nearest(goal.grid, gap.low, gap.high, input)
}

// Estimates where the formula meets the target, from the crossing's ends and a value beyond one of
// them. Returns none unless those three look like part of a smooth curve.
fn estimate(target: F64, samples: [Sample], crossing: Crossing) -> F64? {
  proved require crossing.fits(samples)

  left = samples[crossing.left]
  right = samples[crossing.right]
  before = samples[..crossing.left].last_where(sample => sample.value is not none)
  after = samples[crossing.right + 1..].first_where(sample => sample.value is not none)

  // Prefer the newer end's neighbor. The older end's could make the curve look smooth again and
  // again, while the newer end barely moved.
  if before is some(outer) and (left.number > right.number or after is none) {
    interpolate(target, left, right, outer)
  } else {
    interpolate(target, right, left, try after)
  }
}

// Inverse quadratic interpolation, where `a` lies between `b` and `c`. The test of whether it can
// be trusted is from T. R. Chandrupatla, Advances in Engineering Software 28 (1997), 145-149.
fn interpolate(target: F64, a: Sample, b: Sample, c: Sample) -> F64? {
  fa = (try a.value) - target
  fb = (try b.value) - target
  fc = (try c.value) - target
  run = (a.input - b.input) / (c.input - b.input)
  rise = (fa - fb) / (fc - fb)
  if not (rise * rise < run and (1.0 - rise) * (1.0 - rise) < 1.0 - run) { return none }

  weight_of_b = fa / (fb - fa) * (fc / (fb - fc))
  weight_of_c = fa / (fc - fa) * (fb / (fc - fb))
  guess = a.input + weight_of_b * (b.input - a.input) + weight_of_c * (c.input - a.input)
  if guess.is_finite() { guess } else { none }
}
