// Says why a search ended with no answer. It states only what the samples show.
import ./goal { Goal }
import ./samples {
  Crossing, Gap, Sample, all_miss, are_in_order, are_within, crossings, find_nearest, is_crossing,
}
import ./truth {
  applies, are_all_errors, cross, falls_between_steps, is_either_as_near, is_final,
  is_nearest_crossing, is_nearest_step_across, is_true_diagnosis, none_is_nearer, step_across,
}

// Where a reason has two ends, their results are on opposite sides of the target.
pub type Reason =
  | between_steps(from: Sample, to: Sample)  // The ends are neighboring multiples of the step.
  | jump(Gap)  // The ends are neighboring floats, so no input lies between them.
  | errors_at_crossing(Gap)  // Every input that was tried between the ends gave an error.
  | still_closing(Gap)  // The evaluations ran out before the gap was narrowed all the way.
  | still_widening  // They ran out with no crossing, before both limits were tried.
  | no_crossing  // Both limits were tried, and all the values are on one side.
  | all_errors  // No input gave a value.

pub data Diagnosis {
  reason: Reason,
  closest: Sample?,  // the sample whose value was nearest the target
  evaluations: Int,
}

pub fn diagnose(goal: Goal, samples: [Sample]) -> Diagnosis {
  proved require are_within(samples, goal), are_in_order(samples), all_miss(samples, goal)
  proved require samples.size == goal.evaluations or is_final(goal, samples)
  claim is_true_diagnosis(result, goal, samples)

  values = samples.filter(sample => sample.value is not none)
  Diagnosis {
    reason: if values.is_empty() { :all_errors } else { reason_for(goal, samples) },
    closest: find_nearest(goal, values).map(at => values[at]),
    evaluations: samples.size,
  }
}

// Returns the crossings whose ends are neighboring multiples of the step.
pub fn step_crossings(goal: Goal, samples: [Sample]) -> List<Crossing> {
  proved require are_within(samples, goal), are_in_order(samples), all_miss(samples, goal)
  claim every crossing in result {
    is_crossing(goal, samples, crossing)
      and step_across(goal, samples[crossing.left], samples[crossing.right])
  }

  claim every left in 0..samples.size {
    every right in 0..samples.size {
      if step_across(goal, samples[left], samples[right]) { result.has(Crossing { left, right }) }
    }
  }

  claim result.is_empty() == not falls_between_steps(goal, samples)

  var found = List<Crossing>()
  if goal.grid is none { return found }
  for crossing in crossings(goal, samples) {
    invariant every each in found {
      is_crossing(goal, samples, each)
        and step_across(goal, samples[each.left], samples[each.right])
    }

    if crossing.span(samples).is_empty(goal) { found.push(crossing) }
  }

  found
}

// Of several crossings, it describes the one that came nearest the target, though one that's
// between steps comes before any other.
fn reason_for(goal: Goal, samples: [Sample]) -> Reason {
  proved require are_within(samples, goal), are_in_order(samples), all_miss(samples, goal)
  proved require samples.size == goal.evaluations or is_final(goal, samples)
  proved require not are_all_errors(samples)
  claim applies(result, goal, samples)

  if nearest_of(goal, samples, step_crossings(goal, samples)) is some(crossing) {
    prove is_nearest_step_across(goal, samples, samples[crossing.left], samples[crossing.right])
    return :between_steps(samples[crossing.left], samples[crossing.right])
  }

  if nearest_of(goal, samples, crossings(goal, samples)) is some(crossing) {
    proof nearest_by_position(goal, samples, crossing)
    span = crossing.span(samples)
    if crossing.error_count() > 0 { return :errors_at_crossing(span) }
    return if span.is_empty(goal) { :jump(span) } else { :still_closing(span) }
  }

  has_tried_limits = samples.any(sample => sample.input == goal.low)
    and samples.any(sample => sample.input == goal.high)
  if has_tried_limits { :no_crossing } else { :still_widening }
}

// Returns the crossing that has the end nearest the target, or the first in a tie.
fn nearest_of(goal: Goal, samples: [Sample], all: [Crossing]) -> Crossing? {
  proved require all_miss(samples, goal)
  proved require every crossing in all { is_crossing(goal, samples, crossing) }
  claim if result is some(best) {
    all.has(best) and every other in all { comes_as_near(goal, samples, best, other) }
  } else {
    all.is_empty()
  }

  // Both ends of each are compared. They can tie by rounding, and yet only one of them be nearer
  // than the best so far.
  var best = try all.first()
  var nearest = samples[best.left]
  for at, crossing in all {
    invariant all.has(best)
    invariant identical(nearest, samples[best.left]) or identical(nearest, samples[best.right])
    invariant every earlier in 0..at {
      not samples[all[earlier].left].is_nearer(nearest, goal)
        and not samples[all[earlier].right].is_nearer(nearest, goal)
    }

    (left, right) = (samples[crossing.left], samples[crossing.right])
    if left.is_nearer(nearest, goal) { (best, nearest) = (crossing, left) }
    if right.is_nearer(nearest, goal) { (best, nearest) = (crossing, right) }
  }

  best
}

spec fn comes_as_near(goal: Goal, samples: [Sample], best: Crossing, other: Crossing) -> Bool {
  best.fits(samples)
    and other.fits(samples)
    and is_either_as_near(goal, samples[best.left], samples[best.right], samples[other.left])
    and is_either_as_near(goal, samples[best.left], samples[best.right], samples[other.right])
}

// The code finds a crossing by its positions in the list, and a caller by its inputs.
proof fn nearest_by_position(goal: Goal, samples: [Sample], best: Crossing) {
  require are_in_order(samples), all_miss(samples, goal), is_crossing(goal, samples, best)
  require every other: Crossing {
    if is_crossing(goal, samples, other) { comes_as_near(goal, samples, best, other) }
  }

  claim is_nearest_crossing(best.span(samples), goal, samples)

  prove every left in 0..samples.size {
    every right in 0..samples.size {
      if cross(goal, samples, samples[left], samples[right]) {
        is_crossing(goal, samples, Crossing { left, right })
      }
    }
  }

  prove none_is_nearer(goal, samples, samples[best.left], samples[best.right])
}
