// What makes a diagnosis, or a preferred or rounded answer, true, as README.md puts it. Only claims
// use this, and it calls none of the code that it judges. It takes `round` as given. It has
// README.md's numbers, and not the code's constants, so that it can catch a slip in one.
import ./answer { Answer }
import ./between { are_neighbors }
import ./decimals { has_places, round }
import ./diagnosis { Diagnosis, Reason }
import ./goal { Goal, Preference }
import ./samples { Gap, Sample, all_miss, is_available, is_exhausted, is_untried }

// Whether a search with no answer may end with this diagnosis.
pub spec fn is_true_diagnosis(diagnosis: Diagnosis, goal: Goal, samples: [Sample]) -> Bool {
  opaque

  all_miss(samples, goal)
    and diagnosis.evaluations == samples.size
    and is_closest(diagnosis.closest, goal, samples)
    and applies(diagnosis.reason, goal, samples)
}

pub spec fn applies(reason: Reason, goal: Goal, samples: [Sample]) -> Bool {
  has_run_out = samples.size == goal.evaluations
  has_tried_limits = not is_untried(samples, goal.low) and not is_untried(samples, goal.high)
  (reason is :between_steps(_, _)) == falls_between_steps(goal, samples) and match reason {
    :between_steps(from, to) => is_nearest_step_across(goal, samples, from, to)
    :jump(gap) => goal.grid is none
      and is_nearest_crossing(gap, goal, samples)
      and are_neighbors(goal.grid, gap.low, gap.high)
    :errors_at_crossing(gap) =>
      is_nearest_crossing(gap, goal, samples) and was_entered(gap, samples)
    :still_closing(gap) => is_nearest_crossing(gap, goal, samples)
      and not are_neighbors(goal.grid, gap.low, gap.high)
      and not was_entered(gap, samples)
      and has_run_out
    :still_widening => are_on_one_side(goal, samples) and not has_tried_limits and has_run_out
    :no_crossing => are_on_one_side(goal, samples) and has_tried_limits
    :all_errors => are_all_errors(samples)
  }
}

// Whether a search with no answer is over, even if it has evaluations left.
pub spec fn is_final(goal: Goal, samples: [Sample]) -> Bool {
  is_exhausted(goal, samples) or falls_between_steps(goal, samples)
}

pub spec fn are_all_errors(samples: [Sample]) -> Bool {
  every sample in samples { sample.value is none }
}

// Whether `a` has a value, and `b` has none that's nearer the target. Distances can tie by
// rounding, so it also says that `b` isn't on the way from `a` to the target.
pub spec fn is_as_near(goal: Goal, a: Sample, b: Sample) -> Bool {
  a.value is some(near)
    and if b.value is some(far) {
      (near - goal.target).abs() <= (far - goal.target).abs()
        and not (near < far < goal.target or goal.target < far < near)
    } else {
      true
    }
}

pub spec fn is_either_as_near(goal: Goal, a: Sample, b: Sample, other: Sample) -> Bool {
  is_as_near(goal, a, other) or is_as_near(goal, b, other)
}

pub spec fn is_closest(closest: Sample?, goal: Goal, samples: [Sample]) -> Bool {
  best = closest else return are_all_errors(samples)
  (any sample in samples { identical(sample, best) })
    and every other in samples { is_as_near(goal, best, other) }
}

pub spec fn are_opposite(goal: Goal, a: Sample, b: Sample) -> Bool {
  a.value is some(from)
    and b.value is some(to)
    and (from < goal.target < to or to < goal.target < from)
}

pub spec fn are_on_one_side(goal: Goal, samples: [Sample]) -> Bool {
  not are_all_errors(samples) and every a in samples {
    every b in samples { not are_opposite(goal, a, b) }
  }
}

// Whether the two are on opposite sides of the target, and only errors were found between them.
pub spec fn cross(goal: Goal, samples: [Sample], a: Sample, b: Sample) -> Bool {
  a.input < b.input and are_opposite(goal, a, b) and every sample in samples {
    if a.input < sample.input < b.input { sample.value is none }
  }
}

// Whether no crossing has an end that's nearer the target than both `a` and `b`.
pub spec fn none_is_nearer(goal: Goal, samples: [Sample], a: Sample, b: Sample) -> Bool {
  every c in samples {
    every d in samples {
      if cross(goal, samples, c, d) {
        is_either_as_near(goal, a, b, c) and is_either_as_near(goal, a, b, d)
      }
    }
  }
}

pub spec fn is_nearest_crossing(gap: Gap, goal: Goal, samples: [Sample]) -> Bool {
  any a in samples {
    any b in samples {
      identical(a.input, gap.low)
        and identical(b.input, gap.high)
        and cross(goal, samples, a, b)
        and none_is_nearer(goal, samples, a, b)
    }
  }
}

pub spec fn was_entered(gap: Gap, samples: [Sample]) -> Bool {
  any sample in samples { gap.low < sample.input < gap.high }
}

// Whether `b` is the next multiple of the step after `a`, and on the other side of the target.
pub spec fn step_across(goal: Goal, a: Sample, b: Sample) -> Bool {
  goal.grid is not none
    and a.input < b.input
    and are_neighbors(goal.grid, a.input, b.input)
    and are_opposite(goal, a, b)
}

pub spec fn falls_between_steps(goal: Goal, samples: [Sample]) -> Bool {
  any a in samples {
    any b in samples { step_across(goal, a, b) }
  }
}

// Whether the two are samples that step across, and no others that do have a nearer end.
pub spec fn is_nearest_step_across(goal: Goal, samples: [Sample], a: Sample, b: Sample) -> Bool {
  (any sample in samples { identical(sample, a) })
    and (any sample in samples { identical(sample, b) })
    and step_across(goal, a, b)
    and every c in samples {
      every d in samples {
        if step_across(goal, c, d) {
          is_either_as_near(goal, a, b, c) and is_either_as_near(goal, a, b, d)
        }
      }
    }
}

pub spec fn meets(goal: Goal, sample: Sample) -> Bool {
  sample.value is some(value) and (value - goal.target).abs() <= goal.tolerance
}

// Whether `a` is farther than `b` in the direction that the caller prefers.
pub spec fn is_beyond(prefer: Preference, a: F64, b: F64) -> Bool {
  if prefer is :lowest { a < b } else { a > b }
}

// Whether this sample is the lowest or the highest whose result was within the tolerance.
pub spec fn is_preferred(goal: Goal, samples: [Sample], prefer: Preference, best: Sample) -> Bool {
  meets(goal, best) and every other in samples {
    not (meets(goal, other) and is_beyond(prefer, other.input, best.input))
  }
}

// Whether the input is the last that's allowed, or the allowed input just beyond it has been tried.
pub spec fn is_settled(goal: Goal, samples: [Sample], prefer: Preference, input: F64) -> Bool {
  match prefer {
    :lowest => input == goal.low or any below in samples {
      below.input < input and are_neighbors(goal.grid, below.input, input)
    }
    :highest => input == goal.high or any above in samples {
      above.input > input and are_neighbors(goal.grid, input, above.input)
    }
  }
}

pub spec fn has_settled_answer(goal: Goal, samples: [Sample]) -> Bool {
  goal.prefer is some(prefer) and any best in samples {
    is_preferred(goal, samples, prefer, best) and is_settled(goal, samples, prefer, best.input)
  }
}

// Whether a search with a preference may end with this answer.
pub spec fn is_true_preferred_answer(answer: Answer, goal: Goal, samples: [Sample]) -> Bool {
  opaque

  goal.prefer is some(prefer)
    and (any best in samples {
      identical(best.input, answer.input)
        and best.value == answer.value
        and is_preferred(goal, samples, prefer, best)
    })
    and answer.evaluations == samples.size
    and answer.settled == is_settled(goal, samples, prefer, answer.input)
    and (answer.settled == true or samples.size == goal.evaluations)
}

// Whether no other input has had a result within the tolerance.
spec fn is_sole_answer(goal: Goal, samples: [Sample], input: F64) -> Bool {
  every sample in samples {
    if meets(goal, sample) { sample.input == input }
  }
}

// Whether this input is the try that rounding calls for: there's just one answer so far, and it
// rounds to the input.
pub spec fn is_rounding_try(goal: Goal, samples: [Sample], places: Int, input: F64) -> Bool {
  0 <= places <= 9 and any full in samples {
    meets(goal, full)
      and is_sole_answer(goal, samples, full.input)
      and identical(round(full.input, places), input)
  }
}

// Whether an answer rounds to this input, and so does every other answer but the input itself.
spec fn all_round_to(goal: Goal, samples: [Sample], places: Int, input: F64) -> Bool {
  0 <= places <= 9
    and (any full in samples { meets(goal, full) and round(full.input, places) == input })
    and every sample in samples {
      if meets(goal, sample) {
        sample.input == input or round(sample.input, places) == input
      }
    }
}

// Whether the rounded input is another one, which has missed or which the caller can't be asked
// for.
spec fn cannot_round(goal: Goal, samples: [Sample], places: Int, input: F64) -> Bool {
  0 <= places <= 9
    and round(input, places) != input
    and is_sole_answer(goal, samples, input)
    and (not is_available(goal, samples, round(input, places)) or samples.size == goal.evaluations)
}

// Whether a search with decimals may end with this answer.
pub spec fn is_true_rounded_answer(answer: Answer, goal: Goal, samples: [Sample]) -> Bool {
  opaque

  goal.decimals is some(places)
    and (any given in samples {
      identical(given.input, answer.input) and given.value == answer.value and meets(goal, given)
    })
    and answer.evaluations == samples.size
    and answer.settled is none
    and if answer.rounded == true {
      has_places(answer.input, places) and all_round_to(goal, samples, places, answer.input)
    } else {
      cannot_round(goal, samples, places, answer.input)
    }
}
