// Says why a search ended with no answer. It states only what the samples show.
import ./goal { Goal }
import ./samples { Gap, Sample, crossings }

// Where a reason has a Gap, the results at its ends are on opposite sides of the target.
pub type Reason =
  | jump(Gap)                // The ends are neighboring floats, so no input lies between them.
  | errors_at_crossing(Gap)  // Every input that was tried between the ends gave an error.
  | still_closing(Gap)       // The evaluations ran out before the gap was narrowed all the way.
  | still_widening           // They ran out with no crossing, before both limits were tried.
  | no_crossing              // Both limits were tried, and all the values are on one side.
  | all_errors               // No input gave a value.

pub data Diagnosis {
  reason: Reason,
  closest: Sample?,  // the sample whose value was nearest the target
  evaluations: Int,
}

spec fn is_straddled(goal: Goal, samples: [Sample], gap: Gap) -> Bool {
  any a in samples {
    any b in samples {
      identical(a.input, gap.low)
        and identical(b.input, gap.high)
        and a.value is some(from)
        and b.value is some(to)
        and (from < goal.target) != (to < goal.target)
    }
  }
}

pub fn diagnose(goal: Goal, samples: [Sample]) -> Diagnosis {
  claim (result.reason is :all_errors) == every sample in samples { sample.value is none }
  claim if result.reason is :jump(gap) | :errors_at_crossing(gap) | :still_closing(gap) {
    is_straddled(goal, samples, gap)
  }

  values = samples.filter(sample => sample.value is not none)
  Diagnosis {
    reason: if values.is_empty() { :all_errors } else { reason_for(goal, samples) },
    closest: values.min_by(sample => sample.miss(goal)),
    evaluations: samples.size,
  }
}

// Of several crossings, it describes the one that came nearest the target.
fn reason_for(goal: Goal, samples: [Sample]) -> Reason {
  if crossings(goal, samples).min_by(each => each.miss(goal, samples)) is some(crossing) {
    span = crossing.span(samples)
    if crossing.error_count() > 0 { return :errors_at_crossing(span) }
    return if span.is_empty() { :jump(span) } else { :still_closing(span) }
  }

  has_tried_limits = samples.any(sample => sample.input == goal.low)
    and samples.any(sample => sample.input == goal.high)
  if has_tried_limits { :no_crossing } else { :still_widening }
}
