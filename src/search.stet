// One search. Between evaluations it's only data, so it holds no worker while its caller computes.
import ./diagnosis { Diagnosis, diagnose }
import ./goal { Goal }
import ./samples { Sample }
import ./strategy

pub type Search {
  pub readonly goal: Goal,
  pub readonly input: F64,  // what the caller has been asked to evaluate
  pub readonly samples: List<Sample>,
}

pub data Answer { input: F64, value: F64, evaluations: Int }

pub type Step = continues(Search) | found(Answer) | failed(Diagnosis)

pub fn Search.new(goal: Goal) -> Search { Search { goal, input: goal.start, samples: [] } }

// Takes the result for `input`. None, an infinity and a NaN all mean that the formula failed there.
pub fn Search.advance(take self, reported: F64?) -> Step {
  evaluations = @samples.size + 1
  value: F64? = if reported is some(number) and number.is_finite() { number } else { none }
  if value is some(number) and @goal.is_met_by(number) {
    return :found(Answer { input: @input, value: number, evaluations })
  }

  Search { goal, input, samples: earlier } = take self
  var samples = earlier
  samples.insert(samples.partition_point(sample => sample.input < input), Sample { input, value })
  if evaluations < goal.evaluations and strategy.next_input(goal, samples) is some(next) {
    return :continues(Search { goal, input: next, samples })
  }

  :failed(diagnose(goal, samples))
}
