// One search. Between evaluations it's only data, so it holds no worker while its caller computes.
import ./diagnosis { Diagnosis, diagnose }
import ./goal { Goal }
import ./samples { Sample, are_in_order, are_within, is_untried }
import ./strategy

pub type Search {
  pub readonly goal: Goal,
  pub readonly input: F64,  // what the caller has been asked to evaluate
  pub readonly samples: List<Sample>,
}
  // The caller is only asked for an input within its limits, and never once too often.
  claim @goal.low <= @input <= @goal.high
  claim @samples.size + 1 <= @goal.evaluations
  claim are_within(@samples, @goal)

  // No input is asked for twice, so each has just one result.
  claim is_untried(@samples, @input)
  claim are_in_order(@samples)

pub data Answer { input: F64, value: F64, evaluations: Int }

pub type Step = continues(Search) | found(Answer) | failed(Diagnosis)

pub fn Search.new(goal: Goal) -> Search { Search { goal, input: goal.start, samples: [] } }

// Takes the result for `input`. None, an infinity and a NaN all mean that the formula failed there.
pub fn Search.advance(take self, reported: F64?) -> Step {
  // It succeeds exactly when the caller's own result is within the tolerance.
  claim (result is :found(_))
    == (reported is some(number)
      and number.is_finite()
      and (number - @goal.target).abs() <= @goal.tolerance)
  claim if result is :found(answer) { answer.input == @input and answer.value == reported }

  // Every result uses up one evaluation, even an error, and the goal never changes.
  claim if result is :continues(next) {
    next.samples.size == @samples.size + 1 and identical(next.goal, @goal)
  }

  evaluations = @samples.size + 1
  value: F64? = if reported is some(number) and number.is_finite() { number } else { none }
  if value is some(number) and @goal.is_met_by(number) {
    return :found(Answer { input: @input, value: number, evaluations })
  }

  Search { goal, input, samples: earlier } = take self
  var samples = earlier
  at = samples.partition_point(sample => sample.input < input)
  samples.insert(at, Sample { number: evaluations, input, value })
  if evaluations < goal.evaluations and strategy.next_input(goal, samples) is some(next) {
    return :continues(Search { goal, input: next, samples })
  }

  :failed(diagnose(goal, samples))
}
