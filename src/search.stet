// One search. Between evaluations it's only data, so it holds no worker while its caller computes.
import ./decimals { round }
import ./diagnosis { Diagnosis, diagnose, step_crossings }
import ./goal { Goal }
import ./samples { Sample, all_miss, are_in_order, are_within, is_untried }
import ./settling
import ./strategy
import ./truth {
  falls_between_steps, has_settled_answer, is_final, is_rounding_try, is_true_diagnosis,
  is_true_preferred_answer, is_true_rounded_answer,
}

pub type Search {
  pub readonly goal: Goal,
  pub readonly input: F64,  // what the caller has been asked to evaluate
  pub readonly samples: List<Sample>,
}
  // The caller is only asked for an allowed input, and never once too often.
  claim @goal.allows(@input)
  claim @samples.size + 1 <= @goal.evaluations
  claim are_within(@samples, @goal)

  // No input is asked for twice, so each has just one result.
  claim is_untried(@samples, @input)
  claim are_in_order(@samples)

  claim every sample in @samples {
    if sample.value is some(value) { value.is_finite() }
  }

  // It's still open only because it has no answer and the target isn't between steps, or because it
  // has yet to settle the answer that the caller prefers, or to learn the result of the rounded
  // one.
  claim if all_miss(@samples, @goal) {
    not falls_between_steps(@goal, @samples)
  } else if @goal.decimals is some(places) {
    is_rounding_try(@goal, @samples, places, @input)
  } else {
    @goal.prefer is not none and not has_settled_answer(@goal, @samples)
  }

pub data Answer {
  input: F64,
  value: F64,
  evaluations: Int,
  settled: Bool? = none,  // only for a search with a preference
  rounded: Bool? = none,  // only for a search with decimals
}

// What becomes of a search once it has been given a result.
pub type Progress = continues(Search) | found(Answer) | failed(Diagnosis)

pub fn Search.new(goal: Goal) -> Search { Search { goal, input: goal.start, samples: [] } }

// The samples, with the caller's result for `input` put in its place among them.
pub spec fn Search.samples_after(self, reported: F64?) -> [Sample] {
  at = @samples.find_where(sample => sample.input > @input) else @samples.size
  value: F64? = if reported is some(number) and number.is_finite() { number } else { none }
  @samples[..at] + [Sample { number: @samples.size + 1, input: @input, value }] + @samples[at..]
}

// Takes the result for `input`. None, an infinity and a NaN all mean that the formula failed there.
pub fn Search.advance(take self, reported: F64?) -> Progress {
  // With no preference or decimals, it succeeds exactly when the caller's own result is within the
  // tolerance.
  claim if @goal.prefer is none and @goal.decimals is none {
    (result is :found(_))
      == (reported is some(number)
        and number.is_finite()
        and (number - @goal.target).abs() <= @goal.tolerance)
  }

  // Rounding an answer takes at most one more evaluation, and never loses it.
  claim if @goal.decimals is not none and not all_miss(@samples, @goal) { result is :found(_) }

  claim if result is :found(answer) {
    (answer.rounded is none) == (@goal.decimals is none)
      and if @goal.decimals is not none {
        is_true_rounded_answer(answer, @goal, @samples_after(reported))
      } else if @goal.prefer is none {
        answer.input == @input
          and answer.value == reported
          and answer.evaluations == @samples.size + 1
          and answer.settled is none
      } else {
        is_true_preferred_answer(answer, @goal, @samples_after(reported))
      }
  }

  // Every result uses up one evaluation, even an error, and the goal never changes.
  claim if result is :continues(next) {
    next.samples.size == @samples.size + 1 and identical(next.goal, @goal)
  }

  // It records the input that it asked for with the result that it was given, and forgets nothing.
  claim if result is :continues(next) { identical(next.samples, @samples_after(reported)) }

  claim if result is :failed(diagnosis) {
    is_true_diagnosis(diagnosis, @goal, @samples_after(reported))
  }

  // It doesn't give up while it has an evaluation left and an input to spend it on, unless the
  // target is between steps.
  claim if result is :failed(_) {
    @samples.size + 1 == @goal.evaluations or is_final(@goal, @samples_after(reported))
  }

  evaluations = @samples.size + 1
  value: F64? = if reported is some(number) and number.is_finite() { number } else { none }
  if @goal.prefer is none
      and @goal.decimals is none
      and value is some(number)
      and @goal.is_met_by(number) {
    return :found(Answer { input: @input, value: number, evaluations })
  }

  Search { goal, input, samples: earlier } = take self
  var samples = earlier
  at = samples.partition_point(sample => sample.input < input)
  samples.insert(at, Sample { number: evaluations, input, value })
  if goal.decimals is some(places) {
    // If there was an answer already, this result is for its rounded input.
    if samples.find_where(sample => sample.input != input and sample.is_answer(goal))
        is some(full) {
      rounded = samples[at].is_answer(goal)
      return :found(Answer { ..answer_at(samples, if rounded { at } else { full }), rounded })
    }

    // A rounded input is a new one, so it's no answer until the caller has evaluated it.
    if samples[at].is_answer(goal) {
      next = round(input, places)
      if evaluations < goal.evaluations
          and goal.low <= next <= goal.high
          and samples.all(sample => sample.input != next) {
        return :continues(Search { goal, input: next, samples })
      }

      return :found(Answer { ..answer_at(samples, at), rounded: next == input })
    }
  }

  if goal.prefer is some(prefer) and settling.find_answer(goal, samples, prefer) is some(best) {
    further = settling.next_input(goal, samples, prefer, best)
    if evaluations < goal.evaluations and further is some(next) {
      return :continues(Search { goal, input: next, samples })
    }

    return :found(Answer { ..answer_at(samples, best), settled: further is none })
  }

  if evaluations < goal.evaluations
      and step_crossings(goal, samples).is_empty()
      and strategy.next_input(goal, samples) is some(next) {
    return :continues(Search { goal, input: next, samples })
  }

  :failed(diagnose(goal, samples))
}

fn answer_at(samples: [Sample], at: Int) -> Answer {
  Answer {
    input: samples[at].input,
    value: samples[at].value else panic("an answer has a value"),
    evaluations: samples.size,
  }
}
