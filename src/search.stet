// One search. Between evaluations it's only data, so it holds no worker while its caller computes.
import ./answer { Answer, Candidate, answer_at }
import ./diagnosis { Diagnosis, diagnose, step_crossings }
import ./goal { Goal }
import ./rounding
import ./samples { Sample, all_miss, are_in_order, are_within, is_untried }
import ./settling
import ./strategy
import ./truth {
  falls_between_steps, has_settled_answer, is_final, is_rounding_try, is_true_diagnosis,
  is_true_preferred_answer, is_true_rounded_answer,
}

pub type Search {
  pub readonly goal: Goal,
  pub readonly input: F64,  // what the caller has been asked to evaluate
  pub readonly samples: List<Sample>,
}
  // The caller is only asked for an allowed input, and never once too often.
  claim @goal.allows(@input)
  claim @samples.size + 1 <= @goal.evaluations
  claim are_within(@samples, @goal)

  // No input is asked for twice, so each has just one result.
  claim is_untried(@samples, @input)
  claim are_in_order(@samples)

  claim every sample in @samples {
    if sample.value is some(value) { value.is_finite() }
  }

  // It's still open only because it has no answer and the target isn't between steps, or because it
  // has yet to settle the answer that the caller prefers, or to learn the result of the rounded
  // one.
  claim if all_miss(@samples, @goal) {
    not falls_between_steps(@goal, @samples)
  } else if @goal.decimals is some(places) {
    is_rounding_try(@goal, @samples, places, @input)
  } else {
    @goal.prefer is not none and not has_settled_answer(@goal, @samples)
  }

// What becomes of a search once it has been given a result.
pub type Progress = continues(Search) | found(Answer) | failed(Diagnosis)

pub fn Search.new(goal: Goal) -> Search { Search { goal, input: goal.start, samples: [] } }

// The samples, with the caller's result for `input` put in its place among them.
pub spec fn Search.samples_after(self, reported: F64?) -> [Sample] {
  at = @samples.find_where(sample => sample.input > @input) else @samples.size
  value: F64? = if reported is some(number) and number.is_finite() { number } else { none }
  @samples[..at] + [Sample { number: @samples.size + 1, input: @input, value }] + @samples[at..]
}

// Takes the result for `input`. None, an infinity and a NaN all mean that the formula failed there.
pub fn Search.advance(take self, reported: F64?) -> Progress {
  // With no preference or decimals, it succeeds exactly when the caller's own result is within the
  // tolerance.
  claim if @goal.prefer is none and @goal.decimals is none {
    (result is :found(_))
      == (reported is some(number)
        and number.is_finite()
        and (number - @goal.target).abs() <= @goal.tolerance)
  }

  // Rounding an answer takes at most one more evaluation, and never loses it.
  claim if @goal.decimals is not none and not all_miss(@samples, @goal) { result is :found(_) }

  claim if result is :found(answer) {
    (answer.rounded is none) == (@goal.decimals is none)
      and if @goal.decimals is not none {
        is_true_rounded_answer(answer, @goal, @samples_after(reported))
      } else if @goal.prefer is none {
        answer.input == @input
          and answer.value == reported
          and answer.evaluations == @samples.size + 1
          and answer.settled is none
      } else {
        is_true_preferred_answer(answer, @goal, @samples_after(reported))
      }
  }

  // It records the input that it asked for with the result that it was given, so even an error uses
  // up an evaluation. It forgets nothing, and the goal never changes.
  claim if result is :continues(next) {
    identical(next.samples, @samples_after(reported)) and identical(next.goal, @goal)
  }

  claim if result is :failed(diagnosis) {
    is_true_diagnosis(diagnosis, @goal, @samples_after(reported))
  }

  // It doesn't give up while it has an evaluation left and an input to spend it on, unless the
  // target is between steps.
  claim if result is :failed(_) {
    @samples.size + 1 == @goal.evaluations or is_final(@goal, @samples_after(reported))
  }

  Search { goal, input, samples: earlier } = take self
  var samples = earlier
  latest = record(edit samples, input, reported)
  can_go_on = samples.size < goal.evaluations
  if find_candidate(goal, samples, latest) is some(candidate) {
    if can_go_on and candidate.next_input is some(next) {
      return :continues(Search { goal, input: next, samples })
    }

    return :found(candidate.answer)
  }

  if can_go_on
      and step_crossings(goal, samples).is_empty()
      and strategy.next_input(goal, samples) is some(next) {
    return :continues(Search { goal, input: next, samples })
  }

  :failed(diagnose(goal, samples))
}

// Puts a result in its place among the samples, and returns that position.
fn record(edit samples: List<Sample>, input: F64, reported: F64?) -> Int {
  proved require are_in_order(samples)

  value: F64? = if reported is some(number) and number.is_finite() { number } else { none }
  at = samples.partition_point(sample => sample.input < input)
  samples.insert(at, Sample { number: samples.size + 1, input, value })
  at
}

// Returns the best answer so far, if any, of the kind that the caller asked for.
fn find_candidate(goal: Goal, samples: [Sample], latest: Int) -> Candidate? {
  proved require are_within(samples, goal), are_in_order(samples), 0 <= latest < samples.size

  if goal.decimals is some(places) {
    return rounding.find_candidate(goal, samples, places, latest)
  }

  if goal.prefer is some(prefer) { return settling.find_candidate(goal, samples, prefer) }

  // A plain search ends at its first answer, so only the newest sample can be one.
  if not samples[latest].is_answer(goal) { return none }
  Candidate { answer: answer_at(samples, latest) }
}
