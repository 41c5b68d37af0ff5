// Once a search has an answer, follows its run of answers to the end that the caller prefers.
import ./answer { Answer, Candidate, answer_at }
import ./between
import ./closing
import ./goal { Goal, Preference }
import ./samples { Sample, are_in_order, are_within, gap_after, is_available }
import ./truth { is_preferred, is_settled, meets }
import ./widening

// Returns none until there's an answer.
pub fn find_candidate(goal: Goal, samples: [Sample], prefer: Preference) -> Candidate? {
  proved require are_within(samples, goal), are_in_order(samples)

  best = try find_answer(goal, samples, prefer)
  further = next_input(goal, samples, prefer, best)
  answer = Answer { ..answer_at(samples, best), settled: further is none }
  Candidate { answer, next_input: further }
}

// Returns the position of the lowest or the highest answer, if there is one.
fn find_answer(goal: Goal, samples: [Sample], prefer: Preference) -> Int? {
  proved require are_in_order(samples)
  claim if result is some(at) {
    0 <= at < samples.size and is_preferred(goal, samples, prefer, samples[at])
  } else {
    every sample in samples { not meets(goal, sample) }
  }

  match prefer {
    :lowest => samples.find_where(sample => sample.is_answer(goal))
    :highest => samples.find_last_where(sample => sample.is_answer(goal))
  }
}

// Returns an input between the answer at this position and the sample or limit beyond it. If
// there's none, the answer is settled.
fn next_input(goal: Goal, samples: [Sample], prefer: Preference, at: Int) -> F64? {
  proved require are_within(samples, goal), are_in_order(samples), 0 <= at < samples.size
  claim if result is some(input) { is_available(goal, samples, input) }
  claim (result is none) == is_settled(goal, samples, prefer, samples[at].input)

  answer = samples[at].input
  beyond = if prefer is :lowest { at - 1 } else { at + 1 }
  if beyond < 0 { return widening.below(goal, answer) }
  if beyond == samples.size { return widening.above(goal, answer) }

  // Most often there's only one answer, and its neighbor settles it.
  left = min(at, beyond)
  if samples.count(sample => sample.is_answer(goal)) == 1 {
    gap = gap_after(samples, left)
    return between.nearest(goal.grid, gap.low, gap.high, answer)
  }

  // The run ends where the formula leaves the tolerance.
  margin = if samples[beyond].side(goal) == :under { -goal.tolerance } else { goal.tolerance }
  closing.narrow(goal, samples, left, goal.target + margin)
}
