// Once a search with decimals has an answer, tries its rounded input, and chooses between the two.
import ./answer { Answer, Candidate, answer_at }
import ./decimals { max_places, round }
import ./goal { Goal }
import ./samples { Sample }

// Returns none until there's an answer. `latest` is the position of the newest sample.
pub fn find_candidate(goal: Goal, samples: [Sample], places: Int, latest: Int) -> Candidate? {
  proved require 0 <= places <= max_places, 0 <= latest < samples.size

  // If there was an answer already, the newest sample is the try of its rounded input.
  input = samples[latest].input
  if samples.find_where(sample => sample.input != input and sample.is_answer(goal)) is some(full) {
    return Candidate { answer: choose(goal, samples, full, latest) }
  }

  if samples[latest].is_answer(goal) { propose(goal, samples, places, latest) } else { none }
}

// Asks for the rounded input of the answer at `full`, since an input is no answer until the caller
// has evaluated it. If rounding changes nothing, that has been done.
fn propose(goal: Goal, samples: [Sample], places: Int, full: Int) -> Candidate {
  proved require 0 <= places <= max_places, 0 <= full < samples.size, samples[full].is_answer(goal)

  short = round(samples[full].input, places)
  can_try = goal.low <= short <= goal.high and samples.all(sample => sample.input != short)
  Candidate {
    answer: Answer { ..answer_at(samples, full), rounded: short == samples[full].input },
    next_input: if can_try { short } else { none },
  }
}

// Gives the rounded input at `short` if it's an answer too, and otherwise the one at `full`.
fn choose(goal: Goal, samples: [Sample], full: Int, short: Int) -> Answer {
  proved require 0 <= full < samples.size, 0 <= short < samples.size, samples[full].is_answer(goal)

  rounded = samples[short].is_answer(goal)
  Answer { ..answer_at(samples, if rounded { short } else { full }), rounded }
}
