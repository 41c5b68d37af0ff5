// What a search gives its caller when a result is within the tolerance.
import ./samples { Sample }

pub data Answer {
  input: F64,
  value: F64,
  evaluations: Int,
  settled: Bool? = none,  // only for a search with a preference
  rounded: Bool? = none,  // only for a search with decimals
}

// Returns the sample at this position as an answer.
pub fn answer_at(samples: [Sample], at: Int) -> Answer {
  proved require 0 <= at < samples.size, samples[at].value is not none

  Answer {
    input: samples[at].input,
    value: samples[at].value else panic("an answer has a value"),
    evaluations: samples.size,
  }
}

// The best answer so far, which is the one to give if the search ends now.
pub data Candidate {
  answer: Answer,
  next_input: F64? = none,  // a try that may lead to a better one
}
