// What a search has learned about its formula. A list of samples is always in order of input.
import ./goal { Goal }

// One evaluation. It has no value if the formula gave an error.
pub data Sample { input: F64, value: F64? }

// Returns how far the sample is from the target. An error is infinitely far.
pub fn Sample.miss(self, goal: Goal) -> F64 {
  if @value is some(value) { (value - goal.target).abs() } else { F64.infinity() }
}

pub type Side = under | over

// Returns which side of the target the sample is on, or none for an error.
pub fn Sample.side(self, goal: Goal) -> Side? {
  if (try @value) < goal.target { :under } else { :over }
}

// The positions of two samples on opposite sides of the target, with at most errors between them.
pub data Crossing { left: Int, right: Int }

pub fn Crossing.miss(self, goal: Goal, samples: [Sample]) -> F64 {
  min(samples[@left].miss(goal), samples[@right].miss(goal))
}

pub fn crossings(goal: Goal, samples: [Sample]) -> List<Crossing> {
  var found = List<Crossing>(), previous: Int? = none
  for right, sample in samples {
    if sample.value is none { continue }
    if previous is some(left) and samples[left].side(goal) != sample.side(goal) {
      found.push(Crossing { left, right })
    }

    previous = right
  }

  found
}
