// What a search has learned about its formula. A list of samples is always in order of input.
import ./goal { Goal }

// One evaluation. It has no value if the formula gave an error.
pub data Sample { input: F64, value: F64? }

// Returns how far the sample is from the target. An error is infinitely far.
pub fn Sample.miss(self, goal: Goal) -> F64 {
  if @value is some(value) { (value - goal.target).abs() } else { F64.infinity() }
}
