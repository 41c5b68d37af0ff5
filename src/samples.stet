// What a search has learned about its formula. A list of samples is always in order of input.
import ./between
import ./goal { Goal }

// One evaluation.
pub data Sample {
  number: Int,  // 1 for a search's first evaluation, and so on
  input: F64,
  value: F64?,  // none if the formula gave an error
}

// Returns how far the sample is from the target. An error is infinitely far.
pub fn Sample.miss(self, goal: Goal) -> F64 {
  if @value is some(value) { (value - goal.target).abs() } else { F64.infinity() }
}

pub fn Sample.is_answer(self, goal: Goal) -> Bool {
  @value is some(value) and goal.is_met_by(value)
}

// Compare samples by this, since results that are tiny beside the target all have the same `miss`.
pub fn Sample.is_nearer(self, other: Sample, goal: Goal) -> Bool {
  near = @value else return false
  far = other.value else return true
  @miss(goal) < other.miss(goal) or far < near < goal.target or goal.target < near < far
}

pub fn Sample.is_level_with(self, other: Sample, goal: Goal) -> Bool {
  not @is_nearer(other, goal) and not other.is_nearer(self, goal)
}

// Returns the position of the candidate that's nearest the target, or of the first in a tie.
pub fn find_nearest(goal: Goal, candidates: [Sample]) -> Int? {
  claim if result is some(best) {
    0 <= best < candidates.size
      and every other in candidates { not other.is_nearer(candidates[best], goal) }
  } else {
    candidates.is_empty()
  }

  if candidates.is_empty() { return none }
  var best = 0
  for at in 0..candidates.size {
    invariant every earlier in 0..at { not candidates[earlier].is_nearer(candidates[best], goal) }

    if candidates[at].is_nearer(candidates[best], goal) { best = at }
  }

  best
}

// Whether they're all within the limits, and multiples of the step if there is one.
pub spec fn are_within(samples: [Sample], goal: Goal) -> Bool {
  every sample in samples { goal.allows(sample.input) }
}

pub spec fn are_in_order(samples: [Sample]) -> Bool {
  every right in 0..samples.size {
    every left in 0..right { samples[left].input < samples[right].input }
  }
}

// Whether each sample is an error, or a finite value that's outside the tolerance.
pub spec fn all_miss(samples: [Sample], goal: Goal) -> Bool {
  every sample in samples {
    if sample.value is some(value) {
      value.is_finite() and (value - goal.target).abs() > goal.tolerance
    }
  }
}

pub spec fn is_untried(samples: [Sample], input: F64) -> Bool {
  every sample in samples { sample.input != input }
}

// Whether a search may ask for this input next.
pub spec fn is_available(goal: Goal, samples: [Sample], input: F64) -> Bool {
  goal.allows(input) and is_untried(samples, input)
}

// Whether every allowed input has been tried.
pub spec fn is_exhausted(goal: Goal, samples: [Sample]) -> Bool {
  every input: F64 { not is_available(goal, samples, input) }
}

pub type Side = under | over

// Returns which side of the target the sample is on, or none for an error.
pub fn Sample.side(self, goal: Goal) -> Side? {
  if (try @value) < goal.target { :under } else { :over }
}

// The inputs strictly between two samples.
pub data Gap { low: F64, high: F64 }

pub spec fn Gap.is_within(self, goal: Goal) -> Bool {
  goal.low <= @low <= goal.high and goal.low <= @high <= goal.high
}

// Whether a search may ask for any allowed input in this gap.
pub spec fn is_vacant(goal: Goal, samples: [Sample], gap: Gap) -> Bool {
  gap.is_within(goal) and every sample in samples { not (gap.low < sample.input < gap.high) }
}

pub fn gap_after(samples: [Sample], at: Int) -> Gap {
  proved require 0 <= at < samples.size - 1

  Gap { low: samples[at].input, high: samples[at + 1].input }
}

pub fn Gap.width(self) -> F64 { @high - @low }

// Returns the gap's width as a share of its distance from the start, with a bias toward near gaps.
// Without this measure, wide limits would leave no tries for the inputs that the caller expects.
// All gaps within `radius` of the start count as equally near.
pub fn Gap.width_near_start(self, goal: Goal, radius: F64) -> F64 {
  distance = max(max(@high - goal.start, goal.start - @low), radius)
  if distance.is_finite() { @width() / distance / (1.0 + distance.ln() - radius.ln()) } else { 0.0 }
}

// Returns whether the gap's ends agree to about four digits. Near zero, it goes by `scale`.
pub fn Gap.is_narrow(self, scale: F64) -> Bool { @width() < max(@low.abs(), scale) / 4096.0 }

pub fn Gap.middle(self, goal: Goal) -> F64? {
  proved require @is_within(goal)

  between.middle(goal.grid, @low, @high)
}

pub fn Gap.is_empty(self, goal: Goal) -> Bool {
  proved require @is_within(goal)
  claim result == between.are_neighbors(goal.grid, @low, @high)

  @middle(goal) is none
}

pub spec fn has_no_gaps(goal: Goal, samples: [Sample]) -> Bool {
  every at in 0..samples.size - 1 {
    between.are_neighbors(goal.grid, samples[at].input, samples[at + 1].input)
  }
}

pub proof fn exhausted_without_gaps(goal: Goal, samples: [Sample]) {
  require are_within(samples, goal), has_no_gaps(goal, samples), samples.size > 0
  require samples[0].input == goal.low, samples[samples.size - 1].input == goal.high

  claim is_exhausted(goal, samples)

  prove every input: F64 { not is_available(goal, samples, input) } by {
    if samples.find_where(sample => sample.input >= input) is some(at) and at > 0 {
      prove between.are_neighbors(goal.grid, samples[at - 1].input, samples[at].input)
    }
  }
}

// Returns the gap with the highest score, of those among the samples that aren't empty.
pub fn best_gap(goal: Goal, samples: [Sample], score: fn(Gap) -> F64) -> Gap? {
  proved require are_within(samples, goal)
  claim if result is some(gap) {
    any at in 0..samples.size - 1 { identical(gap, gap_after(samples, at)) }
  }

  claim if result is some(gap) { not gap.is_empty(goal) } else { has_no_gaps(goal, samples) }

  var best: Gap? = none, best_score = 0.0
  for at in 0..samples.size - 1 {
    gap = gap_after(samples, at)
    gap_score = score(gap)
    if (best is none or gap_score > best_score) and not gap.is_empty(goal) {
      best = gap
      best_score = gap_score
    }
  }

  best
}

// Returns the gap after the sample at this position, or none if it's empty or there's no such gap.
pub fn open_gap_after(goal: Goal, samples: [Sample], at: Int) -> Gap? {
  proved require are_within(samples, goal)

  if not (0 <= at < samples.size - 1) { return none }
  gap = gap_after(samples, at)
  if gap.is_empty(goal) { none } else { gap }
}

pub fn has_open_gap(goal: Goal, samples: [Sample]) -> Bool {
  proved require are_within(samples, goal)

  for at in 0..samples.size - 1 {
    if not gap_after(samples, at).is_empty(goal) { return true }
  }

  false
}

// Returns the wider of the gaps that there are, or the first in a tie.
pub fn wider(a: Gap?, b: Gap?) -> Gap? {
  first = a else return b
  second = b else return a
  if first.width() >= second.width() { first } else { second }
}

// The positions of two samples on opposite sides of the target, with at most errors between them.
pub data Crossing { left: Int, right: Int }

pub spec fn is_crossing(goal: Goal, samples: [Sample], crossing: Crossing) -> Bool {
  0 <= crossing.left < crossing.right < samples.size
    and samples[crossing.left].value is some(a)
    and samples[crossing.right].value is some(b)
    and (a < goal.target) != (b < goal.target)
    and every at in crossing.left + 1..crossing.right { samples[at].value is none }
}

pub spec fn Crossing.fits(self, samples: [Sample]) -> Bool { 0 <= @left < @right < samples.size }

pub fn Crossing.error_count(self) -> Int { @right - @left - 1 }

pub fn Crossing.span(self, samples: [Sample]) -> Gap {
  Gap { low: samples[@left].input, high: samples[@right].input }
}

pub fn Crossing.miss(self, goal: Goal, samples: [Sample]) -> F64 {
  min(samples[@left].miss(goal), samples[@right].miss(goal))
}

// Whether one of the samples is an error, or both are on the same side of the target.
spec fn are_alike(goal: Goal, a: Sample, b: Sample) -> Bool {
  if a.value is some(x) and b.value is some(y) {
    (x < goal.target) == (y < goal.target)
  } else {
    true
  }
}

pub fn crossings(goal: Goal, samples: [Sample]) -> List<Crossing> {
  claim every crossing in result { is_crossing(goal, samples, crossing) }

  // It misses none.
  claim every each: Crossing {
    if is_crossing(goal, samples, each) { result.has(each) }
  }

  claim if result.is_empty() {
    every a in samples {
      every b in samples { are_alike(goal, a, b) }
    }
  }

  var found = List<Crossing>(), previous: Int? = none
  for right, sample in samples {
    invariant if previous is some(left) {
      0 <= left < right
        and samples[left].value is not none
        and every at in left + 1..right { samples[at].value is none }
    } else {
      every at in 0..right { samples[at].value is none }
    }

    if sample.value is none { continue }
    if previous is some(left) and samples[left].side(goal) != sample.side(goal) {
      found.push(Crossing { left, right })
    }

    previous = right
  }

  found
}
