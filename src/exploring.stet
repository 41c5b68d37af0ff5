// Looks between the samples for a crossing that widening stepped over.
import ./between
import ./goal { Goal }
import ./samples {
  Gap, Sample, are_in_order, are_within, best_gap, find_nearest, has_no_gaps, is_available,
  is_vacant, wider,
}
import ./widening

// Returns none only if every input between the first and the last sample has been tried.
pub fn next_input(goal: Goal, samples: [Sample]) -> F64? {
  proved require are_within(samples, goal), are_in_order(samples)
  claim if result is some(input) { is_available(goal, samples, input) }
  claim if result is none { has_no_gaps(goal, samples) }

  // Every other turn follows a lead. The rest cover the range, in case the leads are all false.
  turn = samples.size
  if turn % 2 == 0 and follow_dip(goal, samples) is some(input) { return input }

  // These tries take the widest gaps' turns and not the start's, since the answer may really be
  // tiny.
  if turn % 4 < 2 and widening.next_from_zero(goal, samples) is some(input) { return input }
  best_gap(goal, samples, gap => if turn % 4 < 2 {
    gap.width()
  } else {
    width_near_start(goal, gap)
  })?.middle(goal)
}

// Returns a gap's width as a share of its distance from the start, with a bias toward near gaps.
// Without this measure, wide limits would leave no tries for the inputs that the caller expects.
fn width_near_start(goal: Goal, gap: Gap) -> F64 {
  step = widening.first_step(goal)
  distance = max(max(gap.high - goal.start, goal.start - gap.low), step)
  if distance.is_finite() {
    gap.width() / distance / (1.0 + distance.ln() - step.ln())
  } else {
    0.0
  }
}

// A sample that's nearer the target than its neighbors, and the wider of the gaps beside it. The
// formula may turn around there, or go on to meet the target just before it begins to fail.
data Dip { at: Int, gap: Gap }

fn dip_at(goal: Goal, samples: [Sample], at: Int) -> Dip? {
  proved require are_within(samples, goal), are_in_order(samples)
  claim if result is some(dip) { dip.at == at and is_vacant(goal, samples, dip.gap) }

  here = samples[at]
  before = samples.get(at - 1) else Sample { ..here, value: none }
  after = samples.get(at + 1) else Sample { ..here, value: none }
  if not here.is_nearer(before, goal) or after.is_nearer(here, goal) { return none }
  Dip {
    at,
    gap: try wider(
      goal,
      Gap { low: before.input, high: here.input },
      Gap { low: here.input, high: after.input },
    ),
  }
}

// Every dip gets a rough look before the nearest one is followed all the way down.
fn follow_dip(goal: Goal, samples: [Sample]) -> F64? {
  proved require are_within(samples, goal), are_in_order(samples)
  claim if result is some(input) { is_available(goal, samples, input) }

  var dips = List<Dip>()
  for at in 0..samples.size {
    invariant every dip in dips {
      0 <= dip.at < samples.size and is_vacant(goal, samples, dip.gap)
    }

    if dip_at(goal, samples, at) is some(dip) { dips.push(dip) }
  }

  scale = widening.first_step(goal)
  rough = dips.filter(dip => not dip.gap.is_narrow(scale))
  leads = if rough.is_empty() { dips } else { rough }
  best = leads[try find_nearest(goal, leads.map(dip => samples[dip.at]))]

  // A parabola is quick on a smooth curve but can stall on others, so it gets half of the turns.
  if samples.size % 4 == 0 and turning_point(goal, samples, best.at) is some(input) { return input }
  between.split(goal.grid, best.gap.low, best.gap.high, scale)
}

// Returns where a parabola through a dip and its neighbors turns around, if that's a new input.
fn turning_point(goal: Goal, samples: [Sample], at: Int) -> F64? {
  proved require are_within(samples, goal)

  before = try samples.get(at - 1)
  here = samples[at]
  after = try samples.get(at + 1)
  left = here.input - before.input
  right = after.input - here.input
  fall = (before.miss(goal) - here.miss(goal)) / left
  climb = (after.miss(goal) - here.miss(goal)) / right
  input = here.input + (fall * right - climb * left) / (fall + climb) / 2.0
  if before.input < input < here.input {
    between.nearest(goal.grid, before.input, here.input, input)
  } else if here.input < input < after.input {
    between.nearest(goal.grid, here.input, after.input, input)
  } else {
    none
  }
}
