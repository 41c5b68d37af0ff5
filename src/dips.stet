// Follows a slope or stairs down toward the target, where no crossing has been trapped.
import ./between
import ./goal { Goal }
import ./samples {
  Gap, Sample, are_in_order, are_within, best_gap, find_nearest, has_open_gap, is_available,
  is_vacant, open_gap_after, wider,
}
import ./turns { DipMove }

// A run of level samples, often just one, that's nearer the target than those on both sides of it.
// The formula may turn around there, or go on to meet the target just before it begins to fail. If
// it has stairs, a lower one may lie at either end of the run, or inside it.
data Dip {
  first: Int,
  last: Int,
  edge: Gap?,  // the wider of the gaps at its ends, unless both are empty
}

spec fn Dip.fits(self, goal: Goal, samples: [Sample]) -> Bool {
  0 <= @first <= @last < samples.size
    and if @edge is some(gap) { is_vacant(goal, samples, gap) } else { true }
}

// Every dip gets a rough look before the nearest one is followed all the way down.
pub fn next_input(goal: Goal, samples: [Sample], move: DipMove) -> F64? {
  proved require are_within(samples, goal), are_in_order(samples)
  claim if result is some(input) { is_available(goal, samples, input) }

  dips = find_dips(goal, samples)
  scale = goal.scale()
  rough = dips.filter(dip => dip.edge is some(gap) and not gap.is_narrow(scale))
  leads = if rough.is_empty() { dips } else { rough }
  best = leads[try find_nearest(goal, leads.map(dip => samples[dip.first]))]

  // The edges have turns of their own, so that they're narrowed however wide the dip is.
  if move is :narrow_edge and best.edge is some(gap) {
    return between.split(goal.grid, gap.low, gap.high, scale)
  }

  // Otherwise look for its bottom. A parabola is quick on a smooth curve but can stall on others.
  if best.first == best.last and turning_point(goal, samples, best.first) is some(input) {
    return input
  }

  gap = try widest_gap(goal, samples, best)
  between.split(goal.grid, gap.low, gap.high, scale)
}

fn find_dips(goal: Goal, samples: [Sample]) -> List<Dip> {
  proved require are_within(samples, goal), are_in_order(samples)
  claim every dip in result { dip.fits(goal, samples) }

  var dips = List<Dip>(), first = 0
  for last, sample in samples {
    if samples.get(last + 1) is some(next) and sample.is_level_with(next, goal) { continue }
    if dip_at(goal, samples, first, last) is some(dip) { dips.push(dip) }
    first = last + 1
  }

  dips
}

// Returns none if this run of level samples isn't a dip, or has nothing left to try.
fn dip_at(goal: Goal, samples: [Sample], first: Int, last: Int) -> Dip? {
  proved require are_within(samples, goal), are_in_order(samples), 0 <= first <= last < samples.size
  claim if result is some(dip) { dip.fits(goal, samples) }

  // Ground that's level from one limit to the other leads nowhere.
  if first == 0 and last == samples.size - 1 { return none }

  // A run at either end of the samples has only one neighbor to be nearer than.
  if samples.get(first - 1) is some(before) and not samples[first].is_nearer(before, goal) {
    return none
  }

  if samples.get(last + 1) is some(after) and not samples[last].is_nearer(after, goal) {
    return none
  }

  edge = wider(open_gap_after(goal, samples, first - 1), open_gap_after(goal, samples, last))
  if edge is none and not has_open_gap(goal, samples[first..last + 1]) { return none }
  Dip { first, last, edge }
}

// Returns the widest gap in a dip or at its ends. Those beyond its edge count for less the farther
// out they are, or a last stair that runs to the limit would take every try.
fn widest_gap(goal: Goal, samples: [Sample], dip: Dip) -> Gap? {
  proved require are_within(samples, goal), are_in_order(samples), dip.fits(goal, samples)
  claim if result is some(gap) { is_vacant(goal, samples, gap) }

  var radius = goal.scale()
  if dip.edge is some(edge) {
    radius = max(radius, (edge.low / 2.0 + edge.high / 2.0 - goal.start).abs())
  }

  around = samples[max(dip.first - 1, 0)..min(dip.last + 2, samples.size)]
  best_gap(goal, around, gap => gap.width_near_start(goal, radius))
}

// Returns where a parabola through a dip and its neighbors turns around, if that's a new input.
fn turning_point(goal: Goal, samples: [Sample], at: Int) -> F64? {
  proved require are_within(samples, goal)

  before = try samples.get(at - 1)
  here = samples[at]
  after = try samples.get(at + 1)
  left = here.input - before.input
  right = after.input - here.input
  fall = (before.miss(goal) - here.miss(goal)) / left
  climb = (after.miss(goal) - here.miss(goal)) / right
  input = here.input + (fall * right - climb * left) / (fall + climb) / 2.0
  if before.input < input < here.input {
    between.nearest(goal.grid, before.input, here.input, input)
  } else if here.input < input < after.input {
    between.nearest(goal.grid, here.input, after.input, input)
  } else {
    none
  }
}
