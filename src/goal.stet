// What a caller asks of one search.
import ./decimals { max_places }
import ./grid { Grid, are_covered, is_on }

// The claims here write 1000 and 9 for this and `max_places` on purpose. Their numbers come from
// README.md, so a slip in a constant fails a proof, and doesn't change the claim along with it.
pub const max_evaluations = 1000

// Which answer to look for, if several inputs meet the target.
pub type Preference = lowest | highest

// A call as it arrives, before it's checked.
pub data Terms {
  target: F64,
  start: F64,
  low: F64,
  high: F64,
  tolerance: F64,  // how far a result may be from the target
  evaluations: Int,
  step: F64? = none,  // Only its whole multiples may be tried.
  prefer: Preference? = none,
  decimals: Int? = none,  // how many places to round the answer's input to
}

pub type Flaw =
  | not_finite
  | limits_reversed
  | start_outside_limits
  | negative_tolerance
  | bad_evaluation_count
  | bad_step
  | step_too_fine
  | no_steps
  | step_needed
  | bad_decimals

pub fn Terms.flaw(self) -> Flaw? {
  claim (result is none)
    == ([@target, @start, @low, @high, @tolerance].all(number => number.is_finite())
      and @low <= @start <= @high
      and @tolerance >= 0.0
      and 1 <= @evaluations <= 1000
      and ((@step is none and @prefer is none) or @has_steps())
      and if @decimals is some(places) { 0 <= places <= 9 and @step is none } else { true })

  if not (@target.is_finite() and @start.is_finite() and @tolerance.is_finite()) {
    return :not_finite
  }

  if not (@low.is_finite() and @high.is_finite()) { return :not_finite }
  if @step is some(step) and not step.is_finite() { return :not_finite }
  if @low > @high { return :limits_reversed }
  if not (@low <= @start <= @high) { return :start_outside_limits }
  if @tolerance < 0.0 { return :negative_tolerance }
  if not (1 <= @evaluations <= max_evaluations) { return :bad_evaluation_count }
  if @step_flaw() is some(flaw) { return flaw }

  places = @decimals else return none
  if 0 <= places <= max_places and @step is none { none } else { :bad_decimals }
}

fn Terms.step_flaw(self) -> Flaw? {
  step = @step else return if @prefer is none { none } else { :step_needed }
  if step <= 0.0 { return :bad_step }
  grid = Grid.of(step) else return :step_too_fine
  if not (grid.covers(@low) and grid.covers(@high)) { return :step_too_fine }
  if grid.around(@low).1 > @high { :no_steps } else { none }
}

// Whether there's a step that's coarse enough for the limits, and has a multiple within them.
spec fn Terms.has_steps(self) -> Bool {
  @step is some(step)
    and step.is_finite()
    and step > 0.0
    and Grid.of(step) is some(grid)
    and are_covered(grid, @low, @high)
    and any input: F64 { @allows(input) }
}

// Whether the caller may be asked to evaluate this input.
pub spec fn Terms.allows(self, input: F64) -> Bool {
  @low <= input <= @high and is_on(@grid(), input)
}

fn Terms.grid(self) -> Grid? { Grid.of(try @step) }

// Terms that a search can run on. With a step, the start and the limits are allowed inputs.
pub type Goal {
  pub readonly target: F64,
  pub readonly start: F64,
  pub readonly low: F64,
  pub readonly high: F64,
  pub readonly tolerance: F64,
  pub readonly evaluations: Int,
  pub readonly grid: Grid?,
  pub readonly prefer: Preference?,
  pub readonly decimals: Int?,
}
  claim @target.is_finite() and @low.is_finite() and @high.is_finite()
  claim @tolerance.is_finite() and @tolerance >= 0.0
  claim 1 <= @evaluations <= 1000
  claim @low <= @start <= @high and are_covered(@grid, @low, @high)
  claim is_on(@grid, @start) and is_on(@grid, @low) and is_on(@grid, @high)
  claim if @decimals is some(places) { 0 <= places <= 9 and @grid is none and @prefer is none }

pub fn Goal.new(terms: Terms) -> Goal {
  proved require terms.flaw() is none
  claim result.is_for(terms)

  Terms { target, start, low, high, tolerance, evaluations, prefer, decimals, .. } = terms
  as_given = Goal { target, start, low, high, tolerance, evaluations, grid: none, prefer, decimals }
  grid = terms.grid() else return as_given
  Goal {
    ..as_given,
    start: grid.nearest(start, low, high),
    low: grid.around(low).1,
    high: grid.around(high).0,
    grid,
  }
}

pub spec fn Goal.allows(self, input: F64) -> Bool { @low <= input <= @high and is_on(@grid, input) }

// Whether it asks just what the caller did, and starts from the allowed input nearest the caller's.
pub spec fn Goal.is_for(self, terms: Terms) -> Bool {
  opaque

  identical(@target, terms.target)
    and identical(@tolerance, terms.tolerance)
    and @evaluations == terms.evaluations
    and @prefer == terms.prefer
    and @decimals == terms.decimals
    and identical(@grid, terms.grid())
    and (@grid is none) == (terms.step is none)
    and (every input: F64 { @allows(input) == terms.allows(input) })
    and (if terms.allows(terms.start) { @start == terms.start } else { true })
    and every input: F64 {
      if terms.allows(input) { (@start - terms.start).abs() <= (input - terms.start).abs() }
    }
}

pub fn Goal.is_met_by(self, value: F64) -> Bool { (value - @target).abs() <= @tolerance }

// Returns the best guess at how far the input has to move for the result to change much. Widening
// begins this far from the start.
pub fn Goal.scale(self) -> F64 { @scale_from(@start) }

// Returns what the scale would be with another start.
pub fn Goal.scale_from(self, start: F64) -> F64 {
  size = if start == 0.0 { 1.0 } else { start.abs() }
  least = @grid?.step() else F64.smallest_normal()
  max(min(size / 10.0, @high / 16.0 - @low / 16.0), least)
}
