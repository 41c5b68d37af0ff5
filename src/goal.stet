// What a caller asks of one search.

pub const max_evaluations = 1000

// A call as it arrives, before it's checked.
pub data Terms {
  target: F64,
  start: F64,
  low: F64,
  high: F64,
  tolerance: F64,  // how far a result may be from the target
  evaluations: Int,
}

pub type Flaw =
  | not_finite
  | limits_reversed
  | start_outside_limits
  | negative_tolerance
  | bad_evaluation_count

pub fn Terms.flaw(self) -> Flaw? {
  claim (result is none)
    == ([@target, @start, @low, @high, @tolerance].all(number => number.is_finite())
      and @low <= @start <= @high
      and @tolerance >= 0.0
      and 1 <= @evaluations <= 1000)

  if not (@target.is_finite() and @start.is_finite() and @tolerance.is_finite()) {
    return :not_finite
  }

  if not (@low.is_finite() and @high.is_finite()) { return :not_finite }
  if @low > @high { return :limits_reversed }
  if not (@low <= @start <= @high) { return :start_outside_limits }
  if @tolerance < 0.0 { return :negative_tolerance }
  if not (1 <= @evaluations <= max_evaluations) { return :bad_evaluation_count }
  none
}

// Terms that a search can run on.
pub type Goal = Terms where it.flaw() is none

pub fn Terms.is_met_by(self, value: F64) -> Bool { (value - @target).abs() <= @tolerance }
