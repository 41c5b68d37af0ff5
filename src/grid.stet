// The whole multiples of a step, counted from zero.
//
// A step is kept as a whole number of its last decimal place, so 0.25 is 25 hundredths. A multiple
// is then a quotient of two exact floats, which rounds once, to the float nearest the true product.

const divisors = [1.0, 1e1, 1e2, 1e3, 1e4, 1e5, 1e6, 1e7, 1e8, 1e9]  // by the count of places
const max_units = 1_000_000_000_000_000  // Floats can tell all numbers of 15 digits apart.

pub type Grid { units: Int, divisor: F64 }
  claim 1 <= @units <= max_units + 1
  claim 1.0 <= @divisor <= 1e9

// Returns none unless the step is positive, finite, and has at most nine decimal places.
pub fn Grid.of(step: F64) -> Grid? {
  (digits, exponent) = try step.decimal_digits()
  if digits <= 0 { return none }

  // All steps of over `max_units` are alike, since zero is their only multiple in range.
  Grid {
    units: F64.from_decimal(digits, max(exponent, 0)).to_int_clamped(1, max_units + 1),
    divisor: try divisors.get(max(-exponent, 0)),
  }
}

pub fn Grid.step(self) -> F64 { F64(@units) / @divisor }

// Whether the number is small enough that the multiples around it are told apart.
pub fn Grid.covers(self, x: F64) -> Bool { x.abs() <= F64(max_units) / @divisor }

// Returns the float nearest to `count` of the step's last decimal place.
fn Grid.at(self, count: Int) -> F64 { F64(count) / @divisor }

// Whether the number is a multiple of the step.
pub spec fn Grid.has(self, x: F64) -> Bool {
  any count: Int { @counts_steps(count) and x == @at(count) }
}

// With no grid, any float will do.
pub spec fn is_on(grid: Grid?, x: F64) -> Bool {
  if grid is some(steps) { steps.has(x) } else { true }
}

pub spec fn are_covered(grid: Grid?, low: F64, high: F64) -> Bool {
  if grid is some(steps) { steps.covers(low) and steps.covers(high) } else { true }
}

spec fn Grid.counts_steps(self, count: Int) -> Bool {
  -4 * max_units <= count <= 4 * max_units and count % @units == 0
}

// Returns the multiples on either side of x. If x is a multiple, it's both of them.
pub fn Grid.around(self, x: F64) -> (F64, F64) {
  proved require @covers(x)
  claim never panics
  claim result.0 <= x <= result.1 and @has(result.0) and @has(result.1)
  claim every other: F64 {
    if @has(other) {
      if other <= x { other <= result.0 } else { other >= result.1 }
    }
  }

  claim if @has(x) { result.0 == x and result.1 == x }

  count = @count_up_to(x)
  low = count - count.floor_mod(@units)
  proof are_next(self, low)
  proof keeps_order(self, low, count)
  proof keeps_order(self, count + 1, low + @units)
  (@at(low), if @at(low) == x { @at(low) } else { @at(low + @units) })
}

// Returns the multiple within the limits that's nearest x.
pub fn Grid.nearest(self, x: F64, low: F64, high: F64) -> F64 {
  proved require are_covered(self, low, high), low <= x <= high
  proved require any other: F64 { low <= other <= high and @has(other) }
  claim low <= result <= high and @has(result)
  claim if @has(x) { result == x }
  claim every other: F64 {
    if low <= other <= high and @has(other) { (result - x).abs() <= (other - x).abs() }
  }

  (below, above) = @around(x)
  proof distances_grow(x, below, above)
  if below < low { above } else if above > high { below } else { nearer(x, below, above) }
}

// Returns the nearer of two numbers to x, or the lower in a tie.
pub fn nearer(x: F64, below: F64, above: F64) -> F64 {
  if (below - x).abs() <= (above - x).abs() { below } else { above }
}

// Returns the highest count that's at or below x.
fn Grid.count_up_to(self, x: F64) -> Int {
  proved require @covers(x)
  claim never panics
  claim -2 * max_units <= result <= 2 * max_units and @at(result) <= x < @at(result + 1)

  prove (x * @divisor).abs() <= 1.1e15
  nearest = (x * @divisor).round().to_int() else panic("it's covered")
  proof within_a_unit(x, @divisor, nearest)
  if @at(nearest) <= x { nearest } else { nearest - 1 }
}

proof fn are_next(grid: Grid, low: Int) {
  require grid.counts_steps(low), grid.counts_steps(low + grid.units)
  claim grid.has(grid.at(low)) and grid.has(grid.at(low + grid.units))
  claim every x: F64 {
    if grid.has(x) { x <= grid.at(low) or x >= grid.at(low + grid.units) }
  }

  prove every count: Int {
    if grid.counts_steps(count) {
      grid.at(count) <= grid.at(low) or grid.at(count) >= grid.at(low + grid.units)
    }
  } by {
    // No whole count of steps lies between the two, and rounding never reverses an order.
    if count <= low {
      keeps_order(grid, count, low)
    } else {
      keeps_order(grid, low + grid.units, count)
    }
  }
}

proof fn keeps_order(grid: Grid, low: Int, high: Int) {
  require -4 * max_units <= low <= high <= 4 * max_units
  claim grid.at(low) <= grid.at(high)
}

proof fn distances_grow(x: F64, below: F64, above: F64) {
  require x.abs() <= 1e15, below <= x <= above
  claim every other: F64 {
    if other <= below { (other - x).abs() >= (below - x).abs() }
  }

  claim every other: F64 {
    if other >= above { (other - x).abs() >= (above - x).abs() }
  }
}

proof fn within_a_unit(x: F64, divisor: F64, count: Int) {
  require x.abs() <= 1e15, (x * divisor).abs() <= 1.1e15, 1.0 <= divisor <= 1e9
  require (x * divisor).round().to_int() == count
  claim F64(count - 1) / divisor <= x < F64(count + 1) / divisor
}
