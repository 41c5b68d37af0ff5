// Rounds as a spreadsheet does, by the digits that a number is printed with. So 1.005 goes up to
// 1.01, though the float itself is a little under 1.005.

pub const max_places = 9

// Returns the float nearest the rounded decimal. A half goes away from zero.
pub fn round(x: F64, places: Int) -> F64 {
  proved require 0 <= places <= max_places
  claim never panics
  claim has_places(result, places)
  claim if x.decimal_digits() is some((_, exponent)) and exponent >= -places {
    identical(result, x)
  }

  (digits, exponent) = x.decimal_digits() else return x
  dropped = -exponent - places
  if dropped <= 0 { return x }

  // A float has at most 17 digits, so dropping more leaves less than a half.
  if dropped > 17 { return F64.from_decimal(0, -places) }
  kept = digits.mul_div(1, 10.pow(dropped), :half_up) else panic("it only gets smaller")
  F64.from_decimal(kept, -places)
}

// Whether the number is printed with at most this many decimal places, or is the float nearest a
// decimal that has that many.
pub spec fn has_places(x: F64, places: Int) -> Bool {
  (_, exponent) = x.decimal_digits() else return true  // An infinity or a NaN has no places.
  x == 0.0
    or exponent >= -places
    or any digits: Int { identical(x, F64.from_decimal(digits, -places)) }
}
