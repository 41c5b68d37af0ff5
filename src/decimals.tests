import random

test "a number is rounded as it's printed, with a half going away from zero" {
  (x, places, rounded) = each(
    (12.000000010888881, 2, 12.0),
    (0.06999999999999999, 4, 0.07),
    (1.005, 2, 1.01),
    (1.0049999999999997, 2, 1.0),
    (2.5, 0, 3.0),
    (0.49999999999999994, 0, 0.0),
    (999.9995, 3, 1000.0),
    (5e-10, 9, 1e-9),
    (4503599627370495.5, 0, 4503599627370496.0),
  )
  expect round(x, places) == rounded and round(-x, places) == -rounded
}

test "a number with few enough places is left alone, however large it is" {
  x = each(0.0, 12.0, -11.79, 9007199254740994.0, 1e21, F64.max_value(), F64.min_value())
  expect round(x, each(2..10)) == x
}

test "a tiny number becomes zero, with no sign" {
  expect round(each(-0.004, -1.2345678901234567e-3, -1e-19, -1e-20, -1e-21, -5e-324), 2).bits() == 0
}

// Rounds the printed text, as a person would.
fn round_by_hand(x: F64, places: Int) -> F64 {
  printed = x.abs().without_exponent()
  (whole, rest) = printed.cut('.')
  fraction = rest else ""
  if fraction.size <= places { return x }
  kept = "{whole}{fraction[..places]}".to_int() else panic("too many digits")
  carry = if fraction[places] >= '5' { 1 } else { 0 }
  ("{kept + carry}e-{places}".to_float() else panic("not a number")).copysign(x)
}

fn expect_rounded(x: F64) {
  for places in 0..10 {
    rounded = round(x, places)
    expect rounded == round_by_hand(x, places)
    expect (rounded.without_exponent().cut('.').1 else "").size <= places
  }
}

test "any float is rounded as it would be by hand" (bits: u64) {
  x = F64.from_bits(bits)
  if x.is_finite() { expect_rounded(x) }
}

test "so is a decimal of any length, and the floats beside it" (seed: u64) {
  var rng = random.new(seed)
  x = F64.from_decimal(rng.below(10.pow(1 + rng.below(17))), -rng.below(28))
  for near in [x, -x, x.nextafter(0.0), x.nextafter(1e300)] { expect_rounded(near) }
}
