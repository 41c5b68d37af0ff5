test "a split is inside the range unless nothing is" (a: F64, b: F64) {
  if not (a.is_finite() and b.is_finite() and a < b) { return }
  match split(a, b, 1.0) {
    some(input) => expect a < input < b
    none => expect a.nextafter(b) == b
  }
}

test "splitting pins any point in under 80 steps" {
  point = each(0.0, 5e-324, -1e-300, 0.3, -7.0, 1e15)
  var low = -1e18, high = 1e18, steps = 0
  while split(low, high, 1e17) is some(input) {
    if input < point { low = input } else { high = input }
    steps += 1
  }

  expect high == point and low.nextafter(high) == high
  expect steps < 80
}

test "a guess outside the range moves just inside it" {
  expect nearest(1.0, 2.0, each(1.0, -5.0, F64.nan())) == 1.0000000000000002
  expect nearest(1.0, 2.0, each(2.0, F64.infinity())) == 1.9999999999999998
  expect nearest(1.0, 1.0000000000000002, 1.0) is none
}
