test "a split is inside the range unless nothing is" (a: F64, b: F64) {
  if not (a.is_finite() and b.is_finite() and a < b) { return }
  match split(none, a, b, 1.0) {
    some(input) => expect a < input < b
    none => expect a.nextafter(b) == b
  }
}

test "splitting pins any point in under 80 splits" {
  point = each(0.0, 5e-324, -1e-300, 0.3, -7.0, 1e15)
  var low = -1e18, high = 1e18, splits = 0
  while split(none, low, high, 1e17) is some(input) {
    if input < point { low = input } else { high = input }
    splits += 1
  }

  expect high == point and low.nextafter(high) == high
  expect splits < 80
}

test "a guess outside the range moves just inside it" {
  expect nearest(none, 1.0, 2.0, each(1.0, -5.0, F64.nan())) == 1.0000000000000002
  expect nearest(none, 1.0, 2.0, each(2.0, F64.infinity())) == 1.9999999999999998
  expect nearest(none, 1.0, 1.0000000000000002, 1.0) is none
}

test "on a grid, a guess moves to the nearest multiple that's inside" {
  tenths = Grid.of(0.1)
  expect nearest(tenths, 0.1, 0.5, each(0.26, 0.3, 0.34)) == 0.3
  expect nearest(tenths, 0.1, 0.5, each(0.11, 0.1, -1e300, F64.nan())) == 0.2
  expect nearest(tenths, 0.1, 0.5, each(0.49, 0.5, F64.infinity())) == 0.4
  expect nearest(tenths, 0.1, 0.2, each(0.1, 0.15, 0.2)) is none
}
