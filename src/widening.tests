import ./caller { expect_root, run }
import ./calls { unlimited, usual }
import ./goal { Terms }

test "on level ground the search widens to each side in turn" {
  tried = run(Terms { ..usual, start: 100.0 }, _ => 1.0).tried
  expect tried[..7] == [100.0, 110.0, 90.0, 120.0, 80.0, 140.0, 60.0]
}

test "on a slope the search widens toward the target" {
  expect run(Terms { ..usual, start: 100.0 }, x => x - 20.0).tried[..5]
    == [100.0, 110.0, 90.0, 80.0, 60.0]
}

test "a search widens past a start that gives an error" {
  expect_root(Terms { ..usual, start: -3.0, target: 5.0 }, 148.413, 40, x => x.ln())
}

test "any limits are reached from any start within fifty evaluations" {
  start = each(0.0, 5e-324, -1e-300, 1.0, 1e300, F64.max_value(), F64.min_value())
  tried = run(Terms { ..unlimited, start, evaluations: 50 }, _ => 1.0).tried
  expect tried.has(F64.min_value()) and tried.has(F64.max_value())
}

test "with a step, any limits are reached within 25 evaluations" {
  (step, high) = each((1.0, 1e15), (0.01, 1e13), (1e-9, 1e6))
  start = each(0.0, step, -1.0, 12345.0, high, -high)
  tried = run(Terms { ..usual, start, low: -high, high, step, evaluations: 25 }, _ => 1.0).tried
  expect tried.has(-high) and tried.has(high)
}
