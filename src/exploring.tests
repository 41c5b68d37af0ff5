import random
import ./caller { expect_found_both_ways, expect_root }
import ./calls { draw, error, margin, unlimited, usual }
import ./goal { Terms }
import ./lines { ending, input_found, play }

test "a window with no slope to lead to it is found" {
  expect_root(Terms { ..usual, low: 0.0, high: 100.0 }, 72.0, 100, x => if 70.0 < x < 75.0 {
    x - 72.0
  } else {
    error
  })

  expect_root(unlimited, 6.0, 200, x => if 5.0 < x < 7.0 { x - 6.0 } else { error })
}

test "a start that's almost zero finds the price that zero does" {
  start = each("0", "1e-99", "1e-300")
  price = input_found(ending("target=0 start={start} low=0 high=1e6", margin))
  expect (price - 12.0).abs() <= 1e-7 or (price - 48.0).abs() <= 1e-7
}

test "a start that's almost zero soon finds an answer that's as small" {
  (tries, line) = play("target=0 start=1e-99 low=0 high=1e6", x => x * 1e99 - 3.0)
  expect line.starts_with("found ") and tries.size <= 20
}

type EasyShape = line | two_roots | touching | bump | island

// Each is zero at an input from half of `size` to twice it.
fn easy_formula(shape: EasyShape, size: F64, x: F64) -> F64 {
  share = x / size
  match shape {
    :line => share - 1.0
    :two_roots => -(share - 0.5) * (share - 2.0)
    :touching => (share - 1.0).powi(2)
    :bump => (-(share - 1.0).powi(2) * 50.0).exp() - 0.5
    :island => if 0.3 < share < 3.0 { share - 1.0 } else { error }
  }
}

test "from a start that's almost zero, an easy answer is found, whether it's ordinary or as small" {
  var rng = random.new(each(0..60))
  (shape, is_tiny) = (each(EasyShape.all), each(false, true))
  start = draw(edit rng, 1e-300, 1e-7)
  size = draw(edit rng, 1.0, 100.0) * (if is_tiny { start } else { 1.0 })
  terms = Terms { ..usual, start, low: if rng.below(2) == 0 { 0.0 } else { -1e6 } }
  expect_found_both_ways(terms, x => easy_formula(shape, size, x))
}
