// The terms and formulas that several files of tests use, and ways to draw them at random.
import random
import ./goal { Terms }

pub const usual = Terms {
  target: 0.0,
  start: 1.0,
  low: -1e6,
  high: 1e6,
  tolerance: 1e-9,
  evaluations: 200,
}

pub const unlimited = Terms { ..usual, low: F64.min_value(), high: F64.max_value() }

// A search in whole units.
pub const whole = Terms { ..usual, step: 1.0 }

// In the tests, a NaN stands for any error of the formula's.
pub const error = F64.nan()

// It's zero at prices of 12 and 48.
pub fn margin(price: F64) -> F64 { -(price - 12.0) * (price - 48.0) }

// Returns a number between the two, with each order of magnitude as likely as any other.
pub fn draw(edit rng: random.Rng, low: F64, high: F64) -> F64 {
  (low.ln() + rng.float() * (high.ln() - low.ln())).exp()
}

// Returns a low limit, a start and a high limit, all within `size` of zero.
pub fn draw_range(edit rng: random.Rng, size: F64) -> (F64, F64, F64) {
  [low, start, high] =
    List.filled_by(3, _ => (rng.float() * 2.0 - 1.0) * size).sorted_by(x => x) else panic("three")
  (low, start, high)
}

// Returns terms with an everyday start, limits of many sizes, and perhaps a step of a cent.
pub fn everyday_terms(edit rng: random.Rng) -> Terms {
  high = 10.0.powi(6 + rng.below(7))
  Terms {
    ..usual,
    start: if rng.below(4) == 0 { 0.0 } else { draw(edit rng, 0.1, 1e5) },
    low: if rng.below(2) == 0 { 0.0 } else { -high },
    high,
    tolerance: 1e-6,
    step: if rng.below(2) == 0 { 0.01 } else { none },
  }
}

// Returns terms with any step that's allowed, and limits of any size that needn't be multiples.
pub fn random_steps(edit rng: random.Rng) -> Terms {
  places = rng.below(10)
  step = F64.from_decimal(1 + rng.below(10.pow(rng.below(4))), -places)
  size = min(step * 10.0.pow(rng.float() * 18.0), F64.from_decimal(1, 15 - places))
  (low, start, high) = draw_range(edit rng, size)
  terms = Terms { ..usual, start, low, high, step }
  if terms.flaw() == :no_steps { Terms { ..terms, low: -size, high: size } } else { terms }
}
