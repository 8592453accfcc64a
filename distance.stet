// Distances that can be compared between segments, which scores can't.
//
// A score over its weight would do, but for three things. It vanishes on a tiny trail, its rounding
// can make a tie of two distances that differ, and on a long segment the score's own rounding can
// break a true tie. So this has an exponent of its own, and twice a float's digits. Between whole
// numbers that are up to 1e7 apart, it depends on nothing but the true distance.

import ./geometry { Point }

// The distance's square is (fraction + rest) * 2^exponent. The fraction is at least 0.5 and under
// 1, and the rest is what rounding took from it, so distances sort as these fields do.
pub type Distance { exponent: Int, fraction: F64, rest: F64 }

pub const zero = Distance { exponent: Int.min_value(), fraction: 0.0, rest: 0.0 }

// Returns the length of a residual, as scale.stet defines it, over the weight's square root, times
// 2^power. Its longer side has to be 0 or near 1, so that its square can't vanish.
pub fn Distance.new(residual: Point, weight: F64, power: i16) -> Distance {
  (square, lost) = squared_length(residual)
  if square == 0.0 { return zero }

  // A quotient's remainder fits in a float, and `mul_add` finds it with no rounding.
  (divisor, weight_exponent) = weight.frexp()
  rough = square / divisor
  nearest = rough + (rough.mul_add(-divisor, square) + lost) / divisor
  rest = (nearest.mul_add(-divisor, square) + lost) / divisor

  (fraction, exponent) = nearest.frexp()
  Distance {
    exponent: exponent - weight_exponent + 2 * Int(power),
    fraction,
    rest: rest.ldexp(-exponent),
  }
}

// Returns a key that sorts as distances do.
pub fn Distance.rank(self) -> (Int, u64, u64) {
  (@exponent, @fraction.ordered_bits(), @rest.ordered_bits())
}

pub fn Distance.to_float(self) -> F64 { @fraction.ldexp(@exponent % 2).sqrt().ldexp(@exponent / 2) }

// Returns the squared length as a float, and what that lost to rounding.
fn squared_length(residual: Point) -> (F64, F64) {
  (long, short) = if residual.x.abs() > residual.y.abs() {
    (residual.x, residual.y)
  } else {
    (residual.y, residual.x)
  }

  (large, small) = (long * long, short * short)
  sum = large + small
  (sum, small - (sum - large) + long.mul_add(long, -large) + short.mul_add(short, -small))
}
