// Points, and how far they are from a segment.
//
// A point's *score* is its squared distance times a weight that's the same for the whole segment.
// Scores sort as distances do, and need no division or square root, so they're quick to work out.
//
// They're exact on whole numbers that span up to 9,741 along each axis, since no score is over the
// span's fourth power, which is then under 2^53. Beside the segment, a score is the square of twice
// a triangle's area. Past an end, it's the product of two squared lengths that meet at a right
// angle or wider, so those add up to no more than the diagonal's square.

part proofs/geometry, proofs/tolerance

import ./proofs/blends { Blend }
import ./proofs/lengths { Vector }

pub data Point { x: F64, y: F64 }

// No map is larger, even in millimeters. Seen from much farther away, a whole walk would round to a
// single position. Up to here, a subtraction rounds by less than a thousandth of a unit.
pub const max_coordinate = 1e12

pub fn Point.is_finite(self) -> Bool { @x.is_finite() and @y.is_finite() }

// A NaN isn't in range either.
pub fn Point.is_in_range(self) -> Bool { @x.abs() <= max_coordinate and @y.abs() <= max_coordinate }

// A segment with a smaller squared length counts as a point, since its weight would make scores
// vanish. With ordinary coordinates, as scale.stet defines them, only a point is that short.
const negligible_square = 1e-120

// The segment runs from `start` along (dx, dy). The weight is that direction's squared length, and
// `reach` is the dot product with it at which the segment ends.
pub type Segment {
  start: Point,
  dx: F64,
  dy: F64,
  pub readonly reach: F64,
  pub readonly weight: F64,
}

pub inline fn Segment.new(start: Point, end: Point) -> Segment {
  dx = end.x - start.x
  dy = end.y - start.y
  length_squared = dx * dx + dy * dy

  // A loop's segment is a single point. With no reach, any direction gives the distance from it.
  if length_squared < negligible_square {
    return Segment { start, dx: 1.0, dy: 0.0, reach: 0.0, weight: 1.0 }
  }

  Segment { start, dx, dy, reach: length_squared, weight: length_squared }
}

pub inline fn Segment.score(self, point: Point) -> F64 {
  x = point.x - @start.x
  y = point.y - @start.y
  across = x * @dy - y * @dx
  along = x * @dx + y * @dy

  // Each of these is one vector instruction. `min` and `max` take more, to pass on a NaN.
  past_start = if along > 0.0 { along } else { 0.0 }
  nearest = if past_start < @reach { past_start } else { @reach }

  beyond = along - nearest
  across * across + beyond * beyond
}

// Returns the score of a point at this distance.
pub inline fn Segment.score_at(self, distance: F64) -> F64 { distance * @weight * distance }

// Says that some point of the segment is within the tolerance of this one. It doesn't use scores,
// so it would notice a mistake in them. It allows 1e-12 of the lengths involved for rounding.
pub spec fn Point.is_within(self, tolerance: F64, start: Point, end: Point) -> Bool {
  (x, y) = (@x - start.x, @y - start.y)
  (dx, dy) = (end.x - start.x, end.y - start.y)
  rounding = 1e-12 * (x.abs() + y.abs() + dx.abs() + dy.abs()) + 1e-20
  any share: F64 {
    0.0 <= share <= 1.0 and length_of(x - share * dx, y - share * dy) <= tolerance + rounding
  }
}

// Says that each point between two of these indices is within the tolerance of their segment.
pub spec fn drops_are_within(trail: [Point], kept: [Int], tolerance: F64) -> Bool {
  every at in 1..kept.size {
    (start, end) = (kept[at - 1], kept[at])
    0 <= start < end < trail.size and every index in start + 1..end {
      trail[index].is_within(tolerance, trail[start], trail[end])
    }
  }
}

spec fn length_of(x: F64, y: F64) -> F64 { (x * x + y * y).sqrt() }

// Says that the proofs can follow this trail's rounding. They follow no float over 1e60, and know
// none to better than about 1e-70, and a score is a product of four lengths.
pub spec fn fits_a_map(trail: [Point]) -> Bool {
  every point in trail {
    point.is_on_map()
      and is_zero_or_sizable(point.x)
      and is_zero_or_sizable(point.y)
      and every other in trail { point.is_clear_of(other) }
  }
}

pub spec fn Point.is_on_map(self) -> Bool { @x.abs() <= 1e10 and @y.abs() <= 1e10 }

spec fn is_zero_or_sizable(x: F64) -> Bool { x == 0.0 or x.abs() >= 1e-30 }

// Says that two positions are the same, or are at least 1e-9 apart.
pub spec fn Point.is_clear_of(self, other: Point) -> Bool {
  self == other or (@x - other.x).abs() >= 1e-9 or (@y - other.y).abs() >= 1e-9
}
