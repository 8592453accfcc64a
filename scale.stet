// Keeps scores within the range of a float. A score is a product of four lengths, so with very
// large or very small coordinates it would overflow or vanish, and the wrong points would be
// dropped.

import ./geometry { Point }

// A rescaled stretch reaches about 2^200 from its start, so its scores stay under 2^810.
const rescaled_exponent = 200

// An ordinary coordinate is 0, or has a size in this range.
pub const smallest = 1e-30
pub const largest = 1e30

// Says whether the trail can be measured as it is, as any on a real map can. Its points are then
// all finite, and a score that isn't 0 lies between 2^-610 and 2^410.
pub simd fn is_ordinary(trail: [Point]) -> Bool {
  claim if result {
    every point in trail { point.x.is_finite() and point.y.is_finite() }
  }

  claim result == every point in trail { is_moderate(point.x) and is_moderate(point.y) }

  // Counting has no early exit, which lets the loop run on vectors.
  var count = 0
  for point in trail { count += Int(is_moderate(point.x) & is_moderate(point.y)) }
  count == trail.size
}

fn is_moderate(x: F64) -> Bool { (x == 0.0) | ((smallest <= x.abs()) & (x.abs() <= largest)) }

// Moves a stretch to the origin, and scales it and the tolerance by a power of two so that it's
// safe to measure. Measuring starts with the same subtraction, so this adds no rounding that
// matters.
pub fn rescaled(stretch: [Point], tolerance: F64) -> (List<Point>, F64) {
  require stretch.size > 0
  claim result.0.size == stretch.size

  // Two finite coordinates can be too far apart to subtract, but their halves can't.
  start = stretch[0]
  shrink = if stretch.all(point => offset(point, start, 1.0).is_finite()) { 1.0 } else { 0.5 }
  offsets = stretch.map(point => offset(point, start, shrink))

  var extent = 0.0
  for point in offsets { extent = max(extent, max(point.x.abs(), point.y.abs())) }
  power = rescaled_exponent - extent.frexp().1
  points = offsets.map(point => Point { x: point.x.ldexp(power), y: point.y.ldexp(power) })
  (points, (tolerance * shrink).ldexp(power))
}

fn offset(point: Point, start: Point, shrink: F64) -> Point {
  Point { x: point.x * shrink - start.x * shrink, y: point.y * shrink - start.y * shrink }
}
