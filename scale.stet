// Measures trails with tiny coordinates, where the usual way would drop the wrong points. A score
// is a product of four lengths, so it can vanish.

import ./distance { Distance }
import ./geometry { Point, max_coordinate }
import ./rows { higher }
import ./search

// Lengths are rescaled to about 2^500 at most, so that a product of two never overflows.
const rescaled_exponent = 500

// An ordinary coordinate is 0, or has a size from this up to `max_coordinate`.
pub const smallest = 1e-30

// Says whether the trail can be measured as it is, as any on a real map can. Its points are then
// all in range, and a score that isn't 0 lies between 2^-610 and 2^170.
pub simd fn is_ordinary(trail: [Point]) -> Bool {
  claim if result {
    every point in trail { point.is_in_range() }
  }

  claim result == every point in trail { is_moderate(point.x) and is_moderate(point.y) }

  // Counting has no early exit, which lets the loop run on vectors.
  var count = 0
  for point in trail { count += Int(is_moderate(point.x) & is_moderate(point.y)) }
  count == trail.size
}

fn is_moderate(x: F64) -> Bool {
  (x == 0.0) | ((smallest <= x.abs()) & (x.abs() <= max_coordinate))
}

// Does the job of `search.split_point` for a whole stretch with tiny coordinates. This is
// `Segment.score` in stages, each scaled by a power of two, so it rounds just as that does.
pub fn split_point(stretch: [Point], tolerance: F64) -> Int {
  require stretch.size >= 2
  claim 0 <= result < stretch.size - 1

  offsets = stretch.map(point => minus(point, stretch[0]))
  zoom = Zoom.to_fit(offsets, rescaled_exponent)
  span = offsets[offsets.size - 1]
  direction = direction_of(span)
  reach = dot(zoom.of(span), direction)

  // The residuals get their own scale too, since they may all be far shorter than the stretch.
  var residuals = offsets.map(point => residual_of(zoom.of(point), direction, reach))
  residual_zoom = Zoom.to_fit(residuals, 0)
  for edit residual in residuals { residual = residual_zoom.of(residual) }

  // Both ends' residuals are 0, so the residuals make a loop, whose farthest point is the longest.
  farthest = search.split_point(residuals, 0, residuals.size - 1, 0.0)
  limit = tolerance.ldexp(zoom.power + residual_zoom.power)
  is_beyond =
    dot(residuals[farthest], residuals[farthest]) > limit * dot(direction, direction) * limit
  if is_beyond { farthest } else { 0 }
}

// Returns how far a point is from the segment between `start` and `end`, whether or not they're
// tiny.
pub fn distance_of(point: Point, start: Point, end: Point) -> Distance {
  (offset, span) = (minus(point, start), minus(end, start))
  zoom = Zoom.to_fit([offset, span], rescaled_exponent)
  direction = direction_of(span)
  residual = residual_of(zoom.of(offset), direction, dot(zoom.of(span), direction))
  residual_zoom = Zoom.to_fit([residual], 0)
  Distance.new(
    residual_zoom.of(residual),
    dot(direction, direction),
    i16(-zoom.power - residual_zoom.power),
  )
}

// The direction gets its own scale, since the segment may be far shorter than the stretch.
fn direction_of(span: Point) -> Point {
  heading = if size_of(span) == 0.0 { Point { x: 1.0, y: 0.0 } } else { span }
  Zoom.to_fit([heading], rescaled_exponent).of(heading)
}

// A point's *residual* is how far it is past either end of the segment, and to its side, times the
// direction's length. The segment ends where the dot product with the direction is `reach`.
fn residual_of(point: Point, direction: Point, reach: F64) -> Point {
  along = dot(point, direction)
  nearest = if along < reach { higher(along, 0.0) } else { reach }
  Point { x: along - nearest, y: point.x * direction.y - point.y * direction.x }
}

// Multiplies by 2^power, which is exact. That's quickest as two factors, since it may be too large
// for one float.
type Zoom { power: Int, first: F64, second: F64 } where -1_100 <= power <= 1_600

// Returns the zoom that brings the largest of these coordinates to just under 2^exponent.
fn Zoom.to_fit(points: [Point], exponent: Size) -> Zoom {
  require exponent <= rescaled_exponent

  var extent = 0.0
  for point in points { extent = higher(extent, size_of(point)) }
  power = exponent - extent.frexp().1
  Zoom { power, first: F64(1.0).ldexp(power / 2), second: F64(1.0).ldexp(power - power / 2) }
}

fn Zoom.of(self, point: Point) -> Point {
  Point { x: point.x * @first * @second, y: point.y * @first * @second }
}

fn minus(a: Point, b: Point) -> Point { Point { x: a.x - b.x, y: a.y - b.y } }
fn size_of(point: Point) -> F64 { higher(point.x.abs(), point.y.abs()) }
fn dot(a: Point, b: Point) -> F64 { a.x * b.x + a.y * b.y }
