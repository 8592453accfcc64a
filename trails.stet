// Slims a recorded walk to the few points that keep its shape, by Douglas-Peucker simplification.
//
//     slim = trails.simplify(walk, 5.0)
//
// Coordinates are flat, such as meters east and north, and the tolerance is in the same unit.

pub module

import ./geometry
import ./outline { Outline }
import ./scale
import ./sections
import ./stepwise

// A recorded position in flat map coordinates, as in `Point { x: 12.5, y: -3.0 }`.
pub type Point = geometry.Point

// Why a trail can't be simplified. `not_finite` has the index of the first point with a NaN or an
// infinite coordinate, and `bad_tolerance` means that the tolerance is negative or NaN.
pub type Problem = not_finite(Size) | bad_tolerance

Problem is Shown {
  fn text(self) -> Text {
    match self {
      :not_finite(index) => "point {index} has a coordinate that isn't finite"
      :bad_tolerance => "the tolerance has to be 0 or more"
    }
  }
}

// Returns the points that keep the trail's shape, in order, always with its start and finish. Each
// dropped point is within `tolerance` of the segment that replaces it, allowing for float rounding.
pub fn simplify(trail: [Point], tolerance: F64) -> List<Point> fails Problem {
  claim if is_acceptable(trail, tolerance) { succeeds }
  claim if not (tolerance >= 0.0) { fails }
  tested claim fails == not is_acceptable(trail, tolerance)
  tested claim if succeeds and trail.size > 0 {
    result.size > 0
      and identical(result[0], trail[0])
      and identical(result[result.size - 1], trail[trail.size - 1])
  }

  tested claim never panics

  slim(trail, tolerance, index => trail[index])
}

// Returns the indices of the points that `simplify` keeps, in rising order. Use it to carry times,
// heights or other readings over to the slim trail.
pub fn kept_indices(trail: [Point], tolerance: F64) -> List<Size> fails Problem {
  claim if is_acceptable(trail, tolerance) { succeeds }
  claim if not (tolerance >= 0.0) { fails }
  tested claim fails == not is_acceptable(trail, tolerance)
  tested claim if succeeds and trail.size > 0 {
    result.first() == 0 and result.last() == trail.size - 1
  }

  tested claim if succeeds {
    is_rising(result) and every index in result { index < trail.size }
  }

  tested claim never panics

  slim(trail, tolerance, index => index)
}

// Returns `item(index)` for each point that's kept, in order.
fn slim<T: Owned>(trail: [Point], tolerance: F64, item: fn(Size) -> T) -> List<T> fails Problem {
  if tolerance.is_nan() or tolerance < 0.0 { fail :bad_tolerance }
  if trail.size >= sections.min_size and Outline.of(trail) is some(outline) {
    return sections.slim(trail, outline, tolerance, item)
  }

  is_ordinary = scale.is_ordinary(trail)
  if not is_ordinary and trail.find_where(point => not point.is_finite()) is some(index) {
    fail :not_finite(index)
  }

  stepwise.kept_indices(trail, is_ordinary, tolerance).map(item)
}

spec fn is_acceptable(trail: [Point], tolerance: F64) -> Bool {
  tolerance >= 0.0 and every point in trail { point.x.is_finite() and point.y.is_finite() }
}

spec fn is_rising(indices: [Size]) -> Bool {
  every at in 1..indices.size { indices[at - 1] < indices[at] }
}
