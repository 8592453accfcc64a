// Slims a recorded walk to the few points that keep its shape, by Douglas-Peucker simplification.
//
//     slim = trails.simplify(walk, 5.0)
//
// Coordinates are flat, such as meters east and north, and the tolerance is in the same unit.

pub module

must not panic

import ./geometry
import ./marks { Mark }
import ./outline { Outline }
import ./scale
import ./search
import ./short

// A recorded position in flat map coordinates, as in `Point { x: 12.5, y: -3.0 }`.
pub type Point = geometry.Point

// Why a trail can't be simplified. `not_finite` has the index of the first point with a NaN or an
// infinite coordinate, and `bad_tolerance` means that the tolerance is negative or NaN.
pub type Problem = not_finite(Size) | bad_tolerance

Problem is Shown {
  fn text(self) -> Text {
    match self {
      :not_finite(index) => "point {index} has a coordinate that isn't finite"
      :bad_tolerance => "the tolerance has to be 0 or more"
    }
  }
}

// Returns the points that keep the trail's shape, in order, always with its start and finish. Each
// dropped point is within `tolerance` of the segment that replaces it, allowing for float rounding.
pub fn simplify(trail: [Point], tolerance: F64) -> List<Point> fails Problem {
  tested claim fails == not is_acceptable(trail, tolerance)
  tested claim if succeeds and trail.size > 0 {
    result.size > 0
      and identical(result[0], trail[0])
      and identical(result[result.size - 1], trail[trail.size - 1])
  }

  marks.collect(marked(trail, tolerance), index => trail[index])
}

// Returns the indices of the points that `simplify` keeps, in rising order. Use it to carry times,
// heights or other readings over to the slim trail.
pub fn kept_indices(trail: [Point], tolerance: F64) -> List<Size> fails Problem {
  tested claim fails == not is_acceptable(trail, tolerance)
  tested claim if succeeds and trail.size > 0 {
    result.first() == 0 and result.last() == trail.size - 1
  }

  tested claim if succeeds {
    is_rising(result) and every index in result { index < trail.size }
  }

  claim terminates

  marks.collect(marked(trail, tolerance), index => index)
}

fn marked(trail: [Point], tolerance: F64) -> List<Mark> fails Problem {
  if tolerance.is_nan() or tolerance < 0.0 { fail :bad_tolerance }
  var outline = if trail.size > short.max_span + 1 { Outline.of(trail) } else { none }
  is_ordinary = outline is not none or scale.is_ordinary(trail)
  if not is_ordinary and trail.find_where(point => not point.is_finite()) is some(index) {
    fail :not_finite(index)
  }

  var marked = marks.all_dropped(trail.size)
  if trail.size > 0 { marked[trail.size - 1] = marks.kept }
  if trail.size <= 1 { return marked }

  // The trail is settled up to `start`, and `ends` has the end of each unfinished stretch after it,
  // with the nearest on top. Recursion could go as deep as the trail is long, and run out of stack.
  var ends: List<Size> = [trail.size - 1], start: Size = 0
  var queues = short.Queues.new(), section: Size = 0
  while ends.last() is some(end) {
    if is_ordinary and end - start <= short.max_span {
      if end - section > short.max_section {
        last = min(start, section + short.max_section)
        queues.finish(trail[section..last + 1], edit marked[section..last], tolerance)
        section = start
      }

      queues.add(edit marked[section..], start - section, end - start)
    } else {
      farthest = if edit outline is some(known) {
        known.split_point(trail, start, end, tolerance)
      } else {
        rescaled_split_point(trail, start, end, tolerance)
      }

      if farthest is some(split) {
        ends.push(split)
        continue
      }

      marked[start] = marks.kept
    }

    start = end
    _ = ends.pop()
  }

  last = min(start, section + short.max_section)
  queues.finish(trail[section..last + 1], edit marked[section..last], tolerance)
  marked
}

// Does the job of `search.split_point` for a trail with extreme coordinates. Each stretch gets its
// own scale, so that one absurd position doesn't cost the rest of the walk its precision.
fn rescaled_split_point(trail: [Point], start: Size, end: Size, tolerance: F64) -> Size? {
  require start < end < trail.size
  tested claim if result is some(split) { start < split < end }

  (stretch, scaled_tolerance) = scale.rescaled(trail[start..end + 1], tolerance)
  start + try search.split_point(stretch, 0, end - start, scaled_tolerance)
}

spec fn is_acceptable(trail: [Point], tolerance: F64) -> Bool {
  tolerance >= 0.0 and every point in trail { point.x.is_finite() and point.y.is_finite() }
}

spec fn is_rising(indices: [Size]) -> Bool {
  every at in 1..indices.size { indices[at - 1] < indices[at] }
}
