// Douglas-Peucker in its plainest form, for claims to compare the package with. None of it is
// built.
//
// It calls none of the package's code, so a slip in that can't change both. An app also couldn't
// prove that it never panics if a `proved require` led from here to ordinary code.

import ./geometry { Point }

// The score of point `index`, measured from the segment between points `start` and `end`.
pub spec fn score(trail: [Point], start: Int, end: Int, index: Int) -> F64 {
  require 0 <= start < trail.size, 0 <= end < trail.size, 0 <= index < trail.size

  (x, y) = (trail[index].x - trail[start].x, trail[index].y - trail[start].y)
  (dx, dy, reach) = direction(trail[start], trail[end])
  (across, along) = (x * dy - y * dx, x * dx + y * dy)
  past_start = if along > 0.0 { along } else { 0.0 }
  beyond = along - if past_start < reach { past_start } else { reach }
  across * across + beyond * beyond
}

// The score of a point that's exactly at the tolerance from that segment.
pub spec fn limit(trail: [Point], start: Int, end: Int, tolerance: F64) -> F64 {
  require 0 <= start < trail.size, 0 <= end < trail.size

  (dx, dy) = (trail[end].x - trail[start].x, trail[end].y - trail[start].y)
  weight = if is_a_point(dx, dy) { 1.0 } else { dx * dx + dy * dy }
  tolerance * weight * tolerance
}

// A segment's direction, and the dot product with it at which the segment ends.
spec fn direction(start: Point, end: Point) -> (F64, F64, F64) {
  (dx, dy) = (end.x - start.x, end.y - start.y)
  if is_a_point(dx, dy) { (1.0, 0.0, 0.0) } else { (dx, dy, dx * dx + dy * dy) }
}

spec fn is_a_point(dx: F64, dy: F64) -> Bool { dx * dx + dy * dy < 1e-120 }

// Where a stretch is split, or `start` if it isn't. Every search has to give this answer.
pub spec fn split_point(trail: [Point], start: Int, end: Int, tolerance: F64) -> Int {
  opaque

  require 0 <= start < end < trail.size
  claim start <= result < end

  // A stretch is split exactly if it has a point that's beyond the tolerance.
  claim if result == start {
    every index in start + 1..end {
      not (score(trail, start, end, index) > limit(trail, start, end, tolerance))
    }
  } else {
    score(trail, start, end, result) > limit(trail, start, end, tolerance)
  }

  // No point is farther than the split, and no earlier one is as far.
  claim if result > start {
    every index in start + 1..end {
      not (score(trail, start, end, index) > score(trail, start, end, result))
        and (index >= result or score(trail, start, end, index) != score(trail, start, end, result))
    }
  }

  farthest_before(trail, start, end, tolerance, end)
}

// Measures the points before `stop` one by one.
spec fn farthest_before(trail: [Point], start: Int, end: Int, tolerance: F64, stop: Int) -> Int {
  require 0 <= start < stop <= end < trail.size
  decreases stop
  claim start <= result < stop
  claim result == start or score(trail, start, end, result) > limit(trail, start, end, tolerance)
  claim every index in start + 1..stop {
    not (score(trail, start, end, index) > score_to_beat(trail, start, end, tolerance, result))
      and (index >= result or score(trail, start, end, index) != score(trail, start, end, result))
  }

  last = stop - 1
  if last == start { return start }
  farthest = farthest_before(trail, start, end, tolerance, last)
  best = score_to_beat(trail, start, end, tolerance, farthest)
  if score(trail, start, end, last) > best { last } else { farthest }
}

// The score that a point has to beat, if `farthest` is the farthest so far.
pub spec fn score_to_beat(
  trail: [Point],
  start: Int,
  end: Int,
  tolerance: F64,
  farthest: Int,
) -> F64 {
  require 0 <= start <= farthest < end < trail.size

  if farthest == start {
    limit(trail, start, end, tolerance)
  } else {
    score(trail, start, end, farthest)
  }
}

// The indices of the points that Douglas-Peucker keeps.
pub spec fn kept_indices(trail: [Point], tolerance: F64) -> [Int] {
  if trail.size <= 1 { return range_list(0, trail.size) }
  [0] + kept_after(trail, 0, trail.size - 1, tolerance)
}

pub spec fn kept_after(trail: [Point], start: Int, end: Int, tolerance: F64) -> [Int] {
  require 0 <= start < end < trail.size
  decreases end - start

  split = split_point(trail, start, end, tolerance)
  if split == start { return [end] }
  kept_after(trail, start, split, tolerance) + kept_after(trail, split, end, tolerance)
}

// The indices that are kept with a step limit, if `given` are those that are kept without one.
pub spec fn limited(trail: [Point], given: [Int], tolerance: F64, step_limit: Int) -> [Int] {
  require every at in 1..given.size { 0 <= given[at - 1] < given[at] < trail.size }

  if given.size <= 1 { return given }
  last = given.size - 1
  limited(trail, given[..last], tolerance, step_limit)
    + limited_after(trail, given[last - 1], given[last], tolerance, step_limit)
}

// Halves a stretch until it's within the limit, and then slims each piece by itself.
pub spec fn limited_after(
  trail: [Point],
  start: Int,
  end: Int,
  tolerance: F64,
  step_limit: Int,
) -> [Int] {
  require 0 <= start < end < trail.size
  decreases end - start

  if end - start <= max(step_limit, 1) { return kept_after(trail, start, end, tolerance) }
  halfway = start + (end - start) / 2
  limited_after(trail, start, halfway, tolerance, step_limit)
    + limited_after(trail, halfway, end, tolerance, step_limit)
}
