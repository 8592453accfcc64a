// Slims a trail one stretch at a time. That's quickest for a small trail, and it's the only way for
// one whose stretches have to be rescaled. It's also how a step limit's points are added.

import ./geometry { Point }
import ./model
import ./proofs/progress { Job }
import ./scale
import ./search

// A step limit that no trail can reach.
pub const no_limit = Int.max_value()

// Returns the indices of the points that are kept. The coordinates have to be in range.
pub fn kept_indices(trail: [Point], is_ordinary: Bool, tolerance: F64) -> List<Size> {
  spec job = Job { trail, tolerance, is_exact: is_ordinary }

  claim job.is_answer(result)
  claim terminates

  if trail.size <= 2 { return List.filled_by(trail.size, index => index) }
  slim_stretch(trail, is_ordinary, 0, trail.size - 1, tolerance, no_limit)
}

// Returns the indices that are kept with a step limit, given those that are kept without one.
pub fn limit_steps(trail: [Point], given: [Size], tolerance: F64, step_limit: Int) -> List<Size> {
  is_ordinary = scale.is_ordinary(trail)
  var kept = copy given.first_items(1)
  for at in 1..given.size {
    (start, end) = (given[at - 1], given[at])
    if end - start > step_limit {
      kept.extend(slim_stretch(trail, is_ordinary, start, end, tolerance, step_limit)[1..])
    } else {
      kept.push(end)
    }
  }

  kept
}

// Returns the indices that are kept from `first` to `last`, including both. A stretch is halved
// until it's within the step limit, and only then searched. Even if no point was beyond the
// tolerance before, one may be by then, since a halfway point moves the segments on either side.
inline fn slim_stretch(
  trail: [Point],
  is_ordinary: Bool,
  first: Size,
  last: Size,
  tolerance: F64,
  step_limit: Int,
) -> List<Size> {
  spec job = Job { trail, tolerance, is_exact: is_ordinary }
  spec is_whole = first == 0 and last == trail.size - 1 and step_limit == no_limit

  require first < last < trail.size
  claim if is_whole { job.is_answer(result) }

  // The trail is settled up to `start`, and `ends` has the end of each unfinished stretch after it,
  // with the nearest on top. Recursion could go as deep as the trail is long, and run out of stack.
  var kept: List<Size> = [first], ends: List<Size> = [last], start: Size = first
  while ends.last() is some(end) {
    invariant if is_whole { job.is_route(kept, 0, start) and job.is_left(start, ends) }
    decreases (trail.size - start, ends.last() else 0)

    split = if end - start > step_limit {
      (start + end) / 2
    } else {
      split_point(trail, is_ordinary, start, end, tolerance)
    }

    proof if is_whole { progress.search_makes_progress(job, start, end, split) }
    if split > start {
      ends.push(split)
    } else {
      kept.push(end)
      start = end
      _ = ends.pop()
    }
  }

  kept
}

// Does the job of `search.split_point`, and rescales the stretch unless the trail is ordinary.
pub inline fn split_point(
  trail: [Point],
  is_ordinary: Bool,
  start: Size,
  end: Size,
  tolerance: F64,
) -> Int {
  require start < end < trail.size
  claim start <= result < end
  claim if is_ordinary { result == model.split_point(trail, start, end, tolerance) }

  if end - start == 1 {
    start
  } else if is_ordinary {
    search.split_point(trail, start, end, tolerance)
  } else {
    start + scale.split_point(trail[start..end + 1], tolerance)
  }
}
