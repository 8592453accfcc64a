// Slims a trail one stretch at a time. That's quickest for a small trail, and it's the only way for
// one whose stretches have to be rescaled.

import ./geometry { Point }
import ./model
import ./proofs/progress { Job }
import ./scale
import ./search

// Returns the indices of the points that are kept. The coordinates have to be in range.
pub fn kept_indices(trail: [Point], is_ordinary: Bool, tolerance: F64) -> List<Size> {
  spec job = Job { trail, tolerance, is_exact: is_ordinary }

  claim job.is_answer(result)
  claim terminates

  if trail.size <= 2 { return List.filled_by(trail.size, index => index) }

  // The trail is settled up to `start`, and `ends` has the end of each unfinished stretch after it,
  // with the nearest on top. Recursion could go as deep as the trail is long, and run out of stack.
  var kept: List<Size> = [0], ends: List<Size> = [trail.size - 1], start: Size = 0
  while ends.last() is some(end) {
    invariant job.is_route(kept, 0, start) and job.is_left(start, ends)
    decreases (trail.size - start, ends.last() else 0)

    split = split_point(trail, is_ordinary, start, end, tolerance)
    proof progress.search_makes_progress(job, start, end, split)
    if split > start {
      ends.push(split)
    } else {
      kept.push(end)
      start = end
      _ = ends.pop()
    }
  }

  kept
}

// Does the job of `search.split_point`, and rescales the stretch unless the trail is ordinary.
pub inline fn split_point(
  trail: [Point],
  is_ordinary: Bool,
  start: Size,
  end: Size,
  tolerance: F64,
) -> Int {
  require start < end < trail.size
  claim start <= result < end
  claim if is_ordinary { result == model.split_point(trail, start, end, tolerance) }

  if end - start == 1 {
    start
  } else if is_ordinary {
    search.split_point(trail, start, end, tolerance)
  } else {
    start + scale.split_point(trail[start..end + 1], tolerance)
  }
}
