// Slims a trail one stretch at a time. That's quickest for a small trail, and it's the only way for
// one whose stretches have to be rescaled. It's also how a step limit's points are added.

part proofs/stepwise

import ./geometry { Point }
import ./model
import ./proofs/index_lists { has_all, rise_below }
import ./proofs/progress { Job, is_unsplit }
import ./scale
import ./search

// A step limit that no trail can reach.
pub const no_limit = Int.max_value()

// Returns the indices of the points that are kept. The coordinates have to be in range.
pub fn kept_indices(trail: [Point], is_ordinary: Bool, tolerance: F64) -> List<Size> {
  spec job = Job { trail, tolerance, is_exact: is_ordinary }

  claim job.is_answer(result)
  claim terminates

  if trail.size <= 2 { return List.filled_by(trail.size, index => index) }
  slim_stretch(trail, is_ordinary, 0, trail.size - 1, tolerance, no_limit)
}

// Returns the indices that are kept with a step limit, given those that are kept without one.
pub fn limit_steps(trail: [Point], given: [Size], tolerance: F64, step_limit: Int) -> List<Size> {
  proved require rise_below(given, trail.size)
  claim result.first() == given.first() and result.last() == given.last()
  claim is_spaced(trail, result, step_limit) and has_all(result, given)
  claim if is_spaced(trail, given, step_limit) { result == given }
  claim if scale.is_ordinary(trail) and is_unsplit(trail, given, tolerance) {
    is_unsplit(trail, result, tolerance)
      and result == model.limited(trail, given, tolerance, step_limit)
  }

  is_ordinary = scale.is_ordinary(trail)
  var kept = copy given.first_items(1)
  for at in 1..given.size {
    invariant kept.first() == given.first() and kept.last() == given.get(at - 1)
    invariant kept.size <= (kept.last() else 0) + 1
    invariant is_spaced(trail, kept, step_limit) and has_all(kept, given.first_items(at))
    invariant if is_spaced(trail, given, step_limit) { kept == given.first_items(at) }
    invariant if is_ordinary and is_unsplit(trail, given, tolerance) {
      is_unsplit(trail, kept, tolerance)
        and kept == model.limited(trail, given.first_items(at), tolerance, step_limit)
    }

    (start, end) = (given[at - 1], given[at])
    if end - start > step_limit {
      kept.extend(slim_stretch(trail, is_ordinary, start, end, tolerance, step_limit)[1..])
    } else {
      kept.push(end)
    }
  }

  kept
}

// Returns the indices that are kept from `first` to `last`, including both. A stretch is halved
// until it's within the step limit, and only then searched. Even if no point was beyond the
// tolerance before, one may be by then, since a halfway point moves the segments on either side.
inline fn slim_stretch(
  trail: [Point],
  is_ordinary: Bool,
  first: Size,
  last: Size,
  tolerance: F64,
  step_limit: Int,
) -> List<Size> {
  spec job = Job { trail, tolerance, is_exact: is_ordinary }
  spec is_whole = first == 0 and last == trail.size - 1 and step_limit == no_limit
  spec expected = [first] + model.limited_after(trail, first, last, tolerance, step_limit)

  require first < last < trail.size
  claim result.first() == first and result.last() == last and result.size <= last - first + 1
  claim is_spaced(trail, result, step_limit)
  claim if is_ordinary { is_unsplit(trail, result, tolerance) and result == expected }
  claim if is_whole { job.is_answer(result) }

  // The trail is settled up to `start`, and `ends` has the end of each unfinished stretch after it,
  // with the nearest on top. Recursion could go as deep as the trail is long, and run out of stack.
  var kept: List<Size> = [first], ends: List<Size> = [last], start: Size = first
  while ends.last() is some(end) {
    invariant kept.first() == first and kept.last() == start and kept.size <= start - first + 1
    invariant (ends.first() else start) == last
      and every at in 0..ends.size { start < ends[at] <= last }
    invariant every at in 0..ends.size {
      every earlier in 0..at { ends[at] < ends[earlier] }
    }

    invariant is_spaced(trail, kept, step_limit)
    invariant if is_ordinary {
      is_unsplit(trail, kept, tolerance)
        and kept + still_to_keep(trail, start, ends, tolerance, step_limit) == expected
    }

    invariant if is_whole { job.is_route(kept, 0, start) and job.is_left(start, ends) }
    decreases (trail.size - start, ends.last() else 0)

    // Halfway along a single step is its start, so a limit under 1 works as 1 does.
    split = if end - start > step_limit {
      (start + end) / 2
    } else {
      split_point(trail, is_ordinary, start, end, tolerance)
    }

    proof if is_whole { progress.search_makes_progress(job, start, end, split) }
    if split > start {
      ends.push(split)
    } else {
      kept.push(end)
      start = end
      _ = ends.pop()
    }
  }

  kept
}

// Does the job of `search.split_point`, and rescales the stretch unless the trail is ordinary.
pub inline fn split_point(
  trail: [Point],
  is_ordinary: Bool,
  start: Size,
  end: Size,
  tolerance: F64,
) -> Int {
  require start < end < trail.size
  claim start <= result < end
  claim if is_ordinary { result == model.split_point(trail, start, end, tolerance) }

  if end - start == 1 {
    start
  } else if is_ordinary {
    search.split_point(trail, start, end, tolerance)
  } else {
    start + scale.split_point(trail[start..end + 1], tolerance)
  }
}
