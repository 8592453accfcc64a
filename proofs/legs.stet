// Why a fit that meets its tolerance keeps what the model keeps of each leg, slimmed by itself.

part of fitting

// Says that between each two neighbors in `given`, these indices are the model's for that leg.
pub spec fn matches_each_leg(
  trail: [Point],
  given: [Bool],
  tolerance: F64,
  indices: [Int],
) -> Bool {
  every first in 0..trail.size {
    every last in 0..trail.size {
      if is_stretch(given, first, last) { matches_leg(trail, first, last, tolerance, indices) }
    }
  }
}

spec fn matches_leg(trail: [Point], first: Int, last: Int, tolerance: F64, indices: [Int]) -> Bool {
  0 <= first < last < trail.size and every index in first..=last {
    lists(indices, index)
      == lists(model.kept_indices(trail[first..last + 1], tolerance), index - first)
  }
}

// Says that the points kept between these two are the model's, had it left some stretches unsplit.
spec fn is_partway(trail: [Point], is_kept: [Bool], tolerance: F64, start: Int, end: Int) -> Bool {
  require 0 <= start < end < trail.size
  decreases end - start
  claim if result { end < is_kept.size and is_kept[start] and is_kept[end] }

  split = model.split_point(trail, start, end, tolerance)
  is_stretch(is_kept, start, end)
    or (split > start
      and is_partway(trail, is_kept, tolerance, start, split)
      and is_partway(trail, is_kept, tolerance, split, end))
}

proof fn step_stays_partway(trail: [Point], is_kept: [Bool], tolerance: F64, start: Int, end: Int) {
  spec next = stepped(trail, is_kept, tolerance)

  require 0 <= start < end < trail.size, is_partway(trail, is_kept, tolerance, start, end)
  decreases end - start

  claim is_partway(trail, next, tolerance, start, end)

  split = model.split_point(trail, start, end, tolerance)
  if is_stretch(is_kept, start, end) {
    prove every index in start + 1..end {
      if next[index] { index == split }
    }
  } else {
    step_stays_partway(trail, is_kept, tolerance, start, split)
    step_stays_partway(trail, is_kept, tolerance, split, end)
  }
}

proof fn leg_is_partway(
  trail: [Point],
  given: [Bool],
  tolerance: F64,
  steps: Int,
  first: Int,
  last: Int,
) {
  require given.size == trail.size, is_stretch(given, first, last), steps >= 0
  decreases steps
  claim is_partway(trail, grown(trail, given, tolerance, steps), tolerance, first, last)

  if steps > 0 {
    leg_is_partway(trail, given, tolerance, steps - 1, first, last)
    step_stays_partway(trail, grown(trail, given, tolerance, steps - 1), tolerance, first, last)
  }
}

proof fn finished_stretch_matches(
  trail: [Point],
  is_kept: [Bool],
  indices: [Int],
  tolerance: F64,
  first: Int,
  last: Int,
  start: Int,
  end: Int,
) {
  require 0 <= first <= start < end <= last < trail.size,
    is_partway(trail, is_kept, tolerance, start, end)
  require are_indices_of(indices, is_kept), is_unsplit(trail, indices, tolerance)
  decreases end - start
  claim every index in first..=last {
    (start < index <= end and is_kept[index]) == lists(
      model.kept_after(trail[first..last + 1], start - first, end - first, tolerance),
      index - first,
    )
  }

  progress.slice_splits_alike(trail, first, last, tolerance, start, end)
  split = model.split_point(trail, start, end, tolerance)
  if is_stretch(is_kept, start, end) {
    prove split == start
  } else {
    finished_stretch_matches(trail, is_kept, indices, tolerance, first, last, start, split)
    finished_stretch_matches(trail, is_kept, indices, tolerance, first, last, split, end)
  }
}

pub proof fn finished_legs_match(
  trail: [Point],
  given: [Bool],
  tolerance: F64,
  steps: Int,
  indices: [Int],
) {
  spec is_kept = grown(trail, given, tolerance, steps)

  require given.size == trail.size, steps >= 0
  require are_indices_of(indices, is_kept), is_unsplit(trail, indices, tolerance)

  claim matches_each_leg(trail, given, tolerance, indices)

  prove every first in 0..trail.size {
    every last in 0..trail.size {
      if is_stretch(given, first, last) { matches_leg(trail, first, last, tolerance, indices) }
    }
  } by {
    leg_is_partway(trail, given, tolerance, steps, first, last)
    finished_stretch_matches(trail, is_kept, indices, tolerance, first, last, first, last)
  }
}
