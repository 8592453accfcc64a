// Why a fit's gap can be given back as its tolerance.
//
// These words lead to ordinary code, so they mustn't be used in a `proved require`. See model.stet.

part of fitting

// Says that every spare point is taken, and that some stretch is then still beyond the tolerance.
pub spec fn runs_out(trail: [Point], given: [Bool], tolerance: F64, spare: Int) -> Bool {
  last = grown(trail, given, tolerance, spare)
  kept_count(last) == kept_count(given) + spare
    and any stray: Stray { is_candidate(trail, last, tolerance, stray) }
}

// Says that the proofs can follow this walk's rounding: it fits a map, and isn't rescaled.
spec fn Walk.has_known_rounding(self) -> Bool { @is_ordinary and geometry.fits_a_map(@trail) }

proof fn product_keeps_order(a: F64, b: F64, c: F64, d: F64) {
  require 0.0 <= a <= b, 0.0 <= c <= d
  claim not (a * c > b * d)

  prove not (a * c > b * c)
  prove not (b * c > b * d)
  prove not (a * c > a * d)
  prove not (a * d > b * d)
}

proof fn limit_grows(trail: [Point], start: Int, end: Int, less: F64, more: F64) {
  require geometry.fits_a_map(trail), 0 <= start < end < trail.size, 0.0 <= less <= more
  claim model.limit(trail, start, end, less) <= model.limit(trail, start, end, more)

  segment = geometry.Segment.new(trail[start], trail[end])
  geometry.segment_is_on_map(trail[start], trail[end])
  geometry.limit_is_a_number(segment, less)
  geometry.limit_is_a_number(segment, more)
  product_keeps_order(less * segment.weight, more * segment.weight, less, more)
}

proof fn all_stay_unsplit(trail: [Point], indices: [Int], less: F64, more: F64) {
  require geometry.fits_a_map(trail), 0.0 <= less <= more, is_unsplit(trail, indices, less)
  claim is_unsplit(trail, indices, more)

  prove every at in 1..indices.size {
    model.split_point(trail, indices[at - 1], indices[at], more) == indices[at - 1]
  } by {
    limit_grows(trail, indices[at - 1], indices[at], less, more)
  }
}

proof fn infinity_splits_nothing(trail: [Point], start: Int, end: Int) {
  require geometry.fits_a_map(trail), 0 <= start < end < trail.size
  claim model.split_point(trail, start, end, F64.infinity()) == start

  geometry.segment_is_on_map(trail[start], trail[end])
}

// The tolerance decides whether a stretch is split, and never where.
proof fn splits_agree(trail: [Point], start: Int, end: Int, one: F64, other: F64) {
  spec (a, b) =
    (model.split_point(trail, start, end, one), model.split_point(trail, start, end, other))

  require 0 <= start < end < trail.size

  claim a == start or b == start or a == b
}

// Says that more steps at this tolerance could lead from `is_kept` to `goal`.
spec fn can_reach(trail: [Point], is_kept: [Bool], goal: [Bool], tolerance: F64) -> Bool {
  is_part_of(is_kept, goal) and every start in 0..trail.size {
    every end in 0..trail.size {
      if is_stretch(is_kept, start, end) { is_partway(trail, goal, tolerance, start, end) }
    }
  }
}

spec fn meets(trail: [Point], is_kept: [Bool], tolerance: F64) -> Bool {
  every start in 0..trail.size {
    every end in 0..trail.size {
      if is_stretch(is_kept, start, end) {
        model.split_point(trail, start, end, tolerance) == start
      }
    }
  }
}

proof fn new_stretch_is_a_half(trail: [Point], is_kept: [Bool], gap: F64, start: Int, end: Int) {
  spec next = stepped(trail, is_kept, gap)

  require is_stretch(next, start, end)

  claim is_stretch(is_kept, start, end) or any stray: Stray {
    is_candidate(trail, is_kept, gap, stray)
      and ((start == stray.start and end == stray.index)
        or (start == stray.index and end == stray.end))
  }

  prove is_part_of(is_kept, next)
}

proof fn step_can_reach(trail: [Point], is_kept: [Bool], goal: [Bool], tolerance: F64, gap: F64) {
  spec next = stepped(trail, is_kept, gap)

  require can_reach(trail, is_kept, goal, tolerance), meets(trail, goal, gap)

  claim can_reach(trail, next, goal, tolerance)

  prove every stray: Stray {
    if is_candidate(trail, is_kept, gap, stray) {
      is_partway(trail, goal, tolerance, stray.start, stray.index)
        and is_partway(trail, goal, tolerance, stray.index, stray.end)
    }
  } by {
    // The goal meets the gap, so it has split this stretch too, and at the same point.
    splits_agree(trail, stray.start, stray.end, tolerance, gap)
  }

  prove every start in 0..trail.size {
    every end in 0..trail.size {
      if is_stretch(next, start, end) { is_partway(trail, goal, tolerance, start, end) }
    }
  } by {
    new_stretch_is_a_half(trail, is_kept, gap, start, end)
  }
}

proof fn refit_can_reach(
  trail: [Point],
  given: [Bool],
  tolerance: F64,
  steps: Int,
  gap: F64,
  refit_steps: Int,
) {
  spec goal = grown(trail, given, tolerance, steps)

  require given.size == trail.size, steps >= 0, refit_steps >= 0, meets(trail, goal, gap)
  decreases refit_steps

  claim can_reach(trail, grown(trail, given, gap, refit_steps), goal, tolerance)

  if refit_steps > 0 {
    refit_can_reach(trail, given, tolerance, steps, gap, refit_steps - 1)
    step_can_reach(trail, grown(trail, given, gap, refit_steps - 1), goal, tolerance, gap)
  } else {
    steps_only_add(trail, given, tolerance, 0, steps)
    prove every start in 0..trail.size {
      every end in 0..trail.size {
        if is_stretch(given, start, end) { is_partway(trail, goal, tolerance, start, end) }
      }
    } by {
      leg_is_partway(trail, given, tolerance, steps, start, end)
    }
  }
}

proof fn part_counts_less(fewer: [Bool], more: [Bool]) {
  require is_part_of(fewer, more)
  decreases more.size
  claim kept_count(fewer) < kept_count(more) or fewer == more

  if more.size > 0 {
    part_counts_less(fewer[..more.size - 1], more[..more.size - 1])
  }
}

proof fn refit_stays_inside(
  trail: [Point],
  given: [Bool],
  tolerance: F64,
  steps: Int,
  indices: [Int],
  gap: F64,
  spare: Int,
) {
  spec goal = grown(trail, given, tolerance, steps)

  require given.size == trail.size, steps >= 0, spare >= 0
  require are_indices_of(indices, goal), is_unsplit(trail, indices, gap)
  require indices.size <= kept_count(given) + spare

  claim not runs_out(trail, given, gap, spare)
  claim every refit_steps in 0..=spare {
    is_part_of(grown(trail, given, gap, refit_steps), goal)
  } by {
    refit_can_reach(trail, given, tolerance, steps, gap, refit_steps)
  }

  refit_can_reach(trail, given, tolerance, steps, gap, spare)
  part_counts_less(grown(trail, given, gap, spare), goal)
}

pub proof fn refit_adds_nothing(
  trail: [Point],
  given: [Bool],
  tolerance: F64,
  spare: Int,
  first: [Int],
  gap: F64,
  again: [Int],
) {
  require given.size == trail.size, first.size <= kept_count(given) + spare
  require is_best_fit(trail, given, tolerance, spare, first), is_unsplit(trail, first, gap)
  require is_best_fit(trail, given, gap, spare, again)

  claim not runs_out(trail, given, gap, spare) and has_all(first, again)

  prove every steps in 0..=spare {
    if are_indices_of(first, grown(trail, given, tolerance, steps)) {
      not runs_out(trail, given, gap, spare) and has_all(first, again)
    }
  } by {
    refit_stays_inside(trail, given, tolerance, steps, first, gap, spare)
  }
}
