// Which point a fit takes next, said without the queue, and why the queue gives that one. The
// budget only says how many such steps are taken.
//
// These words lead to ordinary code, so they mustn't be used in a `proved require`. See model.stet.

part of fitting

// The points that are kept after some steps. Once the tolerance is met, a step adds none.
pub spec fn grown(trail: [Point], given: [Bool], tolerance: F64, steps: Int) -> [Bool] {
  decreases max(steps, 0)
  claim result.size == given.size

  if steps <= 0 { return given }
  stepped(trail, grown(trail, given, tolerance, steps - 1), tolerance)
}

spec fn stepped(trail: [Point], is_kept: [Bool], tolerance: F64) -> [Bool] {
  range_list(0, is_kept.size)
    .map(index => is_kept[index] or is_next(trail, is_kept, tolerance, index))
}

// Says that the model splits some stretch at this point, and that no other stretch's point is
// farther, or as far and earlier.
spec fn is_next(trail: [Point], is_kept: [Bool], tolerance: F64, index: Int) -> Bool {
  opaque

  any stray: Stray {
    stray.index == index and is_candidate(trail, is_kept, tolerance, stray) and every other: Stray {
      if is_candidate(trail, is_kept, tolerance, other) { leads(stray, other) }
    }
  }
}

spec fn leads(stray: Stray, other: Stray) -> Bool {
  other.distance.rank() < stray.distance.rank()
    or (other.distance.rank() == stray.distance.rank() and stray.index <= other.index)
}

spec fn is_candidate(trail: [Point], is_kept: [Bool], tolerance: F64, stray: Stray) -> Bool {
  is_measured(trail, stray)
    and is_stretch(is_kept, stray.start, stray.end)
    and stray.index == model.split_point(trail, stray.start, stray.end, tolerance)
}

spec fn is_measured(trail: [Point], stray: Stray) -> Bool {
  stray.start < stray.index < stray.end < trail.size
    and identical(
      stray.distance,
      scale.distance_of(trail[stray.index], trail[stray.start], trail[stray.end]),
    )
}

spec fn is_in_order(trail: [Point], strays: [Stray]) -> Bool {
  is_heap(strays, comes_first) and every stray in strays { is_measured(trail, stray) }
}

proof fn strays_have_an_order(strays: [Stray]) { claim is_strict_weak_order(strays, comes_first) }

proof fn first_is_farthest(walk: Walk, strays: [Stray], is_kept: [Bool], tolerance: F64) {
  spec trail = walk.trail

  require walk.is_ordinary, walk.is_queue(strays, is_kept, tolerance), is_in_order(trail, strays)

  claim strays.size == 0 or is_candidate(trail, is_kept, tolerance, strays[0])
  claim every other: Stray {
    if is_candidate(trail, is_kept, tolerance, other) {
      strays.size > 0 and leads(strays[0], other)
    }
  }

  strays_have_an_order(strays)
}

proof fn first_is_next(walk: Walk, strays: [Stray], is_kept: [Bool], tolerance: F64) {
  spec trail = walk.trail

  require walk.is_ordinary, walk.is_queue(strays, is_kept, tolerance), is_in_order(trail, strays)

  claim stepped(trail, is_kept, tolerance)
    == if strays.size == 0 { is_kept } else { is_kept.with_item_at(strays[0].index, true) }

  first_is_farthest(walk, strays, is_kept, tolerance)
}

// Later steps only add points, and add none once a step has added none.
pub proof fn steps_only_add(trail: [Point], given: [Bool], tolerance: F64, fewer: Int, more: Int) {
  spec (earlier, later) =
    (grown(trail, given, tolerance, fewer), grown(trail, given, tolerance, more))

  require 0 <= fewer <= more
  decreases more

  claim is_part_of(earlier, later)
  claim if stepped(trail, earlier, tolerance) == earlier { later == earlier }

  if fewer < more { steps_only_add(trail, given, tolerance, fewer, more - 1) }
}
