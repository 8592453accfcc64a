// Which of the trails on its way a fit returns, and why a larger budget then only adds points.
//
// These words lead to ordinary code, so they mustn't be used in a `proved require`. See model.stet.

part of fitting

// Says that these are the indices of the narrowest trail that's reached in `spare` steps or fewer.
pub spec fn is_best_fit(
  trail: [Point],
  given: [Bool],
  tolerance: F64,
  spare: Int,
  indices: [Int],
) -> Bool {
  any steps in 0..=spare {
    best = grown(trail, given, tolerance, steps)
    are_indices_of(indices, best) and is_narrowest(trail, given, tolerance, spare, best)
  }
}

// Says that no trail on the way has a narrower gap than `best`, or an equal gap and more points.
spec fn is_narrowest(
  trail: [Point],
  given: [Bool],
  tolerance: F64,
  spare: Int,
  best: [Bool],
) -> Bool {
  opaque

  every steps in 0..=spare {
    rival = grown(trail, given, tolerance, steps)
    is_as_narrow(trail, tolerance, best, rival)
      and (is_part_of(rival, best) or not is_as_narrow(trail, tolerance, rival, best))
  }
}

// Says that for each stretch that's beyond the tolerance, the rival has one that strays as far.
spec fn is_as_narrow(trail: [Point], tolerance: F64, is_kept: [Bool], rival: [Bool]) -> Bool {
  opaque

  every stray: Stray {
    if is_candidate(trail, is_kept, tolerance, stray) {
      any other: Stray {
        is_candidate(trail, rival, tolerance, other)
          and stray.distance.rank() <= other.distance.rank()
      }
    }
  }
}

// Says that the snapshot is what its steps lead to from the points that were given.
spec fn Walk.is_on_the_way(self, snapshot: Snapshot, given: [Bool], tolerance: F64) -> Bool {
  @is_queue(snapshot.strays, snapshot.is_kept, tolerance)
    and is_in_order(@trail, snapshot.strays)
    and is_part_of(given, snapshot.is_kept)
    and kept_count(snapshot.is_kept) == kept_count(given) + snapshot.steps
    and (not @is_ordinary or snapshot.is_kept == grown(@trail, given, tolerance, snapshot.steps))
}

// Says that this really is the narrowest trail that's reached in `steps` or fewer.
spec fn Walk.is_narrowest_of(
  self,
  narrowest: Narrowest,
  given: [Bool],
  tolerance: F64,
  steps: Int,
) -> Bool {
  best = narrowest.snapshot
  @is_on_the_way(best, given, tolerance)
    and 0 <= best.steps <= steps
    and identical(narrowest.farthest, best.strays.first())
    and (not @is_ordinary or is_narrowest(@trail, given, tolerance, steps, best.is_kept))
}

proof fn firsts_compare_gaps(
  walk: Walk,
  tolerance: F64,
  strays: [Stray],
  is_kept: [Bool],
  rival_strays: [Stray],
  rival: [Bool],
) {
  spec trail = walk.trail

  require walk.is_ordinary, walk.is_queue(strays, is_kept, tolerance), is_in_order(trail, strays)
  require walk.is_queue(rival_strays, rival, tolerance), is_in_order(trail, rival_strays)

  claim is_as_narrow(trail, tolerance, is_kept, rival)
    == is_no_farther(strays.first(), rival_strays.first())
  claim is_as_narrow(trail, tolerance, is_kept, rival)
    or is_as_narrow(trail, tolerance, rival, is_kept)

  first_is_farthest(walk, strays, is_kept, tolerance)
  first_is_farthest(walk, rival_strays, rival, tolerance)
}

proof fn narrowness_carries_over(trail: [Point], tolerance: F64, a: [Bool], b: [Bool], c: [Bool]) {
  claim is_as_narrow(trail, tolerance, a, a)
  claim if is_as_narrow(trail, tolerance, a, b) and is_as_narrow(trail, tolerance, b, c) {
    is_as_narrow(trail, tolerance, a, c)
  }
}

proof fn narrower_one_wins(
  trail: [Point],
  given: [Bool],
  tolerance: F64,
  spent: Int,
  best: [Bool],
) {
  spec next = grown(trail, given, tolerance, spent + 1)
  spec wins = is_as_narrow(trail, tolerance, next, best)

  require spent >= 0, is_narrowest(trail, given, tolerance, spent, best)
  require wins or is_as_narrow(trail, tolerance, best, next)

  claim is_narrowest(trail, given, tolerance, spent + 1, if wins { next } else { best })

  prove every steps in 0..=spent + 1 {
    rival = grown(trail, given, tolerance, steps)
    is_part_of(rival, next) and (not wins or is_as_narrow(trail, tolerance, next, rival))
  } by {
    steps_only_add(trail, given, tolerance, steps, spent + 1)
    narrowness_carries_over(trail, tolerance, next, best, grown(trail, given, tolerance, steps))
  }
}

// Once the tolerance is met, more budget brings no new rivals.
proof fn last_stays_narrowest(
  trail: [Point],
  given: [Bool],
  tolerance: F64,
  spent: Int,
  spare: Int,
) {
  spec last = grown(trail, given, tolerance, spent)

  require 0 <= spent <= spare

  claim if stepped(trail, last, tolerance) == last
      and is_narrowest(trail, given, tolerance, spent, last) {
    is_narrowest(trail, given, tolerance, spare, last)
  }

  if stepped(trail, last, tolerance) == last {
    prove every steps in spent..=spare { grown(trail, given, tolerance, steps) == last }
  }
}

pub proof fn later_best_only_adds(
  trail: [Point],
  given: [Bool],
  tolerance: F64,
  fewer: Int,
  more: Int,
  small: [Int],
  large: [Int],
) {
  require fewer <= more
  require is_best_fit(trail, given, tolerance, fewer, small)
  require is_best_fit(trail, given, tolerance, more, large)

  claim has_all(large, small)

  prove every a in 0..=fewer {
    every b in 0..=more {
      (first, second) = (grown(trail, given, tolerance, a), grown(trail, given, tolerance, b))
      if is_narrowest(trail, given, tolerance, fewer, first)
          and is_narrowest(trail, given, tolerance, more, second) {
        is_part_of(first, second)
      }
    }
  } by {
    if a <= b { steps_only_add(trail, given, tolerance, a, b) }
  }
}
