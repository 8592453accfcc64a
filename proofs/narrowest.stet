// Which of the trails on its way a fit returns.
//
// These words lead to ordinary code, so they mustn't be used in a `proved require`. See model.stet.

part of fitting

// Says that these are the indices of the narrowest trail that's reached in `spare` steps or fewer.
pub spec fn is_best_fit(
  trail: [Point],
  given: [Bool],
  tolerance: F64,
  spare: Int,
  indices: [Int],
) -> Bool {
  any steps in 0..=spare {
    best = grown(trail, given, tolerance, steps)
    are_indices_of(indices, best) and is_narrowest(trail, given, tolerance, spare, best)
  }
}

// Says that no trail on the way has a narrower gap than `best`, or an equal gap and more points.
spec fn is_narrowest(
  trail: [Point],
  given: [Bool],
  tolerance: F64,
  spare: Int,
  best: [Bool],
) -> Bool {
  every steps in 0..=spare {
    rival = grown(trail, given, tolerance, steps)
    is_as_narrow(trail, tolerance, best, rival)
      and (is_part_of(rival, best) or not is_as_narrow(trail, tolerance, rival, best))
  }
}

// Says that for each stretch that's beyond the tolerance, the rival has one that strays as far.
spec fn is_as_narrow(trail: [Point], tolerance: F64, is_kept: [Bool], rival: [Bool]) -> Bool {
  every stray: Stray {
    if is_candidate(trail, is_kept, tolerance, stray) {
      any other: Stray {
        is_candidate(trail, rival, tolerance, other)
          and stray.distance.rank() <= other.distance.rank()
      }
    }
  }
}
