// Slims a recorded walk to the few points that keep its shape, by Douglas-Peucker simplification.
//
//     slim = trails.simplify(walk, 5.0)
//     for_chart = trails.kept_indices(walk, 5.0, step_limit: 60)
//     for_watch = trails.fit(walk, 5.0, marks: [summit], budget: 100)
//
// Coordinates are flat, such as meters east and north, and the tolerance is in the same unit.

pub module

must not panic

part refusals, slimming, proofs/refusals

import ./fitting { Walk }
import ./geometry { drops_are_within, fits_a_map }
import ./model
import ./outline { Outline }
import ./proofs/index_lists { has_all, rise_below }
import ./proofs/progress { Job, is_unsplit }
import ./scale
import ./sections { Part }
import ./stepwise { no_limit }

// A recorded position in flat map coordinates, as in `Point { x: 12.5, y: -3.0 }`.
pub type Point = geometry.Point

// What `fit` returns: the `indices` that are kept, in rising order, their `points`,
// `is_tolerance_met`, and the `gap`, which is the distance of the farthest dropped point.
pub type Fit = fitting.Fit

// Returns the points that keep the trail's shape, in order, always with its start and finish. Each
// dropped point is within `tolerance` of the segment that replaces it, allowing for float rounding.
//
// With a `step_limit`, halfway points are added until no two neighbors' indices differ by more than
// that, and then any points that the tolerance needs. A limit of 1 or less keeps every point.
pub fn simplify(trail: [Point], tolerance: F64, step_limit: Int = no_limit) -> List<Point>
    fails Problem {
  claim fails == not is_acceptable(trail, tolerance)
  claim if fails problem { is_the_problem(problem, trail, tolerance) }
  claim if succeeds and trail.size > 0 {
    result.size > 0
      and identical(result[0], trail[0])
      and identical(result[result.size - 1], trail[trail.size - 1])
  }

  // These are the points at `kept_indices`, so its claims are about them too.
  claim if succeeds {
    indices = kept_indices(trail, tolerance, step_limit)
    result.size == indices.size
      and every at, index in indices { identical(result[at], trail[index]) }
  }

  claim never panics
  claim terminates

  slim(trail, tolerance).limited(trail, tolerance, step_limit).map(index => trail[index])
}

// Returns the indices of the points that `simplify` keeps, in rising order. Use it to carry times,
// heights or other readings over to the slim trail.
pub fn kept_indices(trail: [Point], tolerance: F64, step_limit: Int = no_limit) -> List<Size>
    fails Problem {
  claim fails == not is_acceptable(trail, tolerance)
  claim if fails problem { is_the_problem(problem, trail, tolerance) }
  claim if succeeds and trail.size > 0 { result.first() == 0 and result.last() == trail.size - 1 }

  claim if succeeds { rise_below(result, trail.size) }

  // No two neighbors are more steps apart than the limit, and one of 1 or less keeps every point.
  claim if succeeds and step_limit >= 1 {
    every at in 1..result.size { result[at] - result[at - 1] <= step_limit }
  }

  claim if succeeds and step_limit <= 1 { result == range_list(0, trail.size) } by {
    if trail.size > 0 { stepwise.single_steps_skip_nothing(result) }
  }

  // Each dropped point is within the tolerance of the segment that replaces it.
  claim if succeeds and fits_a_map(trail) { drops_are_within(trail, result, tolerance) } by {
    progress.unsplit_is_within(trail, result, tolerance)
  }

  // These are the points that measuring one by one keeps, with a tie going to the earlier point.
  claim if succeeds and fits_a_map(trail) and step_limit >= trail.size {
    result == model.kept_indices(trail, tolerance)
  }

  // A step limit halves each stretch between those points until it's within the limit, and then
  // slims each piece by itself. It adds no other point.
  claim if succeeds and fits_a_map(trail) {
    result == model.limited(trail, model.kept_indices(trail, tolerance), tolerance, step_limit)
  }

  claim never panics
  claim terminates

  kept = slim(trail, tolerance)
  proof if fits_a_map(trail) {
    progress.answer_is_the_models(job_of(trail, tolerance), kept.indices())
    progress.answer_is_unsplit(job_of(trail, tolerance), kept.indices())
    if step_limit >= trail.size {
      stepwise.met_limit_adds_nothing(trail, kept.indices(), tolerance, step_limit)
    }
  }

  kept.limited(trail, tolerance, step_limit).map(index => index)
}

// Slims a trail to at most `budget` points. It keeps the start, the finish and the point at each
// index in `marks`. Then it takes whichever dropped point is farthest from the segment that
// replaces it, until none is beyond `tolerance` or the budget is full. Of the trails on that way,
// it returns the one with the narrowest gap, or with the most points among equal gaps. So it may
// miss the tolerance and still leave budget unspent. Missing the tolerance isn't a failure.
pub fn fit(trail: [Point], tolerance: F64, marks: [Int], budget: Int) -> Fit fails FitProblem {
  spec needed = fitting.needed(trail.size, marks)
  spec spare = spare_budget(trail, marks, budget)

  claim fails
    == not (is_acceptable(trail, tolerance) and are_indices(marks, trail.size) and spare >= 0)
  claim if fails problem { is_the_fit_problem(problem, trail, tolerance, marks) }

  claim if succeeds {
    rise_below(result.indices, trail.size)
      and result.points.size == result.indices.size
      and every at, index in result.indices { identical(result.points[at], trail[index]) }
  }

  // The start, the finish and every marked point survive.
  claim if succeeds and trail.size > 0 {
    result.indices.first() == 0
      and result.indices.last() == trail.size - 1
      and has_all(result.indices, marks)
  }

  claim if succeeds { result.indices.size <= budget }

  // The other points are taken one at a time, the farthest first, and the narrowest trail wins.
  claim if succeeds and fits_a_map(trail) {
    fitting.is_best_fit(trail, needed, tolerance, spare, result.indices)
  }

  // It only misses the tolerance after it has tried the whole budget.
  claim if succeeds and fits_a_map(trail) and not result.is_tolerance_met {
    fitting.runs_out(trail, needed, tolerance, spare)
  }

  // The gap is a tolerance that these points meet, and it agrees with the verdict.
  claim if succeeds and fits_a_map(trail) {
    result.gap >= 0.0
      and is_unsplit(trail, result.indices, result.gap)
      and result.is_tolerance_met == (result.gap <= tolerance)
  }

  // No dropped point is farther than the gap.
  claim if succeeds and fits_a_map(trail) {
    drops_are_within(trail, result.indices, result.gap)
  } by {
    progress.unsplit_is_within(trail, result.indices, result.gap)
  }

  // The tolerance is met exactly if measuring one by one finds no dropped point beyond it.
  claim if succeeds and fits_a_map(trail) {
    result.is_tolerance_met == is_unsplit(trail, result.indices, tolerance)
  }

  // Each dropped point is then within the tolerance of the segment that replaces it.
  claim if succeeds and fits_a_map(trail) and result.is_tolerance_met {
    drops_are_within(trail, result.indices, tolerance)
  } by {
    // By the last claim, a search would split none of these stretches.
    progress.unsplit_is_within(trail, result.indices, tolerance)
  }

  // Each leg between neighboring marks and ends then has what `kept_indices` keeps of it.
  claim if succeeds and fits_a_map(trail) and result.is_tolerance_met {
    fitting.matches_each_leg(trail, needed, tolerance, result.indices)
  } by {
    fitting.finished_legs_match(trail, needed, tolerance, spare, result.indices)
  }

  claim if succeeds and budget >= trail.size { result.is_tolerance_met }

  claim never panics
  claim terminates

  is_ordinary = {
    check_tolerance(tolerance)
    check_points(trail)
  } catch problem {
    fail FitProblem.of(problem)
  }

  check_marks(marks, trail.size)
  is_kept = fitting.ends_and_marks(trail.size, marks)
  prove if trail.size > 0 { is_kept[0] and is_kept[trail.size - 1] }
  count = is_kept.count(flag => flag)
  if budget < count { fail :small_budget(count) }
  Walk { trail, is_ordinary }.fit(tolerance, is_kept, budget - count)
}

// A step limit keeps every point that's kept without one. If no neighbors were too far apart
// without it, it adds none.
pub proof fn step_limit_only_adds(trail: [Point], tolerance: F64, step_limit: Int) {
  claim if kept_indices(trail, tolerance) returns unlimited
      and kept_indices(trail, tolerance, step_limit) returns limited {
    is_met = every at in 1..unlimited.size { unlimited[at] - unlimited[at - 1] <= step_limit }
    has_all(limited, unlimited) and (not is_met or limited == unlimited)
  }
}

// A fit with a larger budget keeps every point that one with a smaller budget does.
pub proof fn larger_budget_only_adds(
  trail: [Point],
  tolerance: F64,
  marks: [Int],
  less: Int,
  more: Int,
) {
  require fits_a_map(trail), less <= more
  claim if fit(trail, tolerance, marks, less) returns small
      and fit(trail, tolerance, marks, more) returns large {
    has_all(large.indices, small.indices)
  }

  if fit(trail, tolerance, marks, less) returns small
      and fit(trail, tolerance, marks, more) returns large {
    fitting.later_best_only_adds(
      trail,
      fitting.needed(trail.size, marks),
      tolerance,
      spare_budget(trail, marks, less),
      spare_budget(trail, marks, more),
      small.indices,
      large.indices,
    )
  }
}

// If you fit the same trail, marks and budget again with a fit's gap as the tolerance, that's met,
// and no point is kept that the first fit dropped.
pub proof fn gap_works_as_tolerance(trail: [Point], tolerance: F64, marks: [Int], budget: Int) {
  require fits_a_map(trail)
  claim if fit(trail, tolerance, marks, budget) returns first {
    fit(trail, first.gap, marks, budget) returns again
      and again.is_tolerance_met
      and has_all(first.indices, again.indices)
  }

  if fit(trail, tolerance, marks, budget) returns first
      and fit(trail, first.gap, marks, budget) returns again {
    fitting.refit_adds_nothing(
      trail,
      fitting.needed(trail.size, marks),
      tolerance,
      spare_budget(trail, marks, budget),
      first.indices,
      first.gap,
      again.indices,
    )
  }
}

// What's left of the budget once the ends and marks are kept.
spec fn spare_budget(trail: [Point], marks: [Int], budget: Int) -> Int {
  budget - fitting.needed_count(trail.size, marks)
}
