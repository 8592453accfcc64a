// Slims a recorded walk to the few points that keep its shape, by Douglas-Peucker simplification.
//
//     slim = trails.simplify(walk, 5.0)
//     for_chart = trails.kept_indices(walk, 5.0, step_limit: 60)
//     for_watch = trails.fit(walk, 5.0, marks: [summit], budget: 100)
//
// Coordinates are flat, such as meters east and north, and the tolerance is in the same unit.

pub module

must not panic

import ./fitting { Walk }
import ./geometry
import ./model
import ./outline { Outline }
import ./proofs/index_lists { has_all, rise_below }
import ./proofs/progress { Job }
import ./scale
import ./sections { Part }
import ./stepwise { no_limit }

// A recorded position in flat map coordinates, as in `Point { x: 12.5, y: -3.0 }`.
pub type Point = geometry.Point

// Why a trail can't be simplified. `bad_tolerance` means that the tolerance is negative or NaN. The
// others have the index of the first bad point, which is `not_finite` if it has a NaN or an
// infinite coordinate, and otherwise `too_large` if it has one over 1e12 in size.
pub type Problem = not_finite(Size) | too_large(Size) | bad_tolerance

Problem is Shown {
  fn text(self) -> Text {
    match self {
      :not_finite(index) => "point {index} has a coordinate that isn't finite"
      :too_large(index) => "point {index} has a coordinate over 1e12 in size"
      :bad_tolerance => "the tolerance has to be 0 or more"
    }
  }
}

// What `fit` returns: the `indices` that are kept, in rising order, their `points`,
// `is_tolerance_met`, and the `gap`, which is the distance of the farthest dropped point.
pub type Fit = fitting.Fit

// Why a trail can't be fitted. The first three are a `Problem`'s. `bad_mark` has the first mark
// that isn't an index of the trail, and `small_budget` has how many points the ends and marks need.
pub type FitProblem =
  | not_finite(Size)
  | too_large(Size)
  | bad_tolerance
  | bad_mark(Int)
  | small_budget(Size)

FitProblem is Shown {
  fn text(self) -> Text {
    match self {
      :not_finite(index) => Problem.not_finite(index).text()
      :too_large(index) => Problem.too_large(index).text()
      :bad_tolerance => Problem.bad_tolerance.text()
      :bad_mark(mark) => "mark {mark} isn't a point of the trail"
      :small_budget(needed) => "the budget has to be {needed} or more"
    }
  }
}

// Returns the points that keep the trail's shape, in order, always with its start and finish. Each
// dropped point is within `tolerance` of the segment that replaces it, allowing for float rounding.
//
// With a `step_limit`, halfway points are added until no two neighbors' indices differ by more than
// that, and then any points that the tolerance needs. A limit of 1 or less keeps every point.
pub fn simplify(trail: [Point], tolerance: F64, step_limit: Int = no_limit) -> List<Point>
    fails Problem {
  claim fails == not is_acceptable(trail, tolerance)
  claim if fails problem { is_the_problem(problem, trail, tolerance) }
  claim if succeeds and trail.size > 0 {
    result.size > 0
      and identical(result[0], trail[0])
      and identical(result[result.size - 1], trail[trail.size - 1])
  }

  // These are the points at `kept_indices`, so its claims are about them too.
  claim if succeeds {
    indices = kept_indices(trail, tolerance, step_limit)
    result.size == indices.size
      and every at, index in indices { identical(result[at], trail[index]) }
  }

  claim never panics
  claim terminates

  slim(trail, tolerance).limited(trail, tolerance, step_limit).map(index => trail[index])
}

// Returns the indices of the points that `simplify` keeps, in rising order. Use it to carry times,
// heights or other readings over to the slim trail.
pub fn kept_indices(trail: [Point], tolerance: F64, step_limit: Int = no_limit) -> List<Size>
    fails Problem {
  claim fails == not is_acceptable(trail, tolerance)
  claim if fails problem { is_the_problem(problem, trail, tolerance) }
  claim if succeeds and trail.size > 0 { result.first() == 0 and result.last() == trail.size - 1 }

  claim if succeeds { rise_below(result, trail.size) }

  // No two neighbors are more steps apart than the limit, and one of 1 or less keeps every point.
  claim if succeeds and step_limit >= 1 {
    every at in 1..result.size { result[at] - result[at - 1] <= step_limit }
  }

  claim if succeeds and step_limit <= 1 { result == range_list(0, trail.size) } by {
    if trail.size > 0 { stepwise.single_steps_skip_nothing(result) }
  }

  // Each dropped point is within the tolerance of the segment that replaces it.
  claim if succeeds and geometry.fits_a_map(trail) {
    every at in 1..result.size {
      (start, end) = (result[at - 1], result[at])
      every index in start + 1..end { trail[index].is_within(tolerance, trail[start], trail[end]) }
    }
  } by {
    progress.unsplit_is_within(trail, result, tolerance)
  }

  // These are the points that measuring one by one keeps, with a tie going to the earlier point.
  claim if succeeds and geometry.fits_a_map(trail) and step_limit >= trail.size {
    result == model.kept_indices(trail, tolerance)
  }

  claim if succeeds and geometry.fits_a_map(trail) {
    result == model.limited(trail, model.kept_indices(trail, tolerance), tolerance, step_limit)
  }

  claim never panics
  claim terminates

  kept = slim(trail, tolerance)
  proof if geometry.fits_a_map(trail) {
    progress.answer_is_the_models(job_of(trail, tolerance), kept.indices())
    progress.answer_is_unsplit(job_of(trail, tolerance), kept.indices())
    if step_limit >= trail.size {
      stepwise.met_limit_adds_nothing(trail, kept.indices(), tolerance, step_limit)
    }
  }

  kept.limited(trail, tolerance, step_limit).map(index => index)
}

pub proof fn step_limit_only_adds(trail: [Point], tolerance: F64, step_limit: Int) {
  claim if kept_indices(trail, tolerance) returns unlimited
      and kept_indices(trail, tolerance, step_limit) returns limited {
    is_met = every at in 1..unlimited.size { unlimited[at] - unlimited[at - 1] <= step_limit }
    has_all(limited, unlimited) and (not is_met or limited == unlimited)
  }
}

// Slims a trail to at most `budget` points. It keeps the start, the finish and the point at each
// index in `marks`. Then it takes whichever dropped point is farthest from the segment that
// replaces it, until none is beyond `tolerance` or the budget is full. Of the trails on that way,
// it returns the one with the narrowest gap, or with the most points among equal gaps. So it may
// miss the tolerance and still leave budget unspent. Missing the tolerance isn't a failure.
pub fn fit(trail: [Point], tolerance: F64, marks: [Int], budget: Int) -> Fit fails FitProblem {
  claim fails
    == not (is_acceptable(trail, tolerance)
      and are_indices(marks, trail.size)
      and budget >= fitting.needed_count(trail.size, marks))
  claim if fails problem { is_the_fit_problem(problem, trail, tolerance, marks) }

  claim if succeeds {
    rise_below(result.indices, trail.size)
      and result.points.size == result.indices.size
      and every at, index in result.indices { identical(result.points[at], trail[index]) }
  }

  // The start, the finish and every marked point survive.
  claim if succeeds and trail.size > 0 {
    result.indices.first() == 0
      and result.indices.last() == trail.size - 1
      and has_all(result.indices, marks)
  }

  claim if succeeds { result.indices.size <= budget }

  // The other points are taken one at a time, the farthest first, and the narrowest trail wins.
  claim if succeeds and geometry.fits_a_map(trail) {
    spare = budget - fitting.needed_count(trail.size, marks)
    fitting.is_best_fit(trail, fitting.needed(trail.size, marks), tolerance, spare, result.indices)
  }

  // It only misses the tolerance after it has tried the whole budget.
  claim if succeeds and geometry.fits_a_map(trail) and not result.is_tolerance_met {
    spare = budget - fitting.needed_count(trail.size, marks)
    fitting.runs_out(trail, fitting.needed(trail.size, marks), tolerance, spare)
  }

  // The gap is a tolerance that these points meet, and it agrees with the verdict.
  claim if succeeds and geometry.fits_a_map(trail) {
    result.gap >= 0.0
      and progress.is_unsplit(trail, result.indices, result.gap)
      and result.is_tolerance_met == (result.gap <= tolerance)
  }

  // No dropped point is farther than the gap.
  claim if succeeds and geometry.fits_a_map(trail) {
    every at in 1..result.indices.size {
      (start, end) = (result.indices[at - 1], result.indices[at])
      every index in start + 1..end { trail[index].is_within(result.gap, trail[start], trail[end]) }
    }
  } by {
    progress.unsplit_is_within(trail, result.indices, result.gap)
  }

  // The tolerance is met exactly if measuring one by one finds no dropped point beyond it.
  claim if succeeds and geometry.fits_a_map(trail) {
    result.is_tolerance_met == every at in 1..result.indices.size {
      (start, end) = (result.indices[at - 1], result.indices[at])
      model.split_point(trail, start, end, tolerance) == start
    }
  }

  // Each dropped point is then within the tolerance of the segment that replaces it.
  claim if succeeds and geometry.fits_a_map(trail) and result.is_tolerance_met {
    every at in 1..result.indices.size {
      (start, end) = (result.indices[at - 1], result.indices[at])
      every index in start + 1..end { trail[index].is_within(tolerance, trail[start], trail[end]) }
    }
  } by {
    progress.unsplit_is_within(trail, result.indices, tolerance)
  }

  // Each leg between neighboring marks and ends then has the points that `kept_indices` keeps of
  // it.
  claim if succeeds and geometry.fits_a_map(trail) and result.is_tolerance_met {
    fitting.matches_each_leg(trail, fitting.needed(trail.size, marks), tolerance, result.indices)
  } by {
    spare = budget - fitting.needed_count(trail.size, marks)
    fitting.finished_legs_match(
      trail,
      fitting.needed(trail.size, marks),
      tolerance,
      spare,
      result.indices,
    )
  }

  claim if succeeds and budget >= trail.size { result.is_tolerance_met }

  claim never panics
  claim terminates

  if tolerance.is_nan() or tolerance < 0.0 { fail :bad_tolerance }

  is_ordinary = scale.is_ordinary(trail)
  if not is_ordinary and trail.find_where(point => not point.is_in_range()) is some(index) {
    if trail[index].is_finite() { fail :too_large(index) } else { fail :not_finite(index) }
  }

  if marks.first_where(mark => mark < 0 or mark >= trail.size) is some(mark) {
    fail :bad_mark(mark)
  }

  is_kept = fitting.ends_and_marks(trail.size, marks)
  prove every mark in marks { is_kept[mark] }
  needed = is_kept.count(flag => flag)
  if budget < needed { fail :small_budget(needed) }
  Walk { trail, is_ordinary }.fit(tolerance, is_kept, budget - needed)
}

pub proof fn larger_budget_only_adds(
  trail: [Point],
  tolerance: F64,
  marks: [Int],
  less: Int,
  more: Int,
) {
  require geometry.fits_a_map(trail), less <= more
  claim if fit(trail, tolerance, marks, less) returns small
      and fit(trail, tolerance, marks, more) returns large {
    has_all(large.indices, small.indices)
  }

  count = fitting.needed_count(trail.size, marks)
  if fit(trail, tolerance, marks, less) returns small
      and fit(trail, tolerance, marks, more) returns large {
    fitting.later_best_only_adds(
      trail,
      fitting.needed(trail.size, marks),
      tolerance,
      less - count,
      more - count,
      small.indices,
      large.indices,
    )
  }
}

pub proof fn gap_works_as_tolerance(trail: [Point], tolerance: F64, marks: [Int], budget: Int) {
  require geometry.fits_a_map(trail)
  claim if fit(trail, tolerance, marks, budget) returns first {
    fit(trail, first.gap, marks, budget) returns again
      and again.is_tolerance_met
      and has_all(first.indices, again.indices)
  }

  if fit(trail, tolerance, marks, budget) returns first
      and fit(trail, first.gap, marks, budget) returns again {
    fitting.refit_adds_nothing(
      trail,
      fitting.needed(trail.size, marks),
      tolerance,
      budget - fitting.needed_count(trail.size, marks),
      first.indices,
      first.gap,
      again.indices,
    )
  }
}

// The points that are kept, in the form that the method which found them leaves them in.
type Kept = listed(List<Size>) | in_parts(List<Part>, Size)

fn slim(trail: [Point], tolerance: F64) -> Kept fails Problem {
  claim fails == not is_acceptable(trail, tolerance)
  claim if fails problem { is_the_problem(problem, trail, tolerance) }
  claim if succeeds { job_of(trail, tolerance).is_answer(result.indices()) }
  claim if succeeds {
    rise_below(result.indices(), trail.size) and result.indices().size <= trail.size
  }

  if tolerance.is_nan() or tolerance < 0.0 { fail :bad_tolerance }
  if trail.size >= sections.min_size and Outline.of(trail) is some(outline) {
    parts = sections.kept_parts(trail, outline, tolerance)

    // Settled stretches that meet end to end can only rise.
    proof progress.answer_rises(
      Outline.job(trail, tolerance),
      sections.joined(parts) + [trail.size - 1],
    )
    return :in_parts(parts, trail.size - 1)
  }

  is_ordinary = scale.is_ordinary(trail)
  if not is_ordinary and trail.find_where(point => not point.is_in_range()) is some(index) {
    fail if trail[index].is_finite() { Problem.too_large(index) } else { Problem.not_finite(index) }
  }

  indices = stepwise.kept_indices(trail, is_ordinary, tolerance)
  :listed(indices)
}

// Adds the points that a step limit calls for.
inline fn Kept.limited(take self, trail: [Point], tolerance: F64, step_limit: Int) -> Kept {
  if step_limit >= trail.size { return self }
  :listed(stepwise.limit_steps(trail, @map(index => index), tolerance, step_limit))
}

// Returns `item(index)` for each point that's kept, in order.
inline fn Kept.map<T: Owned>(self, item: fn(Size) -> T) -> List<T> {
  spec indices = @indices()

  proved require indices.size <= 1 << 56, every index in indices { 0 <= index <= 1 << 56 }
  claim result.size == indices.size
  claim every at in 0..indices.size { identical(result[at], item(indices[at])) }

  match self {
    :listed(listed) => listed.map(item)
    :in_parts(parts, finish) => {
      var items = List<T>()
      items.reserve_exact(sections.joined_size(parts) + 1)
      for number, part in parts {
        invariant items.size == sections.joined(parts[..number]).size

        proof sections.part_is_in_place(parts, number)
        for offset in part.offsets {
          invariant every at in 0..items.size { identical(items[at], item(indices[at])) }

          items.push(item(part.start + offset))
        }
      }

      items.push(item(finish))
      items
    }
  }
}

spec fn Kept.indices(self) -> [Int] {
  match self {
    :listed(indices) => indices
    :in_parts(parts, finish) => sections.joined(parts) + [finish]
  }
}

spec fn job_of(trail: [Point], tolerance: F64) -> Job {
  if trail.size >= sections.min_size and Outline.of(trail) is not none {
    Outline.job(trail, tolerance)
  } else {
    Job { trail, tolerance, is_exact: scale.is_ordinary(trail) }
  }
}

spec fn is_acceptable(trail: [Point], tolerance: F64) -> Bool {
  tolerance >= 0.0 and every point in trail { is_finite(point) and not is_too_large(point) }
}

// A bad tolerance is named before any point is, and otherwise the first bad point is.
spec fn is_the_problem(problem: Problem, trail: [Point], tolerance: F64) -> Bool {
  match problem {
    :bad_tolerance => not (tolerance >= 0.0)
    :not_finite(index) => index < trail.size
      and not is_finite(trail[index])
      and is_acceptable(trail[..index], tolerance)
    :too_large(index) => index < trail.size
      and is_finite(trail[index])
      and is_too_large(trail[index])
      and is_acceptable(trail[..index], tolerance)
  }
}

// A bad mark is only named on an acceptable trail, and the budget only if all else is well.
spec fn is_the_fit_problem(
  problem: FitProblem,
  trail: [Point],
  tolerance: F64,
  marks: [Int],
) -> Bool {
  match problem {
    :bad_tolerance => is_the_problem(:bad_tolerance, trail, tolerance)
    :not_finite(index) => is_the_problem(:not_finite(index), trail, tolerance)
    :too_large(index) => is_the_problem(:too_large(index), trail, tolerance)
    :bad_mark(mark) => is_acceptable(trail, tolerance)
      and not (0 <= mark < trail.size)
      and any at in 0..marks.size { marks[at] == mark and are_indices(marks[..at], trail.size) }
    :small_budget(needed) => is_acceptable(trail, tolerance)
      and are_indices(marks, trail.size)
      and needed == fitting.needed_count(trail.size, marks)
  }
}

spec fn are_indices(marks: [Int], size: Int) -> Bool {
  every mark in marks { 0 <= mark < size }
}

spec fn is_finite(point: Point) -> Bool { point.x.is_finite() and point.y.is_finite() }
spec fn is_too_large(point: Point) -> Bool { point.x.abs() > 1e12 or point.y.abs() > 1e12 }
