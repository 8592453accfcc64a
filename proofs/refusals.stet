// What the claims mean by a bad input. These share nothing with the checks in refusals.stet, so a
// slip in those can't change both.

part of trails

spec fn is_acceptable(trail: [Point], tolerance: F64) -> Bool {
  tolerance >= 0.0 and every point in trail { is_finite(point) and not is_too_large(point) }
}

// A bad tolerance is named before any point is, and otherwise the first bad point is.
spec fn is_the_problem(problem: Problem, trail: [Point], tolerance: F64) -> Bool {
  match problem {
    :bad_tolerance => not (tolerance >= 0.0)
    :not_finite(index) => index < trail.size
      and not is_finite(trail[index])
      and is_acceptable(trail[..index], tolerance)
    :too_large(index) => index < trail.size
      and is_finite(trail[index])
      and is_too_large(trail[index])
      and is_acceptable(trail[..index], tolerance)
  }
}

// A bad mark is only named on an acceptable trail, and the budget only if all else is well.
spec fn is_the_fit_problem(
  problem: FitProblem,
  trail: [Point],
  tolerance: F64,
  marks: [Int],
) -> Bool {
  match problem {
    :bad_tolerance => is_the_problem(:bad_tolerance, trail, tolerance)
    :not_finite(index) => is_the_problem(:not_finite(index), trail, tolerance)
    :too_large(index) => is_the_problem(:too_large(index), trail, tolerance)
    :bad_mark(mark) => is_acceptable(trail, tolerance)
      and not (0 <= mark < trail.size)
      and any at in 0..marks.size { marks[at] == mark and are_indices(marks[..at], trail.size) }
    :small_budget(needed) => is_acceptable(trail, tolerance)
      and are_indices(marks, trail.size)
      and needed == fitting.needed_count(trail.size, marks)
  }
}

spec fn are_indices(marks: [Int], size: Int) -> Bool {
  every mark in marks { 0 <= mark < size }
}

spec fn is_finite(point: Point) -> Bool { point.x.is_finite() and point.y.is_finite() }
spec fn is_too_large(point: Point) -> Bool { point.x.abs() > 1e12 or point.y.abs() > 1e12 }
