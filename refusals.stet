// Which inputs the three calls refuse, and what they fail with.

part of trails

// Why a trail can't be simplified. `bad_tolerance` means that the tolerance is negative or NaN. The
// others have the index of the first bad point, which is `not_finite` if it has a NaN or an
// infinite coordinate, and otherwise `too_large` if it has one over 1e12 in size.
pub type Problem = not_finite(Size) | too_large(Size) | bad_tolerance

Problem is Shown {
  fn text(self) -> Text {
    match self {
      :not_finite(index) => "point {index} has a coordinate that isn't finite"
      :too_large(index) => "point {index} has a coordinate over 1e12 in size"
      :bad_tolerance => "the tolerance has to be 0 or more"
    }
  }
}

// Why a trail can't be fitted. The first three are a `Problem`'s. `bad_mark` has the first mark
// that isn't an index of the trail, and `small_budget` has how many points the ends and marks need.
pub type FitProblem =
  | not_finite(Size)
  | too_large(Size)
  | bad_tolerance
  | bad_mark(Int)
  | small_budget(Size)

FitProblem is Shown {
  fn text(self) -> Text {
    match self {
      :not_finite(index) => Problem.not_finite(index).text()
      :too_large(index) => Problem.too_large(index).text()
      :bad_tolerance => Problem.bad_tolerance.text()
      :bad_mark(mark) => "mark {mark} isn't a point of the trail"
      :small_budget(needed) => "the budget has to be {needed} or more"
    }
  }
}

fn FitProblem.of(problem: Problem) -> FitProblem {
  match problem {
    :not_finite(index) => :not_finite(index)
    :too_large(index) => :too_large(index)
    :bad_tolerance => :bad_tolerance
  }
}

inline fn check_tolerance(tolerance: F64) fails Problem {
  if tolerance.is_nan() or tolerance < 0.0 { fail :bad_tolerance }
}

// Refuses the first bad point. If there's none, this returns whether the trail is ordinary, as
// scale.stet defines it, since one quick pass usually settles both.
inline fn check_points(trail: [Point]) -> Bool fails Problem {
  is_ordinary = scale.is_ordinary(trail)
  if not is_ordinary and trail.find_where(point => not point.is_in_range()) is some(index) {
    if trail[index].is_finite() { fail :too_large(index) } else { fail :not_finite(index) }
  }

  is_ordinary
}

inline fn check_marks(marks: [Int], size: Size) fails FitProblem {
  if marks.first_where(mark => mark < 0 or mark >= size) is some(mark) { fail :bad_mark(mark) }
}
