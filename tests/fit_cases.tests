// Examples of fitting a trail to a budget, through the package's public names.

import trails { FitProblem, Point }
import ./recordings
import ./shapes { trail_of }

// The gap is rounded to four places, but a whole one has to be exact.
type Outcome = met(F64) | not_met(F64)

const corner = trail_of([(0, 0), (50, 1), (100, 0), (100, 80)])

fn fitted(
  trail: [Point],
  marks: [Int],
  budget: Int,
  tolerance: F64 = 5.0,
) -> (List<Size>, Outcome) {
  fit = trails.fit(trail, tolerance, marks, budget)
  expect fit.points == fit.indices.map(index => trail[index])
  gap = fit.gap.round_to(4)
  if gap == gap.round() { expect fit.gap == gap }
  (fit.indices, if fit.is_tolerance_met { :met(gap) } else { :not_met(gap) })
}

test "a full budget isn't a failure, and spare budget isn't spent" {
  expect fitted(corner, [], 2) == ([0, 3], :not_met(62.4695))
  expect fitted(corner, [], each(3, 1_000_000_000_000, Int.max_value())) == ([0, 2, 3], :met(1.0))
}

test "marks may come in any order, repeat, or name an end" {
  expect fitted(corner, [3, 1, 1, 0], 3) == ([0, 1, 3], :not_met(42.7838))
  expect fitted(corner, [3, 1, 1, 0], 4, F64.infinity()) == ([0, 1, 3], :met(42.7838))
}

test "a mark can put other points beyond the tolerance" {
  trail = trail_of([(0, 0), (25, -4), (50, 4), (100, 0)])
  expect fitted(trail, [], 9) == ([0, 3], :met(4.0))
  expect fitted(trail, [2], 9) == ([0, 1, 2, 3], :met(0.0))
  expect fitted(trail, [2], 3) == ([0, 2, 3], :not_met(5.9809))
}

test "the greater distance wins, however long the segments are, and in any unit" {
  trail = trail_of([(0, 0), (500, 6), (1000, 0), (1005, 8), (1010, 0)])
  expect fitted(trail, [2], 4) == ([0, 2, 3, 4], :not_met(6.0))

  tiny = trail.map(point => Point { x: point.x * 1e-200, y: point.y * 1e-200 })
  fit = trails.fit(tiny, 5.0 * 1e-200, [2], 4)
  expect fit.indices == [0, 2, 3, 4] and not fit.is_tolerance_met
  expect (fit.gap - 6e-200).abs() < 1e-214
}

test "a tie between stretches goes to the earlier point" {
  var trail = trail_of([(0, 0), (500, 6), (1000, 0), (1005, 6), (1010, 0)])
  if each(false, true) { trail.reverse() }
  expect fitted(trail, [2], 4) == ([0, 1, 2, 4], :not_met(6.0))
  expect fitted(trail, [2], 4, 6.0) == ([0, 2, 4], :met(6.0))
}

test "a point that would widen the gap isn't kept, in any unit" {
  trail = trail_of([(0, 0), (1000, 0), (0, 6), (1000, 0)])
  expect fitted(trail, [], each(2, 3)) == ([0, 3], :not_met(6.0))
  expect fitted(trail, [], 4) == ([0, 1, 2, 3], :met(0.0))

  tiny = trail.map(point => Point { x: point.x * 1e-200, y: point.y * 1e-200 })
  fit = trails.fit(tiny, 5.0 * 1e-200, [], 3)
  expect fit.indices == [0, 3] and not fit.is_tolerance_met
  expect (fit.gap - 6e-200).abs() < 1e-214
}

test "a mark is kept even if it widens the gap" {
  trail = trail_of([(0, 0), (10, -9), (20, 10), (100, 0)])
  expect fitted(trail, [], each(2, 3)) == ([0, 3], :not_met(10.0))
  expect fitted(trail, [2], 3) == ([0, 2, 3], :not_met(12.5220))
}

test "the narrowest gap on the way wins, or the most points among equal gaps" {
  trail = trail_of([(0, 0), (50, 8), (100, 0), (1100, 0), (100, 0)])
    + trail_of([(1100, 0), (100, 6), (1100, 0), (1150, 6), (1200, 0)])
  expect fitted(trail, [2, 7], 4) == ([0, 2, 7, 9], :not_met(8.0))
  expect fitted(trail, [2, 7], each(5, 6)) == ([0, 1, 2, 7, 9], :not_met(6.0))
  expect fitted(trail, [2, 7], 7) == ([0, 1, 2, 3, 6, 7, 9], :not_met(6.0))
  expect fitted(trail, [2, 7], each(8, 9)) == ([0, 1, 2, 3, 6, 7, 8, 9], :not_met(5.9999))
  expect fitted(trail, [2, 7], 10) == ([0, 1, 2, 3, 4, 5, 6, 7, 8, 9], :met(0.0))
}

test "a recorded walk leaves its last point unspent, until the next one makes up for it" {
  walk = recordings.from_library(3)
  (indices, outcome) = fitted(walk, [], 99)
  expect indices.size == 99 and outcome == :not_met(21.5357)
  expect fitted(walk, [], 100) == (indices, outcome)

  (more, better) = fitted(walk, [], 101)
  expect more.size == 101 and better == :not_met(16.9097)
}

test "a loop's start and finish are two points" {
  trail = trail_of([(0, 0), (30, 0), (30, 40), (0, 40), (0, 0)])
  expect fitted(trail, [], 1) fails :small_budget(2)
  expect fitted(trail, [], 2) == ([0, 4], :not_met(50.0))
  expect fitted(trail, [], 3) == ([0, 2, 4], :not_met(24.0))
  expect fitted(trail, [], 4) == ([0, 1, 2, 4], :not_met(24.0))

  expect trails.fit(trail, 5.0, [], 4).gap == 24.0
  again = trails.fit(trail, 24.0, [], 4)
  expect again.indices == [0, 2, 4] and again.is_tolerance_met and again.gap == 24.0
}

test "a gap can be given back as the tolerance, whether or not the first was met" {
  trail = trail_of([(0, 0), (20, 10), (10, 50)])
  expect fitted(trail, [], 2) == ([0, 2], :not_met(17.6505))

  gap = trails.fit(trail, each(5.0, 20.0), [], 2).gap
  expect fitted(trail, [], each(2, 3), gap) == ([0, 2], :met(17.6505))
  expect trails.kept_indices(trail, gap) == [0, 2]
}

test "each of the library's first 200 walks meets its own gap" {
  for number in 0..200 {
    walk = recordings.from_library(number)
    gap = trails.fit(walk, 5.0, [], 100).gap
    expect trails.fit(walk, gap, [], 100).is_tolerance_met
    expect trails.kept_indices(walk, gap).size <= 100
  }
}

test "a long trail's budget goes to the leg with the farthest points" {
  var trail = List.filled_by(10_000, index => Point { x: F64(index), y: 0.0 })
  trail[2_000].y = 30.0
  trail[7_000].y = 40.0
  expect fitted(trail, [5_000], 6) == ([0, 5_000, 6_999, 7_000, 7_001, 9_999], :not_met(30.0))
  expect fitted(trail, [5_000], 100)
    == ([0, 1_999, 2_000, 2_001, 5_000, 6_999, 7_000, 7_001, 9_999], :met(0.0))
}

test "a tolerance of negative zero works as 0" {
  straight = trail_of([(0, 0), (5, 0), (10, 0)])
  expect trails.kept_indices(straight, -0.0) == [0, 2]
  expect fitted(straight, [], 3, -0.0) == ([0, 2], :met(0.0))
  expect trails.fit(straight, -0.0, [], 3).gap.bits() == 0

  bent = trail_of([(0, 0), (5, 1), (10, 0)])
  expect trails.kept_indices(bent, -0.0) == [0, 1, 2]
  expect fitted(bent, [], 2, -0.0) == ([0, 2], :not_met(1.0))
}

test "points come back bit for bit" {
  trail = trail_of([(-0.0, 0), (5, 8), (10, -0.0)])
  points = each(
    trails.simplify(trail, 5.0),
    trails.simplify(trail, 5.0, step_limit: 1),
    trails.fit(trail, 5.0, [], 3).points,
  )

  expect points == trail
  expect points[0].x.bits() == 1 << 63 and points[2].y.bits() == 1 << 63
  expect points[0].y.bits() == 0
}

test "an out-and-back walk is measured from the segment's end" {
  trail = trail_of([(0, 0), (40, 0), (100, 0), (60, 0), (20, 0)])
  expect fitted(trail, [], 2) == ([0, 4], :not_met(80.0))
  expect fitted(trail, [], 3) == ([0, 2, 4], :met(0.0))
  expect fitted(trail, [1], 3) == ([0, 1, 4], :not_met(60.0))
  expect fitted(trail, [1], 4) == ([0, 1, 2, 4], :met(0.0))
}

test "a mark survives while the walker stands still" {
  still = List.filled(6, Point { x: 7.0, y: 7.0 })
  expect fitted(still, [3], 9, 0.0) == ([0, 3, 5], :met(0.0))

  tolerance = each(0.0, 5.0)
  expect fitted(still, [4, 3, 2, 1], 6, tolerance) == ([0, 1, 2, 3, 4, 5], :met(0.0))
  expect fitted(still, [4, 3, 2, 1], 5, tolerance) fails :small_budget(6)
}

test "a fit can span the whole range of coordinates" {
  trail = trail_of([(-1e12, 0), (0, 1e12), (1e12, 0)])
  expect fitted(trail, [], 2) == ([0, 2], :not_met(1e12))
  expect fitted(trail, [], 3, 1e12) == ([0, 2], :met(1e12))
  expect trails.kept_indices(trail, 1e12) == [0, 2]
}

test "every call serves a long trail with a tiny coordinate" {
  var trail = List.filled_by(10_000, index => Point { x: F64(index), y: 0.0 })
  trail[0].y = 1e-40
  trail[7_000].y = 40.0

  slim = trails.kept_indices(trail, 5.0)
  expect slim == [0, 6_999, 7_000, 7_001, 9_999]
  expect trails.simplify(trail, 5.0) == slim.map(index => trail[index])

  limited = trails.kept_indices(trail, 5.0, step_limit: 2_000)
  expect limited == [0, 1_749, 3_499, 5_249, 6_999, 7_000, 7_001, 8_500, 9_999]
  expect trails.simplify(trail, 5.0, step_limit: 2_000) == limited.map(index => trail[index])

  expect fitted(trail, [], 3) == ([0, 7_000, 9_999], :not_met(39.9936))
  fit = trails.fit(trail, 5.0, [], 5)
  expect fit.indices == slim and fit.points == slim.map(index => trail[index])
  expect fit.is_tolerance_met and (fit.gap * 1e41).round_to(4) == 9.9986
}

test "a bad tolerance is named first, then a point, then a mark, and last the budget" {
  expect fitted(corner, [3, 1, 1, 0], 2) fails :small_budget(3)
  expect fitted(corner, [1, 9, 4], 0) fails :bad_mark(9)

  var trail = copy corner
  trail[3].y = 2e12
  expect fitted(trail, [1, 9, 4], 0) fails :too_large(3)
  expect fitted(trail, [1, 9, 4], 0, each(-1.0, F64.nan())) fails :bad_tolerance
  expect fitted([], [0], -1, F64.nan()) fails :bad_tolerance
}

test "a negative mark or budget is refused" {
  negative = each(-1, Int.min_value())
  expect fitted(corner, [1, negative, 4], 9) fails :bad_mark(mark) and mark == negative
  expect fitted(corner, [], negative) fails :small_budget(2)
  expect fitted([], [], negative) fails :small_budget(0)
}

test "an empty trail needs no budget, and a single point needs one" {
  expect fitted([], [], 0) == ([], :met(0.0))
  expect fitted([], [0], 0) fails :bad_mark(0)
  expect fitted(corner[..1], [0], 1) == ([0], :met(0.0))
  expect fitted(corner[..1], [0], 0) fails :small_budget(1)
}

test "the indices that one call keeps can be another's marks" {
  expect fitted(corner, trails.kept_indices(corner, 5.0), 9, 0.5) == ([0, 1, 2, 3], :met(0.0))
}

expect "{FitProblem.bad_mark(9)}" == "mark 9 isn't a point of the trail"
expect "{FitProblem.small_budget(3)}" == "the budget has to be 3 or more"
