// Examples of slimming with a step limit, through the package's public names.

import trails { Point, Problem }
import ./shapes { trail_of }

const straight = List.filled_by(11, index => Point { x: F64(10 * index), y: 0.0 })

fn kept(trail: [Point], step_limit: Int, tolerance: F64 = 5.0) -> List<Size> {
  indices = trails.kept_indices(trail, tolerance, step_limit)
  expect trails.simplify(trail, tolerance, step_limit) == indices.map(index => trail[index])
  indices
}

fn expect_refused(trail: [Point], tolerance: F64, problem: Problem) {
  expect trails.kept_indices(trail, tolerance, step_limit: 1) fails found and found == problem
  expect trails.simplify(trail, tolerance, step_limit: 1) fails other and other == problem
}

test "a straight stretch is halved until it's within the limit" {
  expect kept(straight, each(10, 1_000_000_000_000, Int.max_value())) == [0, 10]
  expect kept(straight, each(9, 5)) == [0, 5, 10]
  expect kept(straight, each(4, 3)) == [0, 2, 5, 7, 10]
  expect kept(straight, 2) == [0, 2, 3, 5, 7, 8, 10]
}

test "a limit of 1 or less keeps every point" {
  expect kept(straight, each(1, 0, -3, Int.min_value())) == [0, 1, 2, 3, 4, 5, 6, 7, 8, 9, 10]
}

test "halfway is between the points that are kept without a limit" {
  corner = trail_of([(0, 0), (20, 1), (40, 0), (60, 1), (80, 0), (100, 0), (100, 40), (100, 80)])
  expect kept(corner, 5) == [0, 5, 7]
  expect kept(corner, 3) == [0, 2, 5, 7]
  expect kept(corner.reversed(), 3) == [0, 2, 4, 7]
  expect kept(corner, 4, tolerance: F64.infinity()) == [0, 3, 7]
}

test "steps count while the walker stands still" {
  expect kept(List.filled(6, Point { x: 7.0, y: 7.0 }), 3, tolerance: each(5.0, 0.0)) == [0, 2, 5]
}

test "a loop's long sides are halved" {
  out = trail_of([(0, 0), (10, 0), (20, 0), (30, 0), (30, 40)])
  back = trail_of([(0, 40), (0, 30), (0, 20), (0, 10), (0, 0)])
  expect kept(out + back, 3) == [0, 3, 4, 5, 7, 9]
  expect kept(out + back, 2) == [0, 1, 3, 4, 5, 7, 9]
}

test "a long trail is halved on either side of a spike" {
  var trail = List.filled_by(10_000, index => Point { x: F64(index), y: 0.0 })
  trail[7_000].y = 40.0
  expect kept(trail, 2_000) == [0, 1_749, 3_499, 5_249, 6_999, 7_000, 7_001, 8_500, 9_999]
}

test "a limit leaves an empty trail or a single point as it is" {
  expect kept([], each(0, -1)).is_empty()
  expect kept(straight[..1], 0) == [0]
}

test "a limit doesn't change what's refused" {
  var trail = copy straight
  trail[4].y = 2e12
  expect_refused(trail, 5.0, :too_large(4))
  trail[3].x = F64.nan()
  expect_refused(trail, 5.0, :not_finite(3))
  expect_refused(trail, -1.0, :bad_tolerance)
}

// Point 1 is 4 from the whole segment, and 5.9 from the one that ends at point 2.
test "a point that a halfway point leaves beyond the tolerance is kept too" {
  unit = each(1.0, 1e-200)
  wobble = trail_of([(0, 0), (10, -4), (20, 4), (30, 0), (40, 0)])
  trail = wobble.map(point => Point { x: point.x * unit, y: point.y * unit })
  expect kept(trail, 4, tolerance: 5.0 * unit) == [0, 4]
  expect kept(trail, 2, tolerance: 5.0 * unit) == [0, 1, 2, 4]
  expect kept(trail, 2, tolerance: 6.0 * unit) == [0, 2, 4]
}

// Point 1 is 5.5 from the segment that ends at point 4, and 4 from the one that ends at point 2.
test "a point that only strays partway through the halving isn't kept" {
  trail =
    trail_of([(0, 0), (15, -4), (20, 0), (30, 2), (40, 4), (50, 3), (60, 2), (70, 1), (80, 0)])
  expect kept(trail, 4) == [0, 1, 4, 8]
  expect kept(trail, 2) == [0, 2, 4, 6, 8]
}

test "a noisy straight climb needs far more than its halfway point" {
  var climb = List<Point>(), noise = 1
  for step in 0..10_000 {
    noise = noise * 48_271 % 2_147_483_647
    climb.push(Point { x: F64(step), y: if step is 0 | 9_999 { 0.0 } else { F64(noise % 9 - 4) } })
  }

  expect kept(climb, Int.max_value()).size == 2 and kept(climb, 5_000).size == 1_881
}

type Slimmer { slim: fn([Point], F64) -> List<Point> fails Problem }

fn count_kept(slim: fn([Point], F64) -> List<Size> fails Problem) -> Size {
  slim(straight, 5.0).size
}

test "an app that gives no limit can still pass or store a call by its name" {
  expect count_kept(trails.kept_indices) == 2
  slimmer = Slimmer { slim: trails.simplify }
  expect slimmer.slim(straight, 5.0) == [straight[0], straight[10]]
}
