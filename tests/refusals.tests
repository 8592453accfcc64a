// Checks which trails are refused, and which point is named, through the package's public names.

import trails { Point, Problem }
import ./shapes { trail_of }
import ./walks

type TrailSize = Int where 1 <= it <= 2_500

// Returns what all three calls fail with, or none if they all succeed.
fn problem_of(trail: [Point], tolerance: F64) -> Problem? {
  var of_indices: Problem? = none, of_points: Problem? = none
  _ = trails.kept_indices(trail, tolerance) catch problem { of_indices = problem }
  _ = trails.simplify(trail, tolerance) catch problem { of_points = problem }
  expect of_indices == of_points

  var fit_words: Text? = none
  _ = trails.fit(trail, tolerance, [], 2) catch problem { fit_words = "{problem}" }
  expect fit_words == of_indices.map(problem => "{problem}")
  of_indices
}

fn expect_kept(trail: [Point], tolerance: F64, indices: [Size]) {
  expect trails.kept_indices(trail, tolerance) == indices
  expect trails.simplify(trail, tolerance) == indices.map(index => trail[index])
}

test "a coordinate of exactly 1e12 is accepted, and the next float isn't" {
  var trail =
    trail_of([(1e12, 1e12), (0.0, 0.0), (0.0, 100.0), (100.0, 100.0), (100.0, 0.0), (-1e12, -1e12)])
  expect_kept(trail, 5.0, [0, 1, 2, 3, 4, 5])
  trail[5].y = -1_000_000_000_000.000_1
  expect trail[5].y == F64(-1e12).nextafter(-2e12)
  expect problem_of(trail, 5.0) == :too_large(5)
}

test "a walk is accepted once its bad point is removed, at any tolerance" {
  var trail = trail_of([(0.0, 0.0), (50.0, 1.0), (100.0, 0.0), (100.0, -3.4e38), (100.0, 80.0)])
  expect problem_of(trail, 5.0) == :too_large(3)
  _ = trail.remove(3)
  expect_kept(trail, 5.0, [0, 2, 3])
  expect_kept(trail, 1e300, [0, 3])
}

test "the first bad point is named, whichever way it's bad" {
  expect problem_of(trail_of([(0.0, 0.0), (2e12, 0.0), (F64.nan(), 0.0)]), 5.0) == :too_large(1)
  expect problem_of(trail_of([(0.0, 0.0), (F64.nan(), 0.0), (2e12, 0.0)]), 5.0) == :not_finite(1)
}

test "a tiny coordinate isn't a bad one" {
  trail = trail_of([(0.0, 1e-40), (1.0, 0.0), (2e12, 0.0), (F64.nan(), 0.0)])
  expect problem_of(trail, 5.0) == :too_large(2)
  expect trails.fit(trail, 5.0, [9], 0) fails :too_large(2)
}

test "a point that's bad in both ways isn't finite" {
  expect problem_of(trail_of([(0.0, 0.0), (2e12, F64.infinity())]), 5.0) == :not_finite(1)
}

test "a bad tolerance is named before any point" {
  expect problem_of(trail_of([(0.0, 0.0), (2e12, 0.0)]), -1.0) == :bad_tolerance
}

test "a single point is refused, even at an infinite tolerance" {
  expect problem_of(trail_of([(0.0, -2e12)]), F64.infinity()) == :too_large(0)
}

test "a long trail's first bad point is named, whichever sections have one" {
  var trail = List.filled_by(10_000, index => Point { x: F64(index), y: 0.0 })
  expect_kept(trail, 5.0, [0, 9_999])
  trail[9_999].y = 1e13
  expect problem_of(trail, 5.0) == :too_large(9_999)
  trail[2_000] = Point { x: 3.4e38, y: 3.4e38 }
  trail[8_000] = Point { x: F64.nan(), y: 0.0 }
  expect problem_of(trail, 5.0) == :too_large(2_000)
}

// The outline clears whole blocks by their bounds, which have no room to spare here.
test "a long trail that runs along the limit is refused if one point is over it" {
  (sign, is_x) = (each(1.0, -1.0), each(false, true))
  edge = sign * (1e12 - each(0.0, 0.5, 2.0, 1e3))
  along = List.filled_by(150, index => {
    other = 1e-3 + 1e-6 * F64(index)
    if is_x { Point { x: edge, y: other } } else { Point { x: other, y: edge } }
  })

  expect problem_of(along, 5.0) is none
  over = sign * 1_000_000_000_000.000_1
  for index in 0..along.size {
    var trail = copy along
    if is_x { trail[index].x = over } else { trail[index].y = over }
    expect problem_of(trail, 5.0) == :too_large(index)
  }
}

fn first_bad_point(trail: [Point]) -> Problem? {
  for index, point in trail {
    coordinates = [point.x, point.y]
    if coordinates.any(x => not x.is_finite()) { return :not_finite(index) }
    if coordinates.any(x => x < -1e12 or x > 1e12) { return :too_large(index) }
  }

  none
}

table Value    | size: F64 {
  tiny         | 1e-40
  just_under   | 999_999_999_999.999_9
  at_the_limit | 1e12
  just_over    | 1_000_000_000_000.000_1
  well_over    | 2e12
  no_fix       | 3.4e38
  largest      | F64.max_value()
  infinite     | F64.infinity()
  not_a_number | F64.nan()
}

data Glitch { at: u16, x: Value?, y: Value?, is_negative: Bool }

test "a walk is refused exactly if it has a bad point, and the first one is named" (
  kind: walks.Kind,
  size: TrailSize,
  seed: Int,
  glitches: [Glitch; 3],
) {
  var trail = walks.made_up(kind, size, seed)
  for glitch in glitches {
    sign = if glitch.is_negative { -1.0 } else { 1.0 }
    edit point = trail[Int(glitch.at) % size]
    if glitch.x is some(value) { point.x = sign * value.size }
    if glitch.y is some(value) { point.y = sign * value.size }
    expect problem_of(trail, 5.0) == first_bad_point(trail)
  }
}
