// Checks which trails are refused, and which point is named, through the package's public names.

import trails { Point, Problem }
import ./walks

type TrailSize = Int where 1 <= it <= 2_500

// Returns what both calls fail with, or none if they both succeed.
fn problem_of(trail: [Point], tolerance: F64) -> Problem? {
  var of_indices: Problem? = none, of_points: Problem? = none
  _ = trails.kept_indices(trail, tolerance) catch problem { of_indices = problem }
  _ = trails.simplify(trail, tolerance) catch problem { of_points = problem }
  expect of_indices == of_points
  of_indices
}

fn first_bad_point(trail: [Point]) -> Problem? {
  for index, point in trail {
    coordinates = [point.x, point.y]
    if coordinates.any(x => not x.is_finite()) { return :not_finite(index) }
    if coordinates.any(x => x < -1e12 or x > 1e12) { return :too_large(index) }
  }

  none
}

table Value    | size: F64 {
  tiny         | 1e-40
  just_under   | 999_999_999_999.999_9
  at_the_limit | 1e12
  just_over    | 1_000_000_000_000.000_1
  well_over    | 2e12
  no_fix       | 3.4e38
  largest      | F64.max_value()
  infinite     | F64.infinity()
  not_a_number | F64.nan()
}

data Glitch { at: u16, x: Value?, y: Value?, is_negative: Bool }

test "a walk is refused exactly if it has a bad point, and the first one is named" (
  kind: walks.Kind,
  size: TrailSize,
  seed: Int,
  glitches: [Glitch; 3],
) {
  var trail = walks.made_up(kind, size, seed)
  for glitch in glitches {
    sign = if glitch.is_negative { -1.0 } else { 1.0 }
    edit point = trail[Int(glitch.at) % size]
    if glitch.x is some(value) { point.x = sign * value.size }
    if glitch.y is some(value) { point.y = sign * value.size }
    expect problem_of(trail, 5.0) == first_bad_point(trail)
  }
}
