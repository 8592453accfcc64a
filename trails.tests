import ./tests/shapes { trail_of }

test "a corner is kept, and the wobbles on either side are dropped" {
  trail = trail_of([(0, 0), (50, 1), (100, 0), (99, 40), (100, 80)])
  expect kept_indices(trail, 2.0) == [0, 2, 4]
  expect simplify(trail, 2.0) == trail_of([(0, 0), (100, 0), (100, 80)])
  expect simplify(trail, 0.5) == trail
}

test "a trail of two points or fewer is left as it is" {
  trail = trail_of([(3, 4), (3, 4)])[..each(0..=2)]
  expect simplify(trail, 10.0) == trail
}

test "a loop keeps its start and its finish" {
  square = trail_of([(0, 0), (3, 0), (3, 4), (0, 4), (0, 0)])
  expect kept_indices(square, 1.0) == [0, 1, 2, 3, 4]
  expect kept_indices(square, 4.9) == [0, 2, 4]
  expect kept_indices(square, each(5.0, F64.infinity())) == [0, 4]
}

test "standing still leaves just the start and the finish" {
  expect kept_indices(List.filled(40, Point { x: 0.1, y: 0.7 }), 0.0) == [0, 39]
}

test "a walk past either end is measured from that end, and not from the line" {
  trail = trail_of([(0, 0), each((13, 4), (-3, 4), (15, 0), (-5, 0)), (10, 0)])
  expect kept_indices(trail, 4.9) == [0, 1, 2]
  expect kept_indices(trail, 5.0) == [0, 2]
}

test "a tolerance of 0 drops only what lies on the segment" {
  expect kept_indices(trail_of([(0, 0), (1, 3), (1, 3), (7, 21), (7, 22)]), 0.0) == [0, 3, 4]
}

test "a tie goes to the earlier point, even on a slope" {
  expect kept_indices(trail_of([(0, 0), (4, 5), (6, 5), (10, 0)]), 3.0) == [0, 1, 3]
  expect kept_indices(trail_of([(0, 0), (7, 13), (14, 16), (21, 9)]), 5.0) == [0, 1, 3]
}

// Both middle points are exactly 25,745 from the segment.
test "rounding can break a tie on a wide enough grid" {
  trail = trail_of([(0, 0), (26_148, 20_596), (5_350, 25_745), (10_701, 0)])
  expect kept_indices(trail, 25_744.0) == [0, 2, 3]
}

// The calls' claims are only checked on this file's tests, so this takes them through every method.
test "a long trail keeps its ends, and the points at its indices" {
  wobble = each(0, 3)
  trail = List.filled_by(each(300, 2_100), index => Point {
    x: F64(index),
    y: F64((index % 700 - 350).abs() * Int(index < 1_000) + index * index % 7 * wobble),
  })

  kept = kept_indices(trail, 1.0)
  expect kept.first() == 0 and kept.last() == trail.size - 1
  expect simplify(trail, 1.0) == kept.map(index => trail[index])
}

test "a step limit adds points to a trail of any length or scale" {
  (steps, y) = (each(8, 300, 2_100), each(1.0, 1e-40))
  trail = List.filled_by(steps + 1, index => Point { x: F64(index), y })
  quarters: List<Size> = List.filled_by(5, quarter => quarter * steps / 4)
  expect kept_indices(trail, 1.0, step_limit: steps / 4) == quarters
  expect simplify(trail, 1.0, step_limit: steps / 4) == quarters.map(index => trail[index])
}

test "very small coordinates are measured as closely as any" {
  trail = trail_of([(0, 0), (1e-40, 3e-40), (2e-40, 0)])
  expect kept_indices(trail, 1e-40) == [0, 1, 2] and simplify(trail, 1e-40) == trail
  expect kept_indices(trail, 4e-40) == [0, 2] and simplify(trail, 4e-40) == [trail[0], trail[2]]
}

test "the first position that isn't finite is refused" {
  bad = each(F64.nan(), F64.infinity(), -F64.infinity())
  var trail = List.filled(20, Point { x: 1.0, y: 2.0 })
  index = each(0, 7, 19)
  trail[19].x = bad
  trail[index] = each(Point { x: bad, y: 0.0 }, Point { x: 0.0, y: bad })
  expect simplify(trail, 1.0) fails :not_finite(found) and found == index
  expect simplify(trail[index..index + 1], 1.0) fails :not_finite(0)
}

test "a walk between two 'no fix' positions is refused, and not silently lost" {
  square = trail_of([(0, 0), (0, 100), (100, 100), (100, 0)])
  trail = [Point { x: 1e38, y: 1e38 }] + square + [Point { x: -1e38, y: -1e38 }]
  expect kept_indices(trail, 5.0) fails :too_large(0)
  expect simplify(trail, 5.0) fails :too_large(0)
}

test "a negative or NaN tolerance is refused" {
  trail = trail_of([(0, 0), (1, 1), (2, 0)])[..each(0..=3)]
  expect simplify(trail, each(-0.001, -F64.infinity(), F64.nan())) fails :bad_tolerance
}

expect "{Problem.not_finite(7)}" == "point 7 has a coordinate that isn't finite"
expect "{Problem.too_large(3)}" == "point 3 has a coordinate over 1e12 in size"
expect "{Problem.bad_tolerance}" == "the tolerance has to be 0 or more"
