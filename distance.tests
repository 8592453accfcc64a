import ./scale
import ./tests/shapes { scaled }

type Step = Int where -1_000 <= it <= 1_000
type Stride = Int where 1 <= it <= 5_000

fn at(x: Int, y: Int) -> Point { Point { x: F64(x), y: F64(y) } }

// The segment starts at the origin.
fn measure(point: Point, end: Point) -> Distance { scale.distance_of(point, at(0, 0), end) }

test "a distance is to the segment's side, or to its nearer end, in any unit" {
  power = each(0, 1, 35, -300, -701, -1074)
  points = scaled([each(at(4, 5), at(13, -4), at(-3, 4)), at(10, 0)], power)
  expect measure(points[0], points[1]).to_float() == F64(5.0).ldexp(power)
}

test "a loop's distance is to its start" { expect measure(at(30, 40), at(0, 0)).to_float() == 50.0 }

test "a point on the segment is nearer than any that's off it" {
  on = measure(each(at(0, 0), at(3, 0), at(10, 0)), at(10, 0))
  off = measure(Point { x: 3.0, y: F64.from_bits(1) }, Point { x: 1e12, y: 0.0 })
  expect on.to_float() == 0.0 and off.to_float() == F64.from_bits(1)
  expect on.rank() == zero.rank() and on.rank() < off.rank()
}

test "a tie is a true tie, however long the segments are" (
  step: (Step, Step),
  offset: (Step, Step),
  strides: (Stride, Stride),
  aside: Stride,
) {
  // Both segments run the same way. The point isn't past the end of either, since it's no farther
  // along than a step, but it may be behind their start.
  (dx, dy) = (step.0, 1_500 + step.1.abs() / 2)
  point = at(offset.0 - dy * aside, offset.1 + dx * aside)
  first = measure(point, at(dx * strides.0, dy * strides.0))
  expect first.rank() == measure(point, at(dx * strides.1, dy * strides.1)).rank()
  mirrored = Point { x: point.y, y: point.x }
  expect first.rank() == measure(mirrored, at(dy * 4_999, dx * 4_999)).rank()
}

// Their squares are 483,002^2 / 966,005 and 483,001^2 / 966,001, which round to the same float.
test "the greater distance wins, even by less than a float can show" {
  expect measure(at(260, -481), at(982, 41)).rank() < measure(at(755, -249), at(924, 335)).rank()
}
