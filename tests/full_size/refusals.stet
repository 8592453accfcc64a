// Checks that a long trail's first bad point is named, in whatever order the cores find them.

import trails { Point }

const size = 10_000
const not_finite_at = 8_000

fn main() -> u8 {
  var trail = List.filled_by(size, index => Point { x: F64(index), y: 0.0 })
  trail[size - 1].y = 1e13
  trail[not_finite_at].x = F64.nan()
  for index in reverse 0..not_finite_at {
    trail[index] = Point { x: 3.4e38, y: 3.4e38 }
    if not is_too_large_at(trail, index) {
      Console.print("point {index} is too large, and was NOT NAMED")
      return 1
    }

    trail[index] = Point { x: F64(index), y: 0.0 }
  }

  Console.print("all {not_finite_at} trails were refused at their first bad point")
  0
}

fn is_too_large_at(trail: [Point], index: Size) -> Bool {
  _ = trails.kept_indices(trail, 5.0) catch problem { return problem == :too_large(index) }
  false
}
