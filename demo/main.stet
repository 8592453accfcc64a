// Slims a walk around a lake at several tolerances, and lists what's left at the coarsest.

import math { tau }
import trails { Point }

const steps = 5_000

// Returns a position in meters for each second of a walk that ends where it began.
fn lake_walk() -> List<Point> {
  List.filled_by(steps + 1, second => {
    angle = tau * F64(second % steps) / F64(steps)
    radius = 800.0 + 200.0 * (3.0 * angle).sin() + 15.0 * (23.0 * angle).sin()
    Point { x: radius * angle.cos(), y: radius * angle.sin() }
  })
}

fn main() {
  walk = lake_walk()
  for tolerance in [1.0, 5.0, 25.0] {
    slim = trails.simplify(walk, tolerance)
    Console.print("within {tolerance} m: {slim.size} of {walk.size} points")
  }

  // An index leads back to whatever else was recorded with the point, which here is its time.
  Console.print("within 150 m:")
  for second in trails.kept_indices(walk, 150.0) {
    point = walk[second]
    Console.print(
      "  minute {second / 60}: {point.x.to_fixed(0)} m east, {point.y.to_fixed(0)} m north"
    )
  }
}
