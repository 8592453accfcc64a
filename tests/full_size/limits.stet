// Compares the package with the plain version on the step limits that bench/limits.stet times.

import trails { Point }
import /tests/plain
import /tests/recordings

const walk_count = 1000
const tolerance = 5.0

fn main() {
  for number in 0..walk_count {
    walk = recordings.from_library(number)
    for step_limit in [60, 1] { check_limit(walk, step_limit) }
  }

  for route in recordings.Route.all { check_limit(recordings.recorded(route, 1_000_000, 1), 60) }
  Console.print("every step limit keeps the same points as the plain version")
}

fn check_limit(walk: [Point], step_limit: Int) {
  expected = plain.limited_indices(walk, tolerance, step_limit)
  kept = trails.kept_indices(walk, tolerance, step_limit)
  points = trails.simplify(walk, tolerance, step_limit)
  if kept != expected or points != expected.map(index => walk[index]) {
    panic("a walk of {walk.size} points differs from the plain version at a limit of {step_limit}")
  }
}
