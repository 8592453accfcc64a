// Compares the package with the plain version on the library of recorded walks and on odd trails.
// The calls come one at a time, each with the other cores to help it, and then several at once.

import parallel
import trails { Point }
import /tests/oddities
import /tests/plain
import /tests/recordings

const walk_count = 402
const oddity_count = 3_000

fn main() -> u8 {
  results = [
    report("recorded walks", List.filled_by(walk_count, walk_agrees)),
    report("recorded walks, several at once", parallel.filled_by(walk_count, walk_agrees)),
    report("odd trails", List.filled_by(oddity_count, oddity_agrees)),
  ]

  if results.has(false) { 1 } else { 0 }
}

fn walk_agrees(number: Int) -> Bool {
  walk = recordings.from_library(number)
  [1.0, 5.0, 25.0].all(tolerance => agrees(walk, tolerance))
}

fn oddity_agrees(seed: Int) -> Bool {
  (trail, tolerance) = oddities.made_up(seed * 2, seed)
  agrees(trail, tolerance)
}

fn agrees(trail: [Point], tolerance: F64) -> Bool {
  expected = plain.kept_indices(trail, tolerance)
  indices = trails.kept_indices(trail, tolerance) catch _ { return false }
  points = trails.simplify(trail, tolerance) catch _ { return false }
  indices == expected and points == expected.map(index => trail[index])
}

fn report(name: Str, verdicts: [Bool]) -> Bool {
  if verdicts.find(false) is some(number) {
    Console.print("{name}: number {number} is DIFFERENT from the plain version")
    return false
  }

  Console.print("{name}: all {verdicts.size} are the same as the plain version")
  true
}
