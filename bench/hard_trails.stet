// Times the package on the trails that are hardest for it, and fails if any result differs from the
// plain version's.

import trails { Point }
import /tests/plain
import /tests/walks

fn main() -> u8 {
  // Every split peels off one point, at the near end or the far end, so these take quadratic time.
  zigzag = List.filled_by(10_000, index => Point { x: F64(index), y: F64(index % 2 * 10) })
  widening = List.filled_by(10_000, index => Point { x: F64(index), y: F64(index % 2 * index) })

  // One tiny coordinate has every stretch rescaled.
  var rescaled = walks.made_up(:ramble, 10_000, 1)
  rescaled[5_000].x = 1e-40

  results = [
    agrees("a zigzag", zigzag),
    agrees("a widening zigzag", widening),
    agrees("a walk that's rescaled", rescaled),
    agrees("a million points", walks.made_up(:round_trip, 1_000_000, 1)),
  ]

  if results.has(false) { 1 } else { 0 }
}

fn agrees(name: Str, trail: [Point]) -> Bool {
  started = Clock.monotonic()
  kept = trails.kept_indices(trail, 0.5) catch problem { panic("{name} was refused: {problem}") }
  time = Clock.monotonic() - started
  is_same = kept == plain.kept_indices(trail, 0.5)
  verdict = if is_same { "the same as" } else { "DIFFERENT from" }
  Console.print("{name}: kept {kept.size} points in {time}, {verdict} the plain version")
  is_same
}
