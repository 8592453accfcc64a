// Slims a thousand made-up walks of about ten thousand points each. It fails if that's slow, or if
// any result differs from the plain version's.

import trails
import /tests/plain
import /tests/walks

const walk_count = 1000
const tolerance = 5.0
const time_allowed = 5s

fn main() -> u8 {
  var points = 0, points_kept = 0, time = 0s, plain_time = 0s
  for seed in 0..walk_count {
    walk = walks.made_up(walks.Kind.all[seed % walks.Kind.all.size], 9_500 + seed, seed)

    started = Clock.monotonic()
    kept = trails.kept_indices(walk, tolerance)
    between = Clock.monotonic()
    expected = plain.kept_indices(walk, tolerance)
    time += between - started
    plain_time += Clock.monotonic() - between

    if kept != expected {
      Log.line("walk {seed} differs from the plain version")
      return 1
    }

    points += walk.size
    points_kept += kept.size
  }

  Console.print(
    "{walk_count} walks: kept {points_kept.with_commas()} of {points.with_commas()} points"
  )
  Console.print("the package took {time.ms()} ms, and the plain version {plain_time.ms()} ms")
  if time <= time_allowed { 0 } else { 1 }
}
