// Times slimming full-size walks with step limits, and fails if that's slow.

import trails { Point }
import /tests/recordings

const walk_count = 1000
const tolerance = 5.0
const time_allowed = 5s

fn main() -> u8 {
  var times = List<Duration>()
  for step_limit in [60, 1] {
    var time = 0s
    for number in 0..walk_count {
      time += time_to_slim(recordings.from_library(number), step_limit)
    }

    Console.print("{walk_count} walks, limit {step_limit}: {time.ms()} ms")
    times.push(time)
  }

  for route in recordings.Route.all {
    time = time_to_slim(recordings.recorded(route, 1_000_000, 1), 60)
    Console.print("a million points, {route}, limit 60: {time.ms()} ms")
    times.push(time)
  }

  if times.all(time => time <= time_allowed) { 0 } else { 1 }
}

fn time_to_slim(walk: [Point], step_limit: Int) -> Duration {
  started = Clock.monotonic()
  _ = trails.kept_indices(walk, tolerance, step_limit)
  Clock.monotonic() - started
}
