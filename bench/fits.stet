// Times fitting full-size marked walks to budgets, and fails if that's slow.

import trails
import /tests/marked_walks { MarkedWalk, library_size, tiny_power }
import /tests/recordings

const time_allowed = 5s

fn main() -> u8 {
  var times = List<Duration>()
  for (name, power) in [("in meters", 0), ("rescaled", tiny_power)] {
    var time = 0s
    for number in 0..library_size {
      time += time_to_fit(marked_walks.from_library(number, power))
    }

    Console.print("{library_size} walks, {name}: {time.ms()} ms")
    times.push(time)
  }

  for route in recordings.Route.all {
    for (name, marked) in marked_walks.long_walks(route) {
      time = time_to_fit(marked)
      Console.print("a million points, {name}: {time.ms()} ms")
      times.push(time)
    }
  }

  if times.all(time => time <= time_allowed) { 0 } else { 1 }
}

fn time_to_fit(marked: MarkedWalk) -> Duration {
  trail = marked.trail()
  started = Clock.monotonic()
  _ = trails.fit(trail, 0.0, marked.marks, marked.budget)
  Clock.monotonic() - started
}
