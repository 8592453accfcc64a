// Times a hiking app that slims its library of a thousand walks at three tolerances, half of them
// for the points and half for their indices. Its argument is how often to go through the library.

import trails { Point }
import /tests/recordings

const walk_count = 1000
const tolerances = [1.0, 5.0, 25.0]

fn main() {
  passes = Env.args().first()?.to_int() else 20
  library = List.filled_by(walk_count, number => recordings.from_library(number))

  // The quickest pass is the one that other programs disturbed least.
  var kept = 0, quickest = [1h; 3]
  for _ in 0..passes {
    var times = [0s; 3]
    for number, walk in library {
      for at, tolerance in tolerances {
        started = Clock.monotonic()
        kept += slim(walk, tolerance, wants_points: number / 4 % 2 == 0)
        times[at] += Clock.monotonic() - started
      }
    }

    for at, time in times { quickest[at] = min(quickest[at], time) }
  }

  Console.print("kept {kept.with_commas()} points in {passes} passes")
  for at, time in quickest { Log.line("at {tolerances[at]} m, a pass takes {time}") }
  Log.line("in all, {quickest[0] + quickest[1] + quickest[2]}")
}

// Returns how many points were kept.
fn slim(walk: [Point], tolerance: F64, wants_points: Bool) -> Size {
  if wants_points {
    trails.simplify(walk, tolerance).size
  } else {
    trails.kept_indices(walk, tolerance).size
  }
}
