// Fits full-size marked walks to budgets. It fails if that's slow, or if a result is wrong.

import parallel
import random
import trails { Point }
import /tests/plain
import /tests/recordings
import /tests/shapes

const walk_count = 1000
const compared_count = 20
const tiny_power = -664
const time_allowed = 5s

fn main() -> u8 {
  var results: List<Bool> = [
    library_is_quick("in meters", 0),
    library_is_quick("rescaled", tiny_power),
  ]
  for route in recordings.Route.all {
    walk = recordings.recorded(route, 1_000_000, 1)
    spread = marks_below(walk.size, 10_000, 1)
    results.push(long_walk_is_quick("{route}", walk, 0, spread))
    results.push(long_walk_is_quick("{route}, rescaled", walk, tiny_power, spread))

    // These marks leave nearly all of the walk as one leg.
    results.push(
      long_walk_is_quick("{route}, marked early", walk, 0, marks_below(20_000, 10_000, 1))
    )
  }

  same_count = parallel.filled_by(compared_count, agrees).count(is_same => is_same)
  Console.print("{same_count} of {compared_count} fits at once are the same as the plain version's")
  if results.has(false) or same_count < compared_count { 1 } else { 0 }
}

fn library_is_quick(name: Str, power: Int) -> Bool {
  var time = 0s
  for number in 0..walk_count {
    walk = recordings.from_library(number)
    time += time_to_fit(walk, power, marks_below(walk.size, 20, number), 500)
  }

  Console.print("{walk_count} walks, {name}: {time.ms()} ms")
  time <= time_allowed
}

fn long_walk_is_quick(name: Str, walk: [Point], power: Int, marks: [Int]) -> Bool {
  time = time_to_fit(walk, power, marks, 200_000)
  Console.print("a million points, {name}: {time.ms()} ms")
  time <= time_allowed
}

// The walk is scaled by 2^power first.
fn time_to_fit(walk: [Point], power: Int, marks: [Int], budget: Size) -> Duration {
  scaled = shapes.scaled(walk, power)
  started = Clock.monotonic()
  fit = trails.fit(scaled, 0.0, marks, budget)
  time = Clock.monotonic() - started

  // A long walk is too noisy to meet the tolerance, but the second half of its budget still helps.
  is_right = if walk.size > budget {
    half = trails.fit(scaled, 0.0, marks, budget / 2)
    not fit.is_tolerance_met and budget / 2 < fit.points.size <= budget and fit.gap <= half.gap
  } else {
    fit.indices == plain.fitted_indices(walk, 0.0, marks, budget)
  }

  if not is_right {
    panic("a fit kept {fit.points.size} points, with a gap of {fit.gap}")
  }

  if not trails.fit(scaled, fit.gap, marks, budget).is_tolerance_met {
    panic("a fit didn't meet its own gap of {fit.gap}")
  }

  time
}

// Whole meters make for many ties between stretches.
fn agrees(number: Int) -> Bool {
  walk = recordings.rounded(recordings.from_library(number))
  marks = marks_below(walk.size, 20, number)
  fit = trails.fit(walk, 0.0, marks, 500) catch _ { return false }
  fit.indices == plain.fitted_indices(walk, 0.0, marks, 500)
}

fn marks_below(limit: Size, count: Size, seed: Int) -> List<Int> {
  var rng = random.new(seed)
  List.filled_by(count, _ => rng.below(limit))
}
