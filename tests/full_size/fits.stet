// Judges the fits that bench/fits.stet times, and compares some more with the plain version.

import parallel
import trails
import /tests/marked_walks { MarkedWalk, library_size, tiny_power }
import /tests/plain
import /tests/recordings

const compared_count = 20

fn main() -> u8 {
  for power in [0, tiny_power] {
    for number in 0..library_size { check_fit(marked_walks.from_library(number, power)) }
  }

  for route in recordings.Route.all {
    for (_, marked) in marked_walks.long_walks(route) { check_fit(marked) }
  }

  same_count = parallel.filled_by(compared_count, agrees).count(is_same => is_same)
  Console.print("{same_count} of {compared_count} fits at once are the same as the plain version's")
  if same_count < compared_count { 1 } else { 0 }
}

fn check_fit(marked: MarkedWalk) {
  (trail, marks, budget) = (marked.trail(), marked.marks, marked.budget)
  fit = trails.fit(trail, 0.0, marks, budget)

  // A long walk is too noisy to meet the tolerance, but the second half of its budget still helps.
  is_right = if trail.size > budget {
    half = trails.fit(trail, 0.0, marks, budget / 2)
    not fit.is_tolerance_met and budget / 2 < fit.points.size <= budget and fit.gap <= half.gap
  } else {
    fit.indices == plain.fitted_indices(marked.walk, 0.0, marks, budget)
  }

  if not is_right {
    panic("a fit kept {fit.points.size} points, with a gap of {fit.gap}")
  }

  if not trails.fit(trail, fit.gap, marks, budget).is_tolerance_met {
    panic("a fit didn't meet its own gap of {fit.gap}")
  }
}

// Whole meters make for many ties between stretches.
fn agrees(number: Int) -> Bool {
  marked = marked_walks.from_library(number, 0)
  walk = recordings.rounded(marked.walk)
  fit = trails.fit(walk, 0.0, marked.marks, marked.budget) catch _ { return false }
  fit.indices == plain.fitted_indices(walk, 0.0, marked.marks, marked.budget)
}
