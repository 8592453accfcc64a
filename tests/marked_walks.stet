// Makes up the full-size marked walks that bench/fits.stet times and full_size/fits.stet judges.

import random
import trails { Point }
import ./recordings
import ./shapes

pub const library_size = 1000

// A walk that's scaled by 2 to this power is tiny enough to be rescaled.
pub const tiny_power = -664

// The walk is in meters, and is scaled by 2^power before it's fitted.
pub data MarkedWalk { walk: List<Point>, power: Int, marks: List<Int>, budget: Size }

pub fn MarkedWalk.trail(self) -> List<Point> { shapes.scaled(@walk, @power) }

pub fn from_library(number: Size, power: Int) -> MarkedWalk {
  walk = recordings.from_library(number)
  MarkedWalk { walk, power, marks: marks_below(walk.size, 20, number), budget: 500 }
}

// Returns three ways to fit a million points of this route, each with its name.
pub fn long_walks(route: recordings.Route) -> List<(Text, MarkedWalk)> {
  walk = recordings.recorded(route, 1_000_000, 1)
  spread = MarkedWalk { walk, power: 0, marks: marks_below(walk.size, 10_000, 1), budget: 200_000 }

  // These marks leave nearly all of the walk as one leg.
  early = marks_below(20_000, 10_000, 1)
  [
    ("{route}", spread),
    ("{route}, rescaled", MarkedWalk { ..spread, power: tiny_power }),
    ("{route}, marked early", MarkedWalk { ..spread, marks: early }),
  ]
}

fn marks_below(limit: Size, count: Size, seed: Int) -> List<Int> {
  var rng = random.new(seed)
  List.filled_by(count, _ => rng.below(limit))
}
