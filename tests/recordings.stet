// Makes up a hiking app's library of recorded walks, in meters on a map grid. A position is
// recorded each second, with a receiver's noise, and the walker rests now and then.

import math { pi, tau }
import random
import trails { Point }

pub type Route = ramble | round_trip | out_and_back | switchbacks | laps

const stride = 1.4

// Most of the library's walks have 5,000 to 15,000 positions. One in 200 has 50 and one in 200 has
// 100,000, and a quarter are rounded to whole meters.
pub fn from_library(number: Size) -> List<Point> {
  size = match number % 201 {
    100 => 50
    200 => 100_000
    else => 5_000 + number * 7_919 % 10_001
  }

  walk = recorded(Route.all[number % Route.all.size], size, number)
  if number % 4 == 3 { rounded(walk) } else { walk }
}

pub fn rounded(walk: [Point]) -> List<Point> {
  walk.map(point => Point { x: point.x.round(), y: point.y.round() })
}

pub fn recorded(route: Route, size: Size, seed: Int) -> List<Point> {
  var rng = random.new(seed)
  steps = steps_taken(size, edit rng)
  path = path_of(route, (steps.last() else 0) + 1, edit rng)
  east = 300_000.0 + 400_000.0 * rng.float()
  north = 4_000_000.0 + 2_000_000.0 * rng.float()
  noise = 0.6 + 0.5 * rng.float()

  var walk = steps.map(step => Point {
    x: east + path[step].x + noise * rng.normal(),
    y: north + path[step].y + noise * rng.normal(),
  })

  if route is :round_trip and size > 0 { walk[size - 1] = walk[0] }
  walk
}

// Returns how many steps have been taken by each second. A rest lasts 2 to 8 minutes.
fn steps_taken(size: Size, edit rng: random.Rng) -> List<Size> {
  var steps = List<Size>(), step = 0, rest = 0
  for _ in 0..size {
    steps.push(step)
    if rest == 0 and rng.below(3_000) == 0 { rest = rng.between(120, 480) }
    if rest > 0 { rest -= 1 } else { step += 1 }
  }

  steps
}

fn path_of(route: Route, size: Size, edit rng: random.Rng) -> List<Point> {
  match route {
    :ramble => wander(size, 0.0, edit rng)
    :round_trip => circuit(size, edit rng)
    :out_and_back => {
      out = wander(size.ceil_div(2), 0.0, edit rng)
      List.filled_by(size, step => out[min(step, size - 1 - step)])
    }
    :switchbacks => switchbacks(size, edit rng)
    :laps => {
      lap = circuit(rng.between(400, 1_500), edit rng)
      List.filled_by(size, step => lap[step % lap.size])
    }
  }
}

// The heading drifts, and also turns by `turn` at each step.
fn wander(size: Size, turn: F64, edit rng: random.Rng) -> List<Point> {
  var path = List<Point>(), here = Point { x: 0.0, y: 0.0 }, heading = tau * rng.float()
  for _ in 0..size {
    path.push(here)
    heading += turn + 0.06 * rng.normal()
    here = step_from(here, heading)
  }

  path
}

// Wanders once around, and is bent so that it ends where it began.
fn circuit(size: Size, edit rng: random.Rng) -> List<Point> {
  path = wander(size + 1, tau / F64(size), edit rng)
  List.filled_by(size, step => {
    share = F64(step) / F64(size)
    Point { x: path[step].x - share * path[size].x, y: path[step].y - share * path[size].y }
  })
}

// Climbs a slope in legs of 40 to 120 steps, with a hairpin bend after each.
fn switchbacks(size: Size, edit rng: random.Rng) -> List<Point> {
  uphill = tau * rng.float()
  var path = List<Point>(), here = Point { x: 0.0, y: 0.0 }, side = 0.43 * pi, leg = 0
  for _ in 0..size {
    if leg == 0 { (side, leg) = (-side, rng.between(40, 120)) }
    leg -= 1
    path.push(here)
    here = step_from(here, uphill + side + 0.1 * rng.normal())
  }

  path
}

fn step_from(here: Point, heading: F64) -> Point {
  Point { x: here.x + stride * heading.cos(), y: here.y + stride * heading.sin() }
}
