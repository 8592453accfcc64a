// Makes up walks, in meters, with coordinates as large as a real map grid's.

import math { tau }
import random
import trails { Point }

// A `grid` walk takes whole steps along streets, so it's full of ties and repeated points.
pub type Kind = ramble | round_trip | out_and_back | grid

pub fn made_up(kind: Kind, size: Size, seed: Int) -> List<Point> {
  var rng = random.new(seed)
  match kind {
    :ramble => ramble(size, edit rng)
    :round_trip => closed(ramble(size, edit rng))
    :out_and_back => {
      out = ramble(size.ceil_div(2), edit rng)
      List.filled_by(size, index => out[min(index, size - 1 - index)])
    }
    :grid => grid(size, edit rng)
  }
}

// A step each second on a drifting heading, as a slightly noisy receiver records it.
fn ramble(size: Size, edit rng: random.Rng) -> List<Point> {
  var walk = List<Point>(), x = 500_000.0, y = 5_200_000.0, heading = tau * rng.float()
  for _ in 0..size {
    heading += 0.1 * rng.normal()
    x += 1.4 * heading.cos()
    y += 1.4 * heading.sin()
    walk.push(Point { x: x + 0.5 * rng.normal(), y: y + 0.5 * rng.normal() })
  }

  walk
}

// Bends a walk so that it ends exactly where it began.
fn closed(walk: [Point]) -> List<Point> {
  [first, .., last] = walk else return copy walk
  List.filled_by(walk.size, index => {
    if index == walk.size - 1 { return first }
    share = F64(index) / F64(walk.size - 1)
    point = walk[index]
    Point { x: point.x - share * (last.x - first.x), y: point.y - share * (last.y - first.y) }
  })
}

fn grid(size: Size, edit rng: random.Rng) -> List<Point> {
  var walk = List<Point>(), x = 500_000, y = 5_200_000
  for _ in 0..size {
    x += rng.between(-1, 1)
    y += rng.between(-1, 1)
    walk.push(Point { x: F64(x), y: F64(y) })
  }

  walk
}
