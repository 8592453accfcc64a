// Makes up trails that no one would walk, by joining runs that are full of ties, jumps and repeats.

import random
import trails { Point }

type Run = still | straight | zigzag | scatter | retrace | jump

// Returns a trail, and a tolerance that suits its scale.
pub fn made_up(size: Size, seed: Int) -> (List<Point>, F64) {
  var rng = random.new(seed), trail = List<Point>()

  // The largest unit comes near the limit on coordinates, and the smallest has a trail rescaled.
  unit = [1.0, 0.1, 1e-12, 300.1, 3e-40][rng.below(5)]
  origin = unit * [0.0, -40.0, 5e6, 1e9][rng.below(4)]
  var x = 0, y = 0
  while trail.size < size {
    run = Run.all[rng.below(Run.all.size)]
    (dx, dy) = (rng.between(-2, 2), rng.between(-2, 2))
    turn = trail.size
    for step in 0..rng.between(1, [4, 40, 400][rng.below(3)]) {
      match run {
        :still => {}
        :straight => (x, y) = (x + dx, y + dy)
        :zigzag => (x, y) = (x + dx, y + 3 - step % 2 * 6)
        :scatter => (x, y) = (x + rng.between(-2, 2), y + rng.between(-2, 2))
        :jump => if step == 0 { (x, y) = (x + 500 * dx, y + 500 * dy) }
        :retrace => if step < turn {
          trail.push(trail[turn - 1 - step])
          continue
        }
      }

      trail.push(Point { x: origin + unit * F64(x), y: origin + unit * F64(y) })
    }
  }

  trail.truncate(size)
  (trail, unit * [0.0, 0.5, 1.0, 3.0, 25.0][rng.below(5)])
}
