// What an outline knows about its trail.

part of outline

// A point of the trail, which is taken to stand still at its finish.
spec fn point_at(trail: [Point], index: Int) -> Point {
  require trail.size > 0, index >= 0

  trail[min(index, trail.size - 1)]
}

pub spec fn Outline.describes(self, trail: [Point]) -> Bool {
  trail.size > 0
    and @groups.size == (trail.size + block - 2) / block / lanes + 1
    and every number in 0..@groups.size { @groups[number].describes(trail, number) }
}

// Says that this group has the knots of the trail's group `number`, whose points are finite.
spec fn Group.describes(self, trail: [Point], number: Int) -> Bool {
  opaque

  trail.size > 0
    and number >= 0
    and (every lane in 0..lanes {
      identical(@knot(lane), point_at(trail, number * group + lane * block))
    })
    and every index in 0..group { point_at(trail, number * group + index).is_finite() }
}

spec fn Group.knot(self, lane: Int) -> Point {
  require 0 <= lane < lanes

  Point { x: @xs[lane], y: @ys[lane] }
}

proof fn window_describes(knots: Group, window: [Point], trail: [Point], number: Int) {
  require trail.size > 0, number >= 0, window.size == group + 1, knots.describes(window, 0)
  require every index in 0..window.size {
    identical(window[index], point_at(trail, number * group + index))
  }

  claim knots.describes(trail, number)
}

// What `squared_strays` works out for the point that's `step` steps into a block.
spec fn squared_stray(points: [Point], knot: Int, step: Int) -> F64 {
  require 0 <= knot < points.size - block, 0 <= step < block

  square_at(points, knot, step % 4 * 2, step / 4)
    + square_at(points, knot, step % 4 * 2 + 1, step / 4)
}

spec fn square_at(points: [Point], knot: Int, lane: Int, row: Int) -> F64 {
  require 0 <= knot < points.size - block, 0 <= lane < lanes, 0 <= row < 4

  stray =
    coordinate(points[knot + row * 4 + lane / 2], lane) - steady_coordinate(points, knot, lane, row)
  stray * stray
}

spec fn steady_coordinate(points: [Point], knot: Int, lane: Int, row: Int) -> F64 {
  require 0 <= knot < points.size - block, 0 <= lane < lanes, row >= 0

  from = coordinate(points[knot], lane)
  chord = coordinate(points[knot + block], lane) - from
  if row == 0 { return from + chord * (F64(lane / 2) / F64(block)) }
  steady_coordinate(points, knot, lane, row - 1) + chord * (4.0 / F64(block))
}
