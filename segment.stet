// Measures how far points are from a segment.
//
// A point's *score* is its squared distance times a weight that's the same for the whole segment.
// Scores sort as distances do, and need no division or square root, so they're quick to work out,
// and exact on a grid of modest whole numbers.

// The segment starts at (x, y) and runs along (dx, dy). The weight is that direction's squared
// length, and `reach` is the dot product with it at which the segment ends.
pub type Segment { x: F64, y: F64, dx: F64, dy: F64, reach: F64, weight: F64 }

pub inline fn Segment.new(x: F64, y: F64, end_x: F64, end_y: F64) -> Segment {
  dx = end_x - x
  dy = end_y - y
  length_squared = dx * dx + dy * dy

  // A loop's segment is a single point. With no reach, any direction gives the distance from it.
  if length_squared == 0.0 {
    return Segment { x, y, dx: 1.0, dy: 0.0, reach: 0.0, weight: 1.0 }
  }

  Segment { x, y, dx, dy, reach: length_squared, weight: length_squared }
}

pub inline fn Segment.score(self, x: F64, y: F64) -> F64 {
  across = (x - @x) * @dy - (y - @y) * @dx
  along = (x - @x) * @dx + (y - @y) * @dy
  past_start = if along > 0.0 { along } else { 0.0 }
  nearest = if past_start < @reach { past_start } else { @reach }
  beyond = along - nearest
  across * across + beyond * beyond
}

// Returns the score of a point at this distance.
pub inline fn Segment.score_at(self, distance: F64) -> F64 { distance * @weight * distance }
