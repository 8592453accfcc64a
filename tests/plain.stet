// Douglas-Peucker as a textbook has it: recursive, and measuring one point at a time. The package
// has to keep exactly the points that this does, so it shares no code with the package.

import trails { Point }

pub fn kept_indices(trail: [Point], tolerance: F64) -> List<Size> {
  var kept = List<Size>()
  if trail.size > 0 { kept.push(0) }
  if trail.size > 1 { keep_after(trail, 0, trail.size - 1, tolerance, edit kept) }
  kept
}

// allow(may-not-terminate): Each call gets a shorter stretch, and only tests pass it a trail.
fn keep_after(trail: [Point], start: Size, end: Size, tolerance: F64, edit kept: List<Size>) {
  a = trail[start]
  b = trail[end]
  var farthest = start, best = 0.0
  for index in start + 1..end {
    score = weighted_square(trail[index], a, b)
    if score > best { (farthest, best) = (index, score) }
  }

  if best > tolerance * weight(a, b) * tolerance {
    keep_after(trail, start, farthest, tolerance, edit kept)
    keep_after(trail, farthest, end, tolerance, edit kept)
  } else {
    kept.push(end)
  }
}

// Returns the squared distance from p to the segment from a to b, times `weight(a, b)`.
fn weighted_square(p: Point, a: Point, b: Point) -> F64 {
  offset = minus(p, a)
  if a == b { return dot(offset, offset) }

  direction = minus(b, a)
  across = offset.x * direction.y - offset.y * direction.x
  along = dot(offset, direction)
  length_squared = dot(direction, direction)
  if along < 0.0 { return square(across) + square(along) }
  if along > length_squared { return square(across) + square(along - length_squared) }
  square(across)
}

fn weight(a: Point, b: Point) -> F64 {
  if a == b { 1.0 } else { dot(minus(b, a), minus(b, a)) }
}

fn minus(a: Point, b: Point) -> Point { Point { x: a.x - b.x, y: a.y - b.y } }
fn dot(a: Point, b: Point) -> F64 { a.x * b.x + a.y * b.y }
fn square(x: F64) -> F64 { x * x }
