// Douglas-Peucker as a textbook has it: recursive, and measuring one point at a time. The package
// has to keep exactly the points that this does, so it shares no code with the package.

import trails { Point }
import ./exact { Square }

pub fn kept_indices(trail: [Point], tolerance: F64) -> List<Size> {
  var kept = List<Size>()
  if trail.size > 0 { kept.push(0) }
  if trail.size > 1 { keep_after(trail, 0, trail.size - 1, tolerance, edit kept) }
  kept
}

// allow(may-not-terminate): Each call gets a shorter stretch, and only tests pass it a trail.
fn keep_after(trail: [Point], start: Size, end: Size, tolerance: F64, edit kept: List<Size>) {
  if split_point(trail, start, end, tolerance) is some(farthest) {
    keep_after(trail, start, farthest, tolerance, edit kept)
    keep_after(trail, farthest, end, tolerance, edit kept)
  } else {
    kept.push(end)
  }
}

// Adds the point halfway between each two neighbors that are too far apart, until none are.
pub fn halved(indices: [Size], step_limit: Int) -> List<Size> {
  var kept = copy indices, at = 1
  while at < kept.size {
    steps = kept[at] - kept[at - 1]
    if steps > max(step_limit, 1) { kept.insert(at, kept[at - 1] + steps / 2) } else { at += 1 }
  }

  kept
}

// Slims the trail, adds the halfway points, and then slims each stretch again.
pub fn limited_indices(trail: [Point], tolerance: F64, step_limit: Int) -> List<Size> {
  spaced = halved(kept_indices(trail, tolerance), step_limit)
  var kept = copy spaced.first_items(1)
  for at in 1..spaced.size {
    keep_after(trail, spaced[at - 1], spaced[at], tolerance, edit kept)
  }

  kept
}

// Returns the ends and the marks, in order and once each.
pub fn ends_and_marks(size: Size, marks: [Int]) -> List<Size> {
  indices: List<Size> = List.filled_by(size, index => index)
  indices.filter(index => index == 0 or index == size - 1 or marks.has(index))
}

// A dropped point, and the square of its distance from the segment that replaces it.
pub data Dropped { index: Size, square: Square }

// Returns the point that a fit takes next, or none if the tolerance is met. It compares stretches
// with no rounding, so off a grid of whole numbers, the package may settle a tie differently.
pub fn next_point(trail: [Point], kept: [Size], tolerance: F64) -> Dropped? {
  var next: Dropped? = none
  for at in 1..kept.size {
    index = split_point(trail, kept[at - 1], kept[at], tolerance) else continue
    square = Square.of(trail[index], trail[kept[at - 1]], trail[kept[at]])
    if next is some(other) and not square.is_over(other.square) { continue }
    next = Dropped { index, square }
  }

  next
}

// Takes points until the tolerance is met. If the budget is full first, this returns the trail on
// the way that had the narrowest gap, or the longest of several.
pub fn fitted_indices(trail: [Point], tolerance: F64, marks: [Int], budget: Int) -> List<Size> {
  var kept = ends_and_marks(trail.size, marks), way = List<(List<Size>, Square)>()
  for _ in kept.size..=budget {
    next = next_point(trail, kept, tolerance) else return kept
    way.push((kept, next.square))
    kept.push(next.index)
    kept.sort()
  }

  narrowest = way.last_where(((_, gap)) => way.all(((_, other)) => not gap.is_over(other)))
  (narrowest else panic("the budget has to hold the ends and marks")).0
}

// Returns the stretch's farthest point, if that's beyond the tolerance.
fn split_point(trail: [Point], start: Size, end: Size, tolerance: F64) -> Size? {
  a = trail[start]
  b = trail[end]
  var farthest = start, best = 0.0
  for index in start + 1..end {
    score = weighted_square(trail[index], a, b)
    if score > best { (farthest, best) = (index, score) }
  }

  if best > tolerance * weight(a, b) * tolerance { farthest } else { none }
}

// Returns the squared distance from p to the segment from a to b, times `weight(a, b)`.
fn weighted_square(p: Point, a: Point, b: Point) -> F64 {
  offset = minus(p, a)
  if a == b { return dot(offset, offset) }

  direction = minus(b, a)
  across = offset.x * direction.y - offset.y * direction.x
  along = dot(offset, direction)
  length_squared = dot(direction, direction)
  if along < 0.0 { return square(across) + square(along) }
  if along > length_squared { return square(across) + square(along - length_squared) }
  square(across)
}

fn weight(a: Point, b: Point) -> F64 {
  if a == b { 1.0 } else { dot(minus(b, a), minus(b, a)) }
}

fn minus(a: Point, b: Point) -> Point { Point { x: a.x - b.x, y: a.y - b.y } }
fn dot(a: Point, b: Point) -> F64 { a.x * b.x + a.y * b.y }
fn square(x: F64) -> F64 { x * x }
