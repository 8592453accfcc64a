// Finds the point of a stretch that's farthest from the segment between its ends.

import ./segment { Segment }

// Returns the farthest point between `start` and `end`, or the earliest of several. Returns none if
// they're all within the tolerance.
pub fn split_point(xs: [F64], ys: [F64], start: Size, end: Size, tolerance: F64) -> Size? {
  require start < end < xs.size, ys.size == xs.size

  segment = Segment.new(xs[start], ys[start], xs[end], ys[end])
  var best = segment.score_at(tolerance), farthest: Size? = none
  for index in start + 1..end {
    score = segment.score(xs[index], ys[index])
    if score > best { (best, farthest) = (score, index) }
  }

  farthest
}
