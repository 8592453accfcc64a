// Searches several stretches of the same span at once. Each gets a lane in each of two rows, so two
// of its points are measured at a time, and the two lanes' candidates are compared at the end.

import ./geometry { Point, Segment }
import ./rows { Row, higher, lanes }

// Returns how far each stretch's farthest point is from its start, or 0 if all its points are
// within the tolerance. The coordinates have to be ordinary, as scale.stet defines it.
pub inline fn split_offsets(
  trail: [Point],
  starts: [Int; lanes],
  span: Int,
  tolerance: F64,
) -> [Int; lanes] {
  first = points_at(trail, starts, 0)
  last = points_at(trail, starts, span)
  var limits = [0.0; lanes]
  for lane in 0..lanes {
    limits[lane] = segment_in(lane, first, last).score_at(tolerance)
  }

  // If the span is even, its end is measured too. That scores exactly 0, so it never wins.
  var scores = [limits; 2], offsets = [[0; lanes]; 2]
  for offset in 1..span by 2 {
    pair = pairs_at(trail, starts, offset)
    for row in 0..2 {
      for lane in 0..lanes {
        score = segment_in(lane, first, last).score(pair[row].point(lane))
        offsets[row][lane] = if score > scores[row][lane] {
          offset + row
        } else {
          offsets[row][lane]
        }

        scores[row][lane] = higher(score, scores[row][lane])
      }
    }
  }

  var farthest = [0; lanes]
  for lane in 0..lanes {
    (odd, even) = (offsets[0][lane], offsets[1][lane])
    winner = if scores[0][lane] > scores[1][lane] { odd } else { even }
    farthest[lane] = if scores[0][lane] == scores[1][lane] { min(odd, even) } else { winner }
  }

  farthest
}

// A point of each stretch.
type Points { x: Row, y: Row }

inline fn Points.point(self, lane: Size) -> Point { Point { x: @x[lane], y: @y[lane] } }

inline fn segment_in(lane: Size, first: Points, last: Points) -> Segment {
  Segment.new(first.point(lane), last.point(lane))
}

inline fn points_at(trail: [Point], starts: [Int; lanes], offset: Int) -> Points {
  var x = [0.0; lanes], y = [0.0; lanes]
  for lane in 0..lanes {
    point = trail[starts[lane] + offset]
    (x[lane], y[lane]) = (point.x, point.y)
  }

  Points { x, y }
}

// Returns `points_at` for `offset` and for the offset after it. Loading each pair as it lies in
// memory, and then transposing, takes fewer instructions than two calls of that would.
inline fn pairs_at(trail: [Point], starts: [Int; lanes], offset: Int) -> [Points; 2] {
  var loaded = [[0.0; lanes]; 4], turned = [[0.0; lanes]; 4]
  for row in 0..4 {
    for lane in 0..lanes {
      point = trail[starts[lane / 4 * 4 + row] + offset + lane / 2 % 2]
      loaded[row][lane] = if lane % 2 == 0 { point.x } else { point.y }
    }
  }

  for row in 0..4 {
    for lane in 0..lanes { turned[row][lane] = loaded[lane % 4][lane / 4 * 4 + row] }
  }

  [Points { x: turned[0], y: turned[1] }, Points { x: turned[2], y: turned[3] }]
}
