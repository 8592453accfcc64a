// Searches several stretches of the same span at once. Each gets a lane in each of two rows, so two
// of its points are measured at a time, and the two lanes' candidates are compared at the end.

part proofs/batch

import ./geometry { Point, Segment }
import ./model
import ./rows { Row, higher, lanes }

// Returns how far each stretch's farthest point is from its start, or 0 if all its points are
// within the tolerance.
pub inline fn split_offsets(
  trail: [Point],
  starts: [Int; lanes],
  span: Int,
  tolerance: F64,
) -> [Int; lanes] {
  proved require span >= 2, every start in starts { 0 <= start and start + span < trail.size }
  claim every lane in 0..lanes {
    starts[lane] + result[lane]
      == model.split_point(trail, starts[lane], starts[lane] + span, tolerance)
  }

  spec batch = Batch { trail, starts, span, tolerance }
  [first, second] = pairs_at(trail, starts, 0)
  [next_to_last, last] = pairs_at(trail, starts, span - 1)
  segments = Segments { first, last }

  var odd = Candidates.new(segments, tolerance), even = Candidates.new(segments, tolerance)
  spec var measured = 2
  spec unmeasured = odd
  odd.measure(segments, second, 1)
  proof offer_keeps_course(batch, unmeasured, odd, even, 1)
  for offset in 2..span - 1 by 2 {
    invariant measured == offset and measured % 2 == 0 and batch.is_on_course(odd, even, measured)

    [points, next] = pairs_at(trail, starts, offset)
    spec (old_odd, old_even) = (odd, even)
    even.measure(segments, points, offset)
    proof offer_keeps_course(batch, old_even, even, odd, offset)
    odd.measure(segments, next, offset + 1)
    proof offer_keeps_course(batch, old_odd, odd, even, offset + 1)
    spec measured += 2
  }

  // The loop has measured every point but the last of an odd span.
  prove measured == span - span % 2
  prove batch.is_on_course(odd, even, measured)
  if span % 2 == 1 {
    spec old_even = even
    even.measure(segments, next_to_last, span - 1)
    proof offer_keeps_course(batch, old_even, even, odd, span - 1)
  }

  // One of each stretch's two lanes now has its farthest point.
  prove batch.is_on_course(odd, even, span)
  var offsets = [0; lanes]
  for lane in 0..lanes {
    (a, b) = (odd.offsets[lane], even.offsets[lane])
    farther = if odd.scores[lane] > even.scores[lane] { a } else { b }
    offsets[lane] = if odd.scores[lane] == even.scores[lane] { min(a, b) } else { farther }
  }

  offsets
}

// A point of each stretch.
type Points { x: Row, y: Row }

inline fn Points.in_lane(self, lane: Size) -> Point { Point { x: @x[lane], y: @y[lane] } }

// The compiler works out each segment's direction once, outside the loop that measures from it.
type Segments { first: Points, last: Points }

inline fn Segments.in_lane(self, lane: Size) -> Segment {
  Segment.new(@first.in_lane(lane), @last.in_lane(lane))
}

// Each lane's highest score so far, and the offset of the point that had it.
type Candidates { scores: Row, offsets: [Int; lanes] }

inline fn Candidates.new(segments: Segments, tolerance: F64) -> Candidates {
  claim every lane in 0..lanes {
    result.offsets[lane] == 0
      and identical(result.scores[lane], segments.in_lane(lane).score_at(tolerance))
  }

  var scores = [0.0; lanes]
  for lane in 0..lanes { scores[lane] = segments.in_lane(lane).score_at(tolerance) }
  Candidates { scores, offsets: [0; lanes] }
}

// Only a higher score replaces a lane's candidate, so that a tie goes to the earlier point.
inline fn Candidates.measure(edit self, segments: Segments, points: Points, offset: Int) {
  claim every lane in 0..lanes {
    @was_offered(old self, lane, offset, segments.in_lane(lane).score(points.in_lane(lane)))
  }

  for lane in 0..lanes {
    score = segments.in_lane(lane).score(points.in_lane(lane))
    @offsets[lane] = if score > @scores[lane] { offset } else { @offsets[lane] }
    @scores[lane] = higher(score, @scores[lane])
  }
}

// Returns each stretch's point at `offset`, and its point after that. Each pair is loaded as it
// lies in memory and then transposed, which takes the fewest instructions.
inline fn pairs_at(trail: [Point], starts: [Int; lanes], offset: Int) -> [Points; 2] {
  proved require every start in starts { 0 <= start + offset and start + offset + 1 < trail.size }
  claim every lane in 0..lanes {
    identical(result[0].in_lane(lane), trail[starts[lane] + offset])
      and identical(result[1].in_lane(lane), trail[starts[lane] + offset + 1])
  }

  var loaded = [[0.0; lanes]; 4], turned = [[0.0; lanes]; 4]
  for row in 0..4 {
    for lane in 0..lanes {
      point = trail[starts[lane / 4 * 4 + row] + offset + lane / 2 % 2]
      loaded[row][lane] = if lane % 2 == 0 { point.x } else { point.y }
    }
  }

  for row in 0..4 {
    for lane in 0..lanes { turned[row][lane] = loaded[lane % 4][lane / 4 * 4 + row] }
  }

  [Points { x: turned[0], y: turned[1] }, Points { x: turned[2], y: turned[3] }]
}
