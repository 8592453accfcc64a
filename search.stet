// Finds the point of a stretch that's farthest from the segment between its ends, a row of points
// at a time.

import ./geometry { Point, Segment }
import ./rows { Row, higher, highest_in_every_lane, lanes }

// Returns the farthest point between `start` and `end`, or the earliest of several. Returns none if
// they're all within the tolerance.
pub simd fn split_point(trail: [Point], start: Size, end: Size, tolerance: F64) -> Size? {
  require start < end < trail.size
  tested claim if result is some(split) { start < split < end }

  segment = Segment.new(trail[start], trail[end])
  limit = segment.score_at(tolerance)
  var candidates = Candidates.new(limit)

  if end - start > lanes {
    // The last row is moved back to fit. Measuring a point twice does no harm.
    var row = start + 1
    while row + lanes < end {
      candidates.measure_row(trail, row, segment)
      row += lanes
    }

    candidates.measure_row(trail, end - lanes, segment)
  } else if end - start > 1 {
    // The spare lanes measure the last point again, and lose the tie.
    for lane in 0..lanes {
      candidates.offer(lane, start + 1, segment.score(trail[min(start + 1 + lane, end - 1)]))
    }
  }

  candidates.farthest_beyond(limit)
}

// Each lane's highest score so far, and the start of the row that had it.
pub type Candidates { scores: Row, rows: [Int; lanes] }

pub inline fn Candidates.new(limit: F64) -> Candidates {
  Candidates { scores: [limit; lanes], rows: [0; lanes] }
}

pub inline fn Candidates.measure_row(edit self, trail: [Point], row: Size, segment: Segment) {
  require row + lanes <= trail.size

  for lane in 0..lanes { @offer(lane, row, segment.score(trail[row + lane])) }
}

// Only a higher score replaces a lane's candidate, so that a tie goes to the earlier row.
inline fn Candidates.offer(edit self, lane: Size, row: Size, score: F64) {
  @rows[lane] = if score > @scores[lane] { row } else { @rows[lane] }
  @scores[lane] = higher(score, @scores[lane])
}

// A later lane can hold an earlier point, so a tie between lanes is settled by index.
pub inline fn Candidates.farthest_beyond(self, limit: F64) -> Size? {
  highest = highest_in_every_lane(@scores)
  var earliest = Int.max_value()
  for lane in 0..lanes {
    index = @rows[lane] + lane
    earliest = min(earliest, if @scores[lane] == highest[lane] { index } else { Int.max_value() })
  }

  if highest[0] > limit { earliest } else { none }
}
