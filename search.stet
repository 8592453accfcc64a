// Finds the point of a stretch that's farthest from the segment between its ends, a row of points
// at a time.

import ./geometry { Point, Segment }
import ./rows { Row, higher, highest_in_every_lane, lanes }

// Returns the farthest point between `start` and `end`, or the earliest of several. Returns `start`
// if they're all within the tolerance, so that a caller can do without a branch.
pub simd fn split_point(trail: [Point], start: Size, end: Size, tolerance: F64) -> Int {
  require start < end < trail.size
  tested claim start <= result < end

  segment = Segment.new(trail[start], trail[end])
  var candidates = Candidates.new(start, segment.score_at(tolerance))

  if end - start > lanes {
    // The last row is moved back to fit. Measuring a point twice does no harm.
    var row = start + 1
    while row + lanes < end {
      candidates.measure_row(trail, row, segment)
      row += lanes
    }

    candidates.measure_row(trail, end - lanes, segment)
  } else if end - start > 1 {
    // The spare lanes measure the last point again, and lose the tie.
    for lane in 0..lanes {
      candidates.offer(lane, start + 1, segment.score(trail[min(start + 1 + lane, end - 1)]))
    }
  }

  candidates.farthest()
}

// Each lane's highest score so far, and the start of the row that had it.
pub type Candidates { scores: Row, rows: [Int; lanes] }

// Every lane begins with `start` as its candidate, which only a score over `limit` replaces.
pub inline fn Candidates.new(start: Size, limit: F64) -> Candidates {
  var rows = [0; lanes]
  for lane in 0..lanes { rows[lane] = start - lane }
  Candidates { scores: [limit; lanes], rows }
}

pub inline fn Candidates.measure_row(edit self, trail: [Point], row: Size, segment: Segment) {
  require row + lanes <= trail.size

  for lane in 0..lanes { @offer(lane, row, segment.score(trail[row + lane])) }
}

// Only a higher score replaces a lane's candidate, so that a tie goes to the earlier row.
inline fn Candidates.offer(edit self, lane: Size, row: Size, score: F64) {
  @rows[lane] = if score > @scores[lane] { row } else { @rows[lane] }
  @scores[lane] = higher(score, @scores[lane])
}

// A later lane can hold an earlier point, so a tie between lanes is settled by index.
pub inline fn Candidates.farthest(self) -> Int {
  highest = highest_in_every_lane(@scores)
  var earliest = Int.max_value()
  for lane in 0..lanes {
    index = @rows[lane] + lane
    earliest = min(earliest, if @scores[lane] < highest[lane] { Int.max_value() } else { index })
  }

  earliest
}
