// Finds the point of a stretch that's farthest from the segment between its ends, a row of points
// at a time.

import ./geometry { Point, Segment }

// How many points are measured together: one AVX-512 vector, or two of AVX2's.
const lanes = 8

// A trail's coordinates, with each axis in a list of its own so that a row loads as a vector. Each
// list ends in `lanes` unused items, so that a row can start at any point.
pub type Columns { xs: List<F64>, ys: List<F64>, pub readonly size: Size }
  where xs.size == size + lanes and ys.size == size + lanes

pub simd fn Columns.new(trail: [Point]) -> Columns {
  var xs = List.filled(trail.size + lanes, 0.0), ys = List.filled(trail.size + lanes, 0.0)
  for index, point in trail { (xs[index], ys[index]) = (point.x, point.y) }
  Columns { xs, ys, size: trail.size }
}

// Returns the farthest point between `start` and `end`, or the earliest of several. Returns none if
// they're all within the tolerance.
pub simd fn Columns.split_point(self, start: Size, end: Size, tolerance: F64) -> Size? {
  require start < end < @size
  claim if result is some(split) { start < split < end }

  segment = Segment.new(@point(start), @point(end))
  limit = segment.score_at(tolerance)

  var candidates = Candidates { scores: [limit; lanes], rows: [0; lanes] }, row = start + 1
  while row + lanes <= end {
    invariant start < row <= end
    invariant every lane in 0..lanes {
      if candidates.scores[lane] > limit { start < candidates.rows[lane] + lane < end }
    }

    for lane in 0..lanes {
      candidates.offer(lane, row, segment.score(@point(row + lane)))
    }

    row += lanes
  }

  // The last row runs past the stretch, and the lanes that do so mustn't win.
  for lane in 0..lanes {
    score = segment.score(@point(row + lane))
    candidates.offer(lane, row, if lane < end - row { score } else { limit })
  }

  highest = candidates.highest_score()
  if highest > limit { candidates.earliest_with(highest) } else { none }
}

inline fn Columns.point(self, index: Size) -> Point { Point { x: @xs[index], y: @ys[index] } }

// Each lane's highest score so far, and the start of the row that had it.
type Candidates { scores: [F64; lanes], rows: [Int; lanes] }

// Only a higher score replaces a lane's candidate, so that a tie goes to the earlier row.
inline fn Candidates.offer(edit self, lane: Size, row: Size, score: F64) {
  @rows[lane] = if score > @scores[lane] { row } else { @rows[lane] }
  @scores[lane] = if score > @scores[lane] { score } else { @scores[lane] }
}

inline fn Candidates.highest_score(self) -> F64 {
  var highest = @scores[0]
  for lane in 1..lanes {
    highest = if @scores[lane] > highest { @scores[lane] } else { highest }
  }

  highest
}

// A later lane can hold an earlier point, so a tie between lanes is settled by index.
inline fn Candidates.earliest_with(self, score: F64) -> Size {
  var earliest = Int.max_value()
  for lane in 0..lanes {
    index = @rows[lane] + lane
    earliest = min(earliest, if @scores[lane] == score { index } else { Int.max_value() })
  }

  earliest
}
