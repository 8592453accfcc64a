// Finds the point of a stretch that's farthest from the segment between its ends, a row of points
// at a time.

part proofs/search

import ./geometry { Point, Segment }
import ./model
import ./rows { Row, higher, highest_in_every_lane, lanes }

// Returns the farthest point between `start` and `end`, or the earliest of several. Returns `start`
// if they're all within the tolerance, so that a caller can do without a branch.
pub simd fn split_point(trail: [Point], start: Size, end: Size, tolerance: F64) -> Int {
  require start < end < trail.size
  claim start <= result < end
  claim result == model.split_point(trail, start, end, tolerance)

  spec goal = Goal.of(trail, start, end, tolerance)
  segment = Segment.new(trail[start], trail[end])
  var candidates = Candidates.new(start, segment.score_at(tolerance))

  if end - start > lanes {
    // The last row is moved back to fit. Measuring a point twice does no harm.
    var row = start + 1
    while row + lanes < end {
      invariant start < row < end and candidates.is_on_course(goal, row)

      spec before = candidates
      candidates.measure_row(trail, row, segment)
      proof row_keeps_course(before, candidates, trail, start, end, tolerance, row, row)
      row += lanes
    }

    spec before = candidates
    candidates.measure_row(trail, end - lanes, segment)
    proof row_keeps_course(before, candidates, trail, start, end, tolerance, end - lanes, row)
    prove candidates.is_on_course(goal, end)
  } else if end - start > 1 {
    // The spare lanes measure the last point again, and lose the tie.
    spec before = candidates
    for lane in 0..lanes {
      invariant every done in 0..lane {
        candidates.was_offered(
          before,
          done,
          start + 1,
          model.score(trail, start, end, min(start + 1 + done, end - 1)),
        )
      }

      invariant every later in lane..lanes {
        candidates.rows[later] == before.rows[later]
          and identical(candidates.scores[later], before.scores[later])
      }

      candidates.offer(lane, start + 1, segment.score(trail[min(start + 1 + lane, end - 1)]))
    }

    prove candidates.is_on_course(goal, end)
  }

  prove candidates.is_on_course(goal, end)
  proof course_ends_at_goal(candidates, goal, end)
  candidates.farthest()
}

// Each lane's highest score so far, and the start of the row that had it.
pub type Candidates { scores: Row, rows: [Int; lanes] }
  claim every row in @rows { row <= 1 << 56 }

// Every lane begins with `start` as its candidate, which only a score over `limit` replaces.
pub inline fn Candidates.new(start: Size, limit: F64) -> Candidates {
  claim every lane in 0..lanes {
    result.index(lane) == start and identical(result.score(lane), limit)
  }

  var rows = [0; lanes]
  for lane in 0..lanes { rows[lane] = start - lane }
  Candidates { scores: [limit; lanes], rows }
}

pub inline fn Candidates.measure_row(edit self, trail: [Point], row: Size, segment: Segment) {
  require row + lanes <= trail.size
  claim every lane in 0..lanes {
    @was_offered(old self, lane, row, segment.score(trail[row + lane]))
  }

  for lane in 0..lanes { @offer(lane, row, segment.score(trail[row + lane])) }
}

// Only a higher score replaces a lane's candidate, so that a tie goes to the earlier row.
inline fn Candidates.offer(edit self, lane: Size, row: Size, score: F64) {
  @rows[lane] = if score > @scores[lane] { row } else { @rows[lane] }
  @scores[lane] = higher(score, @scores[lane])
}

// A later lane can hold an earlier point, so a tie between lanes is settled by index.
pub inline fn Candidates.farthest(self) -> Int {
  claim any lane in 0..lanes { result == @index(lane) }
  claim every lane in 0..lanes {
    if @leads(lane) { result == @index(lane) }
  }

  highest = highest_in_every_lane(@scores)
  var earliest = Int.max_value()
  for lane in 0..lanes {
    index = @rows[lane] + lane
    earliest = min(earliest, if @scores[lane] < highest[lane] { Int.max_value() } else { index })
  }

  earliest
}

// The point that a lane holds, and its score.
pub spec fn Candidates.index(self, lane: Int) -> Int {
  require 0 <= lane < lanes

  @rows[lane] + lane
}

pub spec fn Candidates.score(self, lane: Int) -> F64 {
  require 0 <= lane < lanes

  @scores[lane]
}

// Says whether every lane has a lower score than this one, or an equal score and no earlier point.
pub spec fn Candidates.leads(self, lane: Int) -> Bool {
  require 0 <= lane < lanes

  every other in 0..lanes {
    @score(other) < @score(lane)
      or (@score(other) == @score(lane) and @index(other) >= @index(lane))
  }
}

// Says whether the lane has the better of what it had `before` and this score from this row.
pub spec fn Candidates.was_offered(
  self,
  before: Candidates,
  lane: Int,
  row: Int,
  score: F64,
) -> Bool {
  require 0 <= lane < lanes

  if score > before.score(lane) {
    @index(lane) == row + lane and identical(@score(lane), score)
  } else {
    @index(lane) == before.index(lane) and identical(@score(lane), before.score(lane))
  }
}
