// Why the two lanes of each stretch in a batch end up with the point that the model picks.

part of batch

spec data Batch { trail: List<Point>, starts: [Int; lanes], span: Int, tolerance: F64 }

// Says whether the lane has the better of what it had `before` and this score from this offset.
spec fn Candidates.was_offered(
  self,
  before: Candidates,
  lane: Int,
  offset: Int,
  score: F64,
) -> Bool {
  require 0 <= lane < lanes

  if score > before.scores[lane] {
    @offsets[lane] == offset and identical(@scores[lane], score)
  } else {
    @offsets[lane] == before.offsets[lane] and identical(@scores[lane], before.scores[lane])
  }
}

spec fn Batch.fits(self) -> Bool {
  @span > 0 and every start in @starts { 0 <= start and start + @span < @trail.size }
}

spec fn Batch.is_on_course(self, odd: Candidates, even: Candidates, stop: Int) -> Bool {
  opaque

  @fits() and every lane in 0..lanes { @lane_is_on_course(odd, even, lane, stop) }
}

// Says that neither of a stretch's candidates is better than the model's split, and that one of
// them is that split if its offset is before `stop`.
spec fn Batch.lane_is_on_course(
  self,
  odd: Candidates,
  even: Candidates,
  lane: Int,
  stop: Int,
) -> Bool {
  require 0 <= lane < lanes, @span > 0, 0 <= @starts[lane] < @trail.size - @span

  start = @starts[lane]
  split = model.split_point(@trail, start, start + @span, @tolerance)
  best = model.score_to_beat(@trail, start, start + @span, @tolerance, split)
  goal = split - start
  if goal == 0 {
    odd.offsets[lane] == 0
      and identical(odd.scores[lane], best)
      and even.offsets[lane] == 0
      and identical(even.scores[lane], best)
  } else if goal >= stop {
    odd.scores[lane] < best and even.scores[lane] < best
  } else {
    (odd.holds(lane, goal, best) and even.is_behind(lane, goal, best))
      or (even.holds(lane, goal, best) and odd.is_behind(lane, goal, best))
  }
}

spec fn Candidates.holds(self, lane: Int, offset: Int, score: F64) -> Bool {
  require 0 <= lane < lanes

  @offsets[lane] == offset and @scores[lane] == score
}

spec fn Candidates.is_behind(self, lane: Int, offset: Int, score: F64) -> Bool {
  require 0 <= lane < lanes

  @scores[lane] < score or (@scores[lane] == score and @offsets[lane] > offset)
}

// The next point of each stretch can be offered to either of its lanes.
proof fn offer_keeps_course(
  batch: Batch,
  before: Candidates,
  after: Candidates,
  other: Candidates,
  offset: Int,
) {
  require batch.is_on_course(before, other, offset), 0 < offset < batch.span
  require every lane in 0..lanes {
    start = batch.starts[lane]
    after.was_offered(
      before,
      lane,
      offset,
      model.score(batch.trail, start, start + batch.span, start + offset),
    )
  }

  claim batch.is_on_course(after, other, offset + 1), batch.is_on_course(other, after, offset + 1)
}
