// Why the lanes of a search end up with the point that the model picks.

part of search

// What a search has to find: the model's split, and its score. If the stretch isn't split, those
// are the stretch's start and the tolerance's score.
pub spec data Goal { start: Int, split: Int, score: F64 }

pub spec fn Goal.of(trail: [Point], start: Int, end: Int, tolerance: F64) -> Goal {
  require 0 <= start < end < trail.size

  split = model.split_point(trail, start, end, tolerance)
  Goal { start, split, score: model.score_to_beat(trail, start, end, tolerance, split) }
}

// Says that no lane has anything better than the goal, and that some lane has the goal if it's
// before `stop`.
pub spec fn Candidates.is_on_course(self, goal: Goal, stop: Int) -> Bool {
  if goal.split == goal.start {
    every lane in 0..lanes {
      @index(lane) == goal.start and identical(@score(lane), goal.score)
    }
  } else {
    (every lane in 0..lanes {
      @score(lane) < goal.score
        or (@score(lane) == goal.score and @index(lane) >= goal.split and goal.split < stop)
    })
      and (goal.split >= stop
        or any lane in 0..lanes { @index(lane) == goal.split and @score(lane) == goal.score })
  }
}

// Measuring a row keeps a search on course, so long as the row doesn't jump over the goal.
pub proof fn row_keeps_course(
  before: Candidates,
  after: Candidates,
  trail: [Point],
  start: Int,
  end: Int,
  tolerance: F64,
  row: Int,
  stop: Int,
) {
  spec goal = Goal.of(trail, start, end, tolerance)

  require 0 <= start < row and row + lanes <= end < trail.size
  require before.is_on_course(goal, stop), not (stop <= goal.split < row)
  require every lane in 0..lanes {
    after.was_offered(before, lane, row, model.score(trail, start, end, row + lane))
  }

  claim after.is_on_course(goal, max(stop, row + lanes))

  if stop <= goal.split < row + lanes and goal.split > start {
    lane = goal.split - row
    prove after.index(lane) == goal.split and after.score(lane) == goal.score
  }
}

pub proof fn course_ends_at_goal(candidates: Candidates, goal: Goal, stop: Int) {
  require candidates.is_on_course(goal, stop), goal.split < stop
  claim candidates.farthest() == goal.split
}

pub spec fn Candidates.lie_in(self, start: Int, end: Int) -> Bool {
  every lane in 0..lanes { start <= @index(lane) < end }
}
