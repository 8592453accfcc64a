// What an outline knows about its trail.

part of outline

// A point of the trail, which is taken to stand still at its finish.
spec fn point_at(trail: [Point], index: Int) -> Point {
  require trail.size > 0, index >= 0

  trail[min(index, trail.size - 1)]
}

pub spec fn Outline.describes(self, trail: [Point]) -> Bool {
  trail.size > 0
    and @groups.size == (trail.size + block - 2) / block / lanes + 1
    and every number in 0..@groups.size { @groups[number].describes(trail, number) }
}

// Says that this group has the knots of the trail's group `number`, whose points are finite.
spec fn Group.describes(self, trail: [Point], number: Int) -> Bool {
  opaque

  trail.size > 0
    and number >= 0
    and (every lane in 0..lanes {
      identical(@knot(lane), point_at(trail, number * group + lane * block))
    })
    and every index in 0..group { point_at(trail, number * group + index).is_finite() }
}

spec fn Group.knot(self, lane: Int) -> Point {
  require 0 <= lane < lanes

  Point { x: @xs[lane], y: @ys[lane] }
}

proof fn window_describes(knots: Group, window: [Point], trail: [Point], number: Int) {
  require trail.size > 0, number >= 0, window.size == group + 1, knots.describes(window, 0)
  require every index in 0..window.size {
    identical(window[index], point_at(trail, number * group + index))
  }

  claim knots.describes(trail, number)
}

// What `squared_strays` works out for the point that's `step` steps into a block.
spec fn squared_stray(points: [Point], knot: Int, step: Int) -> F64 {
  require 0 <= knot < points.size - block, 0 <= step < block

  square_at(points, knot, step % 4 * 2, step / 4)
    + square_at(points, knot, step % 4 * 2 + 1, step / 4)
}

spec fn square_at(points: [Point], knot: Int, lane: Int, row: Int) -> F64 {
  require 0 <= knot < points.size - block, 0 <= lane < lanes, 0 <= row < 4

  stray =
    coordinate(points[knot + row * 4 + lane / 2], lane) - steady_coordinate(points, knot, lane, row)
  stray * stray
}

spec fn steady_coordinate(points: [Point], knot: Int, lane: Int, row: Int) -> F64 {
  require 0 <= knot < points.size - block, 0 <= lane < lanes, row >= 0

  from = coordinate(points[knot], lane)
  chord = coordinate(points[knot + block], lane) - from
  if row == 0 { return from + chord * (F64(lane / 2) / F64(block)) }
  steady_coordinate(points, knot, lane, row - 1) + chord * (4.0 / F64(block))
}

// Says that no search would skip a block that has a point beyond the tolerance, if that point's
// score is at least the target's.
pub spec fn Outline.is_sound(self, trail: [Point], tolerance: F64) -> Bool {
  opaque

  @describes(trail) and every end in 0..trail.size {
    every start in 0..end {
      every index in start + 1..end {
        every score: F64 {
          if model.limit(trail, start, end, tolerance)
              <= score
              <= model.score(trail, start, end, index) {
            @keeps_in_reach(trail, start, end, index, score)
          }
        }
      }
    }
  }
}

// Says whether a search whose target has this score would measure the block with point `index`.
spec fn Outline.keeps_in_reach(
  self,
  trail: [Point],
  start: Int,
  end: Int,
  index: Int,
  score: F64,
) -> Bool {
  require 0 <= start < index < end < trail.size, index < @groups.size * group

  segment = Segment.new(trail[start], trail[end])
  number = index / block
  from_score = segment.score(point_at(trail, number * block))
  to_score = segment.score(point_at(trail, number * block + block))
  Target.new(segment, score).may_be_reached(slack_at(@groups, number), from_score, to_score)
}

spec fn knot_at(groups: [Group], number: Int) -> Point {
  require 0 <= number < groups.size * lanes

  groups[number / lanes].knot(number % lanes)
}

spec fn slack_at(groups: [Group], number: Int) -> F64 {
  require 0 <= number < groups.size * lanes

  groups[number / lanes].slacks[number % lanes]
}

spec fn Target.is_hopeful(self, groups: [Group], scores: [F64], number: Int) -> Bool {
  require 0 <= number < groups.size * lanes < scores.size

  @may_be_reached(slack_at(groups, number), scores[number], scores[number + 1])
}

// Says that the score is `limit`, or a higher one of a knot between `first` and `last`.
spec fn is_limit_or_inner(
  score: F64,
  groups: [Group],
  segment: Segment,
  first: Int,
  last: Int,
  limit: F64,
) -> Bool {
  identical(score, limit)
    or (score > limit and any knot in 0..groups.size * lanes {
      first < knot < last and identical(score, segment.score(knot_at(groups, knot)))
    })
}

proof fn bits_are_added(word: u64, bits: u8, shift: Int) {
  require 0 <= shift <= 56
  claim every bit in 0..64 {
    has_bit(word | (u64(bits) << shift), bit) == (has_bit(word, bit) or has_bit(bits, bit - shift))
  }
}

proof fn knot_is_on_trail(outline: Outline, trail: [Point], number: Int) {
  require outline.describes(trail), 0 <= number < outline.groups.size * lanes
  claim identical(knot_at(outline.groups, number), point_at(trail, number * block))

  prove outline.groups[number / lanes].describes(trail, number / lanes)
}

// The target comes from a knot of the stretch, which can't be farther than the point to find.
proof fn winner_is_hopeful(
  outline: Outline,
  trail: [Point],
  start: Int,
  end: Int,
  tolerance: F64,
  groups: [Group],
  scores: [F64],
  highest: F64,
) {
  spec segment = Segment.new(trail[start], trail[end])
  spec origin = start / group * group
  spec first = (start - origin) / block
  spec last = (end - origin + block - 1) / block
  spec split = model.split_point(trail, start, end, tolerance)

  require 0 <= start < end < trail.size,
    outline.describes(trail),
    outline.is_sound(trail, tolerance)
  require identical(groups, outline.groups[start / group..][..last / lanes + 1])
  require scores.size > groups.size * lanes
  require every knot in 0..groups.size * lanes {
    identical(scores[knot], segment.score(knot_at(groups, knot)))
  }

  require is_limit_or_inner(highest, groups, segment, first, last, segment.score_at(tolerance))

  claim split == start
    or Target.new(segment, highest).is_hopeful(groups, scores, (split - origin) / block)

  if split == start { return }
  prove every knot in 0..groups.size * lanes {
    identical(knot_at(groups, knot), point_at(trail, origin + knot * block))
  } by {
    knot_is_on_trail(outline, trail, origin / block + knot)
  }

  prove model.limit(trail, start, end, tolerance)
    <= highest
    <= model.score(trail, start, end, split)
  prove outline.keeps_in_reach(trail, start, end, split, highest)
  winner = (split - origin) / block
  prove identical(slack_at(groups, winner), slack_at(outline.groups, split / block))
  prove identical(scores[winner], segment.score(point_at(trail, split / block * block)))
  prove identical(scores[winner + 1], segment.score(point_at(trail, split / block * block + block)))
}

// The job of slimming the trail with the help of this outline.
pub spec fn Outline.job(self, trail: [Point], tolerance: F64) -> Job {
  Job { trail, tolerance, is_exact: @is_sound(trail, tolerance) }
}
