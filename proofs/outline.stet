// What an outline knows about its trail.

part of outline

// A point of the trail, which is taken to stand still at its finish.
spec fn point_at(trail: [Point], index: Int) -> Point {
  require trail.size > 0, index >= 0

  trail[min(index, trail.size - 1)]
}

pub spec fn Outline.describes(self, trail: [Point]) -> Bool {
  trail.size > 0
    and @groups.size == (trail.size + block - 2) / block / lanes + 1
    and every number in 0..@groups.size { @groups[number].describes(trail, number) }
}

// Says that this group has the knots of the trail's group `number`. On a map, its slacks
// cover that group's points too.
spec fn Group.describes(self, trail: [Point], number: Int) -> Bool {
  opaque

  trail.size > 0
    and number >= 0
    and (every lane in 0..lanes {
      identical(@knot(lane), point_at(trail, number * group + lane * block))
    })
    and (not is_on_map(trail) or every index in 0..group {
      place_of(trail, number * group + index).is_covered_by(@slacks[index / block])
    })
}

// This is kept out of `describes`, since a `proved require` mustn't lead to ordinary code such as
// `is_in_range`, or an app couldn't prove that it never panics.
spec fn is_group_in_range(trail: [Point], number: Int) -> Bool {
  opaque

  trail.size > 0
    and number >= 0
    and every index in 0..group { point_at(trail, number * group + index).is_in_range() }
}

spec fn Group.is_made_from(self, trail: [Point], number: Int) -> Bool {
  @describes(trail, number) and is_group_in_range(trail, number)
}

spec fn is_on_map(points: [Point]) -> Bool {
  every point in points { point.is_on_map() }
}

spec fn Group.knot(self, lane: Int) -> Point {
  require 0 <= lane < lanes

  Point { x: @xs[lane], y: @ys[lane] }
}

proof fn window_describes(knots: Group, window: [Point], trail: [Point], number: Int) {
  require trail.size > 0, number >= 0, window.size == group + 1, knots.is_made_from(window, 0)
  require every index in 0..window.size {
    identical(window[index], point_at(trail, number * group + index))
  }

  claim knots.is_made_from(trail, number)
}

// What `squared_sways` works out for the point that's `step` steps into the block at `knot`.
spec fn squared_sway(points: [Point], knot: Int, step: Int) -> F64 {
  require 0 <= knot < points.size - block, 0 <= step < block

  Place {
    from: points[knot],
    to: points[knot + block],
    point: points[knot + step],
    step,
  }.squared_sway()
}

// The lane in which `squared_sways` leaves a step. Its rows interleave four steps with the next
// four, so the first row has steps 0, 4, 1, 5, 2, 6, 3 and 7.
spec fn lane_of(step: Int) -> Int { step % 4 * 2 + step / 4 % 2 }

// The step that's in this lane of the first row. The second row's is 8 more.
spec fn step_in(lane: Int) -> Int { lane % 2 * 4 + lane / 2 }

spec fn square_at(points: [Point], knot: Int, lane: Int, row: Int) -> F64 {
  require 0 <= knot < points.size - block, 0 <= lane < lanes, 0 <= row < 4

  sway = coordinate(points[knot + row * 4 + lane / 2], lane) - steady_at(points, knot, lane, row)
  sway * sway
}

spec fn steady_at(points: [Point], knot: Int, lane: Int, row: Int) -> F64 {
  require 0 <= knot < points.size - block, 0 <= lane < lanes, row >= 0

  steady_coordinate(
    coordinate(points[knot], lane),
    coordinate(points[knot + block], lane),
    lane / 2,
    row,
  )
}

// Says that this is the highest of the block's squared sways.
spec fn is_widest(widest: F64, points: [Point], knot: Int) -> Bool {
  require 0 <= knot < points.size - block

  widest <= 2e21 and every step in 0..block { squared_sway(points, knot, step) <= widest }
}

// Says that no squared sway is over its block's widest, on a map or if the total is finite.
spec fn Sways.are_of(self, points: [Point]) -> Bool {
  points.size == group + 1
    and (not is_on_map(points)
      or every lane in 0..lanes { is_widest(@widest[lane], points, lane * block) })
    and (not @total.all(sum => sum.is_finite()) or every lane in 0..lanes {
      every step in 0..block { squared_sway(points, lane * block, step) <= @widest[lane] }
    })
}

// Says that the first `count` blocks have their knots, and the slacks that these sways call for.
spec fn Group.has_slacks_of(self, points: [Point], sways: Sways, count: Int) -> Bool {
  points.size == group + 1 and every lane in 0..min(count, lanes) {
    (from, to) = (points[lane * block], points[lane * block + block])
    identical(@knot(lane), from)
      and identical(@slacks[lane], slack_of(from, to, sways.widest[lane]))
  }
}

proof fn sways_are_numbers(points: [Point], knot: Int) {
  require 0 <= knot < points.size - block, every point in points { point.is_on_map() }
  claim every step in 0..block { 0.0 <= squared_sway(points, knot, step) <= 2e21 } by {
    sway_is_a_number(Place {
      from: points[knot],
      to: points[knot + block],
      point: points[knot + step],
      step,
    })
  }
}

spec fn place_of(trail: [Point], index: Int) -> Place {
  require trail.size > 0, index >= 0

  knot = index / block * block
  Place {
    from: point_at(trail, knot),
    to: point_at(trail, knot + block),
    point: point_at(trail, index),
    step: index % block,
  }
}

spec fn knot_at(groups: [Group], number: Int) -> Point {
  require 0 <= number < groups.size * lanes

  groups[number / lanes].knot(number % lanes)
}

spec fn slack_at(groups: [Group], number: Int) -> F64 {
  require 0 <= number < groups.size * lanes

  groups[number / lanes].slacks[number % lanes]
}

spec fn Target.is_hopeful(self, groups: [Group], scores: [F64], number: Int) -> Bool {
  require 0 <= number < groups.size * lanes < scores.size

  @may_be_reached(slack_at(groups, number), scores[number], scores[number + 1])
}

// Says that the score is `limit`, or a higher one of a knot between `first` and `last`.
spec fn is_limit_or_inner(
  score: F64,
  groups: [Group],
  segment: Segment,
  first: Int,
  last: Int,
  limit: F64,
) -> Bool {
  identical(score, limit)
    or (score > limit and any knot in 0..groups.size * lanes {
      first < knot < last and identical(score, segment.score(knot_at(groups, knot)))
    })
}

// The target comes from a knot of the stretch, which can't be farther than the point to find.
proof fn winner_is_hopeful(
  outline: Outline,
  trail: [Point],
  start: Int,
  end: Int,
  tolerance: F64,
  groups: [Group],
  scores: [F64],
  highest: F64,
) {
  spec segment = Segment.new(trail[start], trail[end])
  spec origin = start / group * group
  spec first = (start - origin) / block
  spec last = (end - origin + block - 1) / block
  spec split = model.split_point(trail, start, end, tolerance)

  require 0 <= start < end < trail.size,
    outline.describes(trail),
    geometry.fits_a_map(trail),
    tolerance >= 0.0
  require identical(groups, outline.groups[start / group..][..last / lanes + 1])
  require scores.size > groups.size * lanes
  require every knot in 0..groups.size * lanes {
    identical(scores[knot], segment.score(knot_at(groups, knot)))
  }

  require is_limit_or_inner(highest, groups, segment, first, last, segment.score_at(tolerance))

  claim split == start
    or Target.new(segment, highest).is_hopeful(groups, scores, (split - origin) / block)

  if split == start { return }
  prove every knot in 0..groups.size * lanes {
    identical(knot_at(groups, knot), point_at(trail, origin + knot * block))
  }

  prove model.limit(trail, start, end, tolerance)
    <= highest
    <= model.score(trail, start, end, split)
  prove place_of(trail, split / group * group + split % group)
    .is_covered_by(slack_at(outline.groups, split / block))
  geometry.segment_is_on_map(trail[start], trail[end])
  geometry.limit_is_a_number(segment, tolerance)
  covered_point_is_in_reach(
    trail[start],
    trail[end],
    place_of(trail, split),
    slack_at(outline.groups, split / block),
    highest,
  )
}

// The job of slimming the trail with the help of its outline.
pub spec fn Outline.job(trail: [Point], tolerance: F64) -> Job {
  Job { trail, tolerance, is_exact: geometry.fits_a_map(trail) and tolerance >= 0.0 }
}
