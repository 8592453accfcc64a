// Why the margin is wide enough that rounding never has a search skip the point that it's after.

part of outline

// A point that's `step` steps into the block between two knots.
spec data Place { from: Point, to: Point, point: Point, step: Int }

spec fn Place.is_on_map(self) -> Bool {
  0 <= @step < block and @from.is_on_map() and @to.is_on_map() and @point.is_on_map()
}

// Where a steady walk along a chord is after `row * 4 + column` steps, as `squared_sways` has it.
spec fn steady_coordinate(from: F64, to: F64, column: Int, row: Int) -> F64 {
  require 0 <= column < 4, row >= 0

  if row == 0 { return from + (to - from) * (F64(column) / F64(block)) }
  steady_coordinate(from, to, column, row - 1) + (to - from) * (4.0 / F64(block))
}

// How far along its block a step is, from 0 to 1.
spec fn share_of(step: Int) -> F64 {
  require 0 <= step < block

  first = F64(step % 4) / F64(block)
  match step / 4 {
    0 => first
    1 => first + 0.25
    2 => first + 0.5
    else => first + 0.75
  }
}

spec fn sway_of(from: F64, to: F64, point: F64, step: Int) -> F64 {
  require step >= 0

  point - steady_coordinate(from, to, step % 4, step / 4)
}

spec fn Place.squared_sway(self) -> F64 {
  require @step >= 0

  (x, y) = (sway_of(@from.x, @to.x, @point.x, @step), sway_of(@from.y, @to.y, @point.y, @step))
  x * x + y * y
}

// The lengths that a block's margin is a share of.
spec fn extent_of(from: Point, to: Point, sway: F64) -> F64 {
  sway + ((to.x - from.x).abs() + (to.y - from.y).abs()) + from.x.abs() + from.y.abs()
}

// What `Group.new` works out.
spec fn slack_of(from: Point, to: Point, widest: F64) -> F64 {
  widest.sqrt() + margin * extent_of(from, to, widest.sqrt())
}

// Says that the slack is more than the point sways, by nearly all of its margin.
spec fn Place.is_covered_by(self, slack: F64) -> Bool {
  require @step >= 0

  sway = @squared_sway().sqrt()
  0.0 <= slack <= 1e11 and sway + 0.95 * margin * extent_of(@from, @to, sway) <= slack + 1e-33
}

proof fn steady_is_near_chord(from: F64, to: F64, step: Int) {
  spec steady = steady_coordinate(from, to, step % 4, step / 4)

  require from.abs() <= 1e10, to.abs() <= 1e10, 0 <= step < block

  claim steady.abs() <= 1.01e10, 0.0 <= share_of(step) <= 1.0
  claim blends.is_near(
    steady,
    blends.mix(from, to, share_of(step)),
    8e-15 * max(from.abs(), to.abs()) + 1e-55,
  )

  (larger, share) = (max(from.abs(), to.abs()), share_of(step))
  prove 0.0 <= share <= 1.0
  prove steady.abs() <= 1e11
      and blends.is_near(steady, from + (to - from) * share, 4e-15 * larger + 1e-58) by {
    unfold steady_coordinate(from, to, step % 4, step / 4) 4
    strides_add_up(from, to - from, larger, F64(step % 4) / F64(block))
    cases step / 4
  }

  chord_mixes(from, to, larger, share)
  mix_is_between(from, to, share, larger)
  nearness_adds_up(steady, from + (to - from) * share, blends.mix(from, to, share), larger)
}

// Each row adds a quarter of the chord.
proof fn strides_add_up(from: F64, chord: F64, larger: F64, first: F64) {
  spec (steady, stride) = (from + chord * first, chord * (4.0 / F64(block)))
  spec error = 4e-15 * larger + 1e-58

  require from.abs() <= larger,
    chord.abs() <= 2.01 * larger + 1e-68,
    larger <= 1e10,
    0.0 <= first <= 0.19

  claim blends.is_near(steady, from + chord * first, error)
  claim blends.is_near(steady + stride, from + chord * (first + 0.25), error)
  claim blends.is_near(steady + stride + stride, from + chord * (first + 0.5), error)
  claim blends.is_near(steady + stride + stride + stride, from + chord * (first + 0.75), error)
}

proof fn chord_mixes(from: F64, to: F64, larger: F64, share: F64) {
  spec direct = from + (to - from) * share

  require from.abs() <= larger, to.abs() <= larger, larger <= 1e10, 0.0 <= share <= 1.0

  claim direct.abs() <= 1.001 * larger + 1e-55
  claim blends.is_near(direct, blends.mix(from, to, share), 2.5e-15 * larger + 1e-58)
}

proof fn nearness_adds_up(steady: F64, direct: F64, middle: F64, larger: F64) {
  require 0.0 <= larger <= 1e10,
    steady.abs() <= 1e11,
    direct.abs() <= 1.001 * larger + 1e-55,
    middle.abs() <= 1.001 * larger + 1e-55
  require blends.is_near(steady, direct, 4e-15 * larger + 1e-58),
    blends.is_near(direct, middle, 2.5e-15 * larger + 1e-58)
  claim steady.abs() <= 1.01e10, blends.is_near(steady, middle, 8e-15 * larger + 1e-55)

  prove steady.abs() <= 1.01 * larger + 1e-54
}

proof fn sway_is_a_number(place: Place) {
  require place.is_on_map()
  claim 0.0 <= place.squared_sway() <= 1e21

  steady_is_near_chord(place.from.x, place.to.x, place.step)
  steady_is_near_chord(place.from.y, place.to.y, place.step)
}

proof fn slack_covers(place: Place, widest: F64) {
  require place.is_on_map(), place.squared_sway() <= widest <= 2e21
  claim place.is_covered_by(slack_of(place.from, place.to, widest))

  sway_is_a_number(place)
  roots_keep_order(place.squared_sway(), widest)
  chord = (place.to.x - place.from.x).abs() + (place.to.y - place.from.y).abs()
  margin_covers(
    place.squared_sway().sqrt(),
    widest.sqrt(),
    chord,
    place.from.x.abs(),
    place.from.y.abs(),
  )
}

proof fn roots_keep_order(low: F64, high: F64) {
  require 0.0 <= low <= high, high <= 1e45
  claim 0.0 <= low.sqrt() <= 3e23,
    0.0 <= high.sqrt() <= 3e23,
    lengths.is_about_under(low.sqrt(), high.sqrt())
}

proof fn margin_covers(sway: F64, widest: F64, chord: F64, x: F64, y: F64) {
  spec slack = widest + margin * (widest + chord + x + y)

  require 0.0 <= sway <= 3e23, 0.0 <= widest <= 5e10, lengths.is_about_under(sway, widest)
  require 0.0 <= chord <= 4.1e10, 0.0 <= x <= 1e10, 0.0 <= y <= 1e10

  claim 0.0 <= slack <= 1e11, sway + 0.95 * margin * (sway + chord + x + y) <= slack + 1e-33
}

// A search whose target is at most a point's score measures that point's block.
proof fn covered_point_is_in_reach(start: Point, end: Point, place: Place, slack: F64, score: F64) {
  spec segment = Segment.new(start, end)
  spec own = segment.score(place.point)

  require start.is_on_map(), end.is_on_map(), place.is_on_map(), place.is_covered_by(slack)
  require end.is_clear_of(start), place.point.is_clear_of(start), 0.0 <= score <= own, own > 0.0

  claim Target.new(segment, score)
    .may_be_reached(slack, segment.score(place.from), segment.score(place.to))

  geometry.segment_is_on_map(start, end)
  geometry.score_is_a_number(segment, place.from)
  geometry.score_is_a_number(segment, place.to)
  geometry.score_is_a_number(segment, place.point)
  if segment.reach == 0.0 { geometry.loop_has_scale(segment, start, place.point) }

  sway_is_a_number(place)
  sway = place.squared_sway().sqrt()
  extent = extent_of(place.from, place.to, sway)
  size = 1.01 * extent + 1e-32
  place_is_a_blend(place, size)
  geometry.point_is_little_farther(segment, place.xs(size), place.ys(size), sway)

  length = segment.weight.sqrt()
  farther = max(segment.score(place.from).sqrt(), segment.score(place.to).sqrt())
  length_is_in_range(segment.weight)
  slack_scales(slack, sway, extent, length)
  roots_keep_order(score, own)
  root_has_scale(own)
  needed = higher(Target.new(segment, score).root - slack * length, 0.0)
  margin_outweighs_rounding(
    score.sqrt(),
    own.sqrt(),
    farther,
    slack * length,
    sway * length,
    size * length,
    length,
    segment.reach,
    segment.weight,
  )
  if farther == segment.score(place.from).sqrt() {
    square_is_reached(needed, segment.score(place.from))
  } else {
    square_is_reached(needed, segment.score(place.to))
  }
}

spec fn blend_of(from: F64, to: F64, point: F64, step: Int, size: F64) -> Blend {
  require 0 <= step < block

  Blend {
    whole: point,
    from,
    to,
    rest: sway_of(from, to, point, step),
    share: share_of(step),
    size,
  }
}

spec fn Place.xs(self, size: F64) -> Blend {
  require 0 <= @step < block

  blend_of(@from.x, @to.x, @point.x, @step, size)
}

spec fn Place.ys(self, size: F64) -> Blend {
  require 0 <= @step < block

  blend_of(@from.y, @to.y, @point.y, @step, size)
}

proof fn place_is_a_blend(place: Place, size: F64) {
  spec sway = place.squared_sway().sqrt()
  spec (xs, ys) = (place.xs(size), place.ys(size))

  require place.is_on_map(), identical(size, 1.01 * extent_of(place.from, place.to, sway) + 1e-32)

  claim 0.0 <= sway <= 5e10, 0.0 <= extent_of(place.from, place.to, sway) <= 1.2e11, size <= 2e11
  claim sway <= 1.001 * extent_of(place.from, place.to, sway) + 1e-68
  claim lengths.is_length(sway, xs.rest, ys.rest)
  claim xs.is_within(1.05e-14 * size), ys.is_within(1.05e-14 * size)

  sway_is_a_number(place)
  steady_is_near_chord(place.from.x, place.to.x, place.step)
  steady_is_near_chord(place.from.y, place.to.y, place.step)
  prove xs.rest.abs() <= 2.1e10 and ys.rest.abs() <= 2.1e10
  lengths.sqrt_is_root(place.squared_sway())
  lengths.length_is_like_its_sides(sway, xs.rest, ys.rest)
  prove 0.0 <= sway <= 5e10
  extent_bounds(place.from, place.to, sway, xs.rest, ys.rest)
  coordinate_is_a_blend(place.from.x, place.to.x, place.point.x, place.step, size)
  coordinate_is_a_blend(place.from.y, place.to.y, place.point.y, place.step, size)
}

proof fn extent_bounds(from: Point, to: Point, sway: F64, x: F64, y: F64) {
  spec size = 1.01 * extent_of(from, to, sway) + 1e-32

  require from.is_on_map(),
    to.is_on_map(),
    0.0 <= sway <= 5e10,
    x.abs() <= 2.1e10,
    y.abs() <= 2.1e10
  require lengths.is_about_under(x.abs(), sway), lengths.is_about_under(y.abs(), sway)

  claim sway <= 1.001 * extent_of(from, to, sway) + 1e-68
  claim 0.0 <= extent_of(from, to, sway) <= 1.2e11, 1e-33 <= size <= 2e11
  claim 1.005 * (from.x.abs() + x.abs()) <= size, 1.005 * (to.x.abs() + x.abs()) <= size
  claim 1.005 * (from.y.abs() + y.abs()) <= size, 1.005 * (to.y.abs() + y.abs()) <= size
}

proof fn coordinate_is_a_blend(from: F64, to: F64, point: F64, step: Int, size: F64) {
  spec rest = sway_of(from, to, point, step)

  require from.abs() <= 1e10,
    to.abs() <= 1e10,
    point.abs() <= 1e10,
    0 <= step < block,
    1e-33 <= size <= 2e11
  require 1.005 * (from.abs() + rest.abs()) <= size, 1.005 * (to.abs() + rest.abs()) <= size

  claim blend_of(from, to, point, step, size).is_within(1.05e-14 * size)

  steady_is_near_chord(from, to, step)
  larger = max(from.abs(), to.abs())
  mix_is_between(from, to, share_of(step), larger)
  sway_is_the_rest(
    point,
    steady_coordinate(from, to, step % 4, step / 4),
    blends.mix(from, to, share_of(step)),
    larger,
    size,
  )
}

proof fn mix_is_between(from: F64, to: F64, share: F64, larger: F64) {
  require from.abs() <= larger, to.abs() <= larger, larger <= 1e10, 0.0 <= share <= 1.0
  claim blends.mix(from, to, share).abs() <= 1.001 * larger + 1e-55
}

proof fn sway_is_the_rest(point: F64, steady: F64, middle: F64, larger: F64, size: F64) {
  require point.abs() <= 1e10, steady.abs() <= 1.01e10, 0.0 <= larger <= 1e10, 1e-33 <= size <= 2e11
  require middle.abs() <= 1.001 * larger + 1e-55,
    blends.is_near(steady, middle, 8e-15 * larger + 1e-55)
  require 1.005 * (larger + (point - steady).abs()) <= size
  claim point.abs() <= size, (point - steady).abs() <= size, larger <= size
  claim blends.is_near(point, middle + (point - steady), 1.05e-14 * size)

  prove point.abs() <= size and steady.abs() <= size and middle.abs() <= size

  rest_makes_up_point(point, steady, middle, size)
}

proof fn rest_makes_up_point(point: F64, steady: F64, middle: F64, size: F64) {
  require 1e-33 <= size <= 2e11, point.abs() <= size, steady.abs() <= size, middle.abs() <= size
  require blends.is_near(steady, middle, 8.1e-15 * size)
  claim blends.is_near(point, middle + (point - steady), 1.05e-14 * size)
}

proof fn length_is_in_range(weight: F64) {
  require 9e-19 <= weight <= 9e20
  claim 0.0 <= weight.sqrt() <= 3.1e10, weight.sqrt() <= 1.01 + weight
}

proof fn root_has_scale(score: F64) {
  require 0.0 <= score <= 1e45
  claim if score >= 5e-19 { score.sqrt() >= 7e-10 }
}

proof fn slack_scales(slack: F64, sway: F64, extent: F64, length: F64) {
  spec size = 1.01 * extent + 1e-32

  require 0.0 <= slack <= 1e11,
    0.0 <= sway <= 5e10,
    0.0 <= extent <= 1.2e11,
    sway <= 1.001 * extent + 1e-68,
    0.0 <= length <= 3.1e10
  require sway + 0.95 * margin * extent <= slack + 1e-33

  claim 0.0 <= slack * length <= 1e22, 0.0 <= sway * length <= 1e22, 0.0 <= size * length <= 1e22
  claim sway * length <= size * length + 1e-55
  claim sway * length + 0.9 * margin * (size * length) <= slack * length + 2e-33 * length + 1e-55
}

// Here `slack`, `sway` and `size` have been multiplied by `length`.
proof fn margin_outweighs_rounding(
  target: F64,
  own: F64,
  farther: F64,
  slack: F64,
  sway: F64,
  size: F64,
  length: F64,
  reach: F64,
  weight: F64,
) {
  spec needed = higher(target * (1.0 - margin) - margin * reach - slack, 0.0)

  require 0.0 <= target <= 3e23,
    0.0 <= own <= 3e23,
    0.0 <= farther <= 3e23,
    lengths.is_about_under(target, own)
  require 0.0 <= slack <= 1e22,
    0.0 <= sway <= 1e22,
    0.0 <= size <= 1e22,
    0.0 <= length <= 1.01 + weight
  require 9e-19 <= weight <= 9e20,
    reach == weight or (reach == 0.0 and weight == 1.0 and own >= 7e-10)
  require sway <= size + 1e-55, sway + 0.9 * margin * size <= slack + 2e-33 * length + 1e-55
  require geometry.is_little_farther(own, farther, sway, size, reach, weight)

  claim needed == 0.0 or (0.0 <= needed <= 3e23 and needed * (1.0 + 1e-13) + 1e-32 <= farther)
}

proof fn square_is_reached(needed: F64, score: F64) {
  require 0.0 <= score <= 1e45,
    needed == 0.0 or (0.0 <= needed <= 3e23 and needed * (1.0 + 1e-13) + 1e-32 <= score.sqrt())
  claim needed * needed <= score

  if needed == 0.0 {} else { lower_root_has_lower_square(needed, score.sqrt(), score) }
}

proof fn lower_root_has_lower_square(needed: F64, root: F64, score: F64) {
  require lengths.is_root(root, score),
    0.0 <= needed <= 3e23,
    needed * (1.0 + 1e-13) + 1e-32 <= root
  claim needed * needed <= score
}
