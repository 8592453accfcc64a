// Lets the search of a long stretch skip most of its points.
//
// Every 16th point of the trail is a *knot*, and the points from one knot up to the next are a
// *block*. A point's *sway* is its distance from where it would be if its block had been walked at
// a steady pace along the chord between its knots. A block's *slack* is at least its widest sway.
//
// A chord is farthest from a segment at one of its ends, so no point of a block is farther than its
// farther knot plus its slack. A search measures the knots, and then only the blocks that could
// hold the farthest point. Those are measured as usual, so the answer is the same.

part proofs/outline, proofs/margin, proofs/range

import masks
import parallel
import ./geometry { Point, Segment }
import ./model
import ./proofs/progress { Job }
import ./proofs/blends { Blend }
import ./proofs/lengths
import ./rows { Row, higher, highest_in_every_lane, highest_of_each, lanes }
import ./scale
import ./search { Candidates, Goal }
import ./sharing

const block = 16

// A row's worth of blocks is outlined at a time.
const group = lanes * block

// How many points ahead the trail is fetched while it's outlined, four to a cache line.
const lookahead = 256

// Bounds are loosened by this share of the lengths that they come from. proofs/margin.stet shows
// that rounding then never has a block skipped, on a trail that fits a map.
const margin = 1e-12

// The knot that starts each of a group's blocks, and each block's slack.
type Group { xs: Row, ys: Row, slacks: Row }

type NotOrdinary {}

// The groups go on until there's a knot at or past the trail's last point.
pub type Outline { groups: List<Group> }

// Returns none unless the trail is ordinary, as scale.stet defines it.
pub fn Outline.of(trail: [Point]) -> Outline? {
  require trail.size > 0
  claim if result is some(outline) {
    outline.describes(trail) and every point in trail { point.is_in_range() }
  }

  count = (trail.size - 1).ceil_div(block) / lanes + 1
  zeros = [0.0; lanes]
  var groups = List.filled(count, Group { xs: zeros, ys: zeros, slacks: zeros })
  share = count.ceil_div(sharing.count(trail.size))

  // A pass notes its verdict and doesn't fail, since a proof can't follow a pass that may fail.
  var is_ordinary = List.filled(count.ceil_div(share), false)
  parallel.each_index(is_ordinary.size, part => {
    invariant if every done in 0..part { is_ordinary[done] } {
      every number in 0..min(part * share, count) { groups[number].is_made_from(trail, number) }
    }

    is_ordinary[part] = fill(edit groups.chunk_up_to(part, share), part * share, trail)
  })

  if is_ordinary.has(false) { return none }

  prove every index in 0..trail.size { trail[index].is_in_range() } by {
    prove groups[index / group].is_made_from(trail, index / group)
    prove point_at(trail, index / group * group + index % group).is_in_range()
  }

  Outline { groups }
}

// Works out the trail's groups from number `first` on, or returns false if any has a coordinate
// that isn't ordinary.
simd fn fill(edit groups: [Group], first: Size, trail: [Point]) -> Bool {
  require trail.size > 0
  proved require first + groups.size <= trail.size
  claim if result {
    every number in 0..groups.size { groups[number].is_made_from(trail, first + number) }
  }

  for number in 0..groups.size {
    invariant every done in 0..number { groups[done].is_made_from(trail, first + done) }

    start = (first + number) * group
    if start + group < trail.size {
      groups[number] = Group.of(trail[start..][..group + 1]) catch _ { return false }
      proof window_describes(groups[number], trail[start..][..group + 1], trail, first + number)
    } else {
      // The last group is filled out by standing still at the finish.
      rest = trail[min(start, trail.size)..]
      var points = [trail[trail.size - 1]; group + 1]
      points[..rest.size].copy_from(rest)
      groups[number] = Group.of(points) catch _ { return false }
    }
  }

  true
}

// Fails unless the points are ordinary. They end with the next group's first knot.
inline fn Group.of(points: [Point]) -> Group {
  require points.size == group + 1
  claim if succeeds { result.is_made_from(points, 0) }

  sways = Sways.of(points)
  knots = Group.new(points, sways)
  is_ordinary = knots.is_clearly_ordinary(points, sways) or scale.is_ordinary(points)
  if not is_ordinary { fail NotOrdinary {} }
  knots
}

// Takes each block's knot, and works out its slack.
inline fn Group.new(points: [Point], sways: Sways) -> Group {
  require points.size == group + 1
  claim result.has_slacks_of(points, sways, lanes)
  claim if sways.are_of(points) { result.describes(points, 0) }

  var xs = [0.0; lanes], ys = [0.0; lanes], slacks = [0.0; lanes]
  for lane in 0..lanes {
    invariant Group { xs, ys, slacks }.has_slacks_of(points, sways, lane)

    (from, to) = (points[lane * block], points[lane * block + block])
    sway = sways.widest[lane].sqrt()
    slacks[lane] = sway + margin * (sway + chord_of(from, to) + from.x.abs() + from.y.abs())
    (xs[lane], ys[lane]) = (from.x, from.y)
  }

  prove if sways.are_of(points) and is_on_map(points) {
    every index in 0..group { place_of(points, index).is_covered_by(slacks[index / block]) }
  } by {
    prove every index in 0..group {
      place_of(points, index).is_covered_by(slacks[index / block])
    } by {
      slack_covers(place_of(points, index), sways.widest[index / block])
    }
  }

  Group { xs, ys, slacks }
}

// Says whether the blocks' bounds show that the points are ordinary, which saves testing each one.
inline fn Group.is_clearly_ordinary(self, points: [Point], sways: Sways) -> Bool {
  // If this were a `proved require`, an app couldn't prove that it never panics.
  spec is_measured = sways.are_of(points) and @has_slacks_of(points, sways, lanes)

  require points.size == group + 1
  claim if result and is_measured { is_group_in_range(points, 0) }

  var doubts: u8 = 0
  for lane in 0..lanes {
    invariant if is_measured and doubts == 0 {
      every done in 0..lane {
        sways.total[done].is_finite()
          and is_bounded_block(
            points[done * block],
            points[done * block + block],
            sways.widest[done],
          )
      }
    }

    // A block that's clear of both axes, and isn't huge, has only ordinary coordinates.
    (from, to) = (points[lane * block], points[lane * block + block])
    (x, y) = (from.x.abs(), from.y.abs())
    radius = chord_of(from, to) + @slacks[lane]
    is_clear = (x - radius > scale.smallest) & (y - radius > scale.smallest)
    is_bounded = (x + y + radius < geometry.max_coordinate) & sways.total[lane].is_finite()
    doubts |= if is_clear & is_bounded { 0 } else { u8(1) << lane }
  }

  prove if is_measured and doubts == 0 {
    every index in 0..group { points[index].is_in_range() }
  } by {
    prove every index in 0..group { points[index].is_in_range() } by {
      bounded_block_is_in_range(place_of(points, index), sways.widest[index / block])
    }
  }

  doubts == 0
}

// Returns the length of a block's chord along one axis, plus its length along the other.
inline fn chord_of(from: Point, to: Point) -> F64 { (to.x - from.x).abs() + (to.y - from.y).abs() }

// `widest` has the highest squared sway of each of a group's blocks. Finding those can lose a NaN,
// so every square is also added to some lane of `total`, which keeps it.
type Sways { widest: Row, total: Row }

inline fn Sways.of(points: [Point]) -> Sways {
  require points.size == group + 1
  claim result.are_of(points)

  var squares = [[0.0; lanes]; lanes], total = [0.0; lanes]
  for number in 0..lanes {
    invariant if total.all(sum => sum.is_finite()) {
      every done in 0..number {
        (every square in squares[done] { not square.is_nan() }) and every step in 0..block {
          squared_sway(points, done * block, step) <= squares[done][lane_of(step)]
        }
      }
    }

    invariant if is_on_map(points) {
      every done in 0..number {
        (every square in squares[done] { 0.0 <= square <= 2e21 }) and every step in 0..block {
          squared_sway(points, done * block, step) <= squares[done][lane_of(step)]
        }
      }
    }

    spec (earlier, old_squares) = (total, squares)
    proof if is_on_map(points) { sways_are_numbers(points, number * block) }
    for at in 0..block by 4 { points.prefetch(lookahead + number * block + at) }
    [near, far] = squared_sways(points, number * block)
    for lane in 0..lanes {
      squares[number][lane] = higher(near[lane], far[lane])
      total[lane] += near[lane] + far[lane]
    }

    prove every lane in 0..lanes {
      identical(squares[number][lane], higher(near[lane], far[lane]))
    }

    prove every done in 0..number { identical(squares[done], old_squares[done]) }
    prove every lane in 0..lanes {
      identical(near[lane], squared_sway(points, number * block, step_in(lane)))
        and identical(far[lane], squared_sway(points, number * block, 8 + step_in(lane)))
    }

    prove every lane in 0..lanes {
      if total[lane].is_finite() {
        earlier[lane].is_finite() and near[lane].is_finite() and far[lane].is_finite()
      }
    }
  }

  Sways { widest: highest_of_each(squares), total }
}

// Returns the squared sways of a block's points, eight steps to a row, in the order that `lane_of`
// gives. The other rows here hold four points as they lie in memory, with x and y in turn, which
// saves shuffling them.
inline fn squared_sways(points: [Point], knot: Size) -> [Row; 2] {
  proved require knot + block < points.size
  claim every step in 0..block {
    identical(result[step / 8][lane_of(step)], squared_sway(points, knot, step))
  }

  var steady = [0.0; lanes], advance = [0.0; lanes]
  for lane in 0..lanes {
    from = coordinate(points[knot], lane)
    chord = coordinate(points[knot + block], lane) - from
    steady[lane] = from + chord * (F64(lane / 2) / F64(block))
    advance[lane] = chord * (4.0 / F64(block))
  }

  var squares = [[0.0; lanes]; 4], sums = [[0.0; lanes]; 2]
  for row in 0..4 {
    invariant every lane in 0..lanes { identical(steady[lane], steady_at(points, knot, lane, row)) }

    invariant every done in 0..row {
      every lane in 0..lanes {
        identical(squares[done][lane], square_at(points, knot, lane, done))
      }
    }

    for lane in 0..lanes {
      sway = coordinate(points[knot + row * 4 + lane / 2], lane) - steady[lane]
      squares[row][lane] = sway * sway
      steady[lane] += advance[lane]
    }
  }

  for row in 0..2 {
    for lane in 0..lanes {
      sums[row][lane] =
        squares[row * 2 + lane % 2][lane & ~1] + squares[row * 2 + lane % 2][lane | 1]
    }
  }

  prove every row in 0..2 {
    every lane in 0..lanes {
      identical(
        sums[row][lane],
        squares[row * 2 + lane % 2][lane / 2 * 2] + squares[row * 2 + lane % 2][lane / 2 * 2 + 1],
      )
    }
  }

  sums
}

inline fn coordinate(point: Point, lane: Size) -> F64 {
  if lane % 2 == 0 { point.x } else { point.y }
}

// Does the job of `search.split_point` for a stretch of the trail that was outlined. `scratch` only
// saves allocating a list for each search.
pub simd fn Outline.split_point(
  self,
  trail: [Point],
  start: Size,
  end: Size,
  tolerance: F64,
  edit scratch: List<F64>,
) -> Int {
  require start + block < end < trail.size
  proved require @describes(trail)
  claim start <= result < end
  claim if geometry.fits_a_map(trail) and tolerance >= 0.0 {
    result == model.split_point(trail, start, end, tolerance)
  }

  segment = Segment.new(trail[start], trail[end])
  limit = segment.score_at(tolerance)

  // Knots and blocks are counted from `origin`. The stretch lies between knots `first` and `last`.
  origin = start / group * group
  first = (start - origin) / block
  last = (end - origin + block - 1) / block
  groups = @groups[start / group..][..last / lanes + 1]
  scratch.grow_to(groups.size * lanes + 1, 0.0)
  edit scores = scratch[..groups.size * lanes + 1]
  highest = score_knots(groups, segment, first, last, limit, edit scores)
  target = Target.new(segment, highest)

  // The point to find is in block `winner`. `stop` is where the measuring has got to.
  spec goal = Goal.of(trail, start, end, tolerance)
  spec winner = (goal.split - origin) / block
  spec is_hopeful = goal.split == start or target.is_hopeful(groups, scores, winner)
  spec var stop = start + 1
  prove if geometry.fits_a_map(trail) and tolerance >= 0.0 { is_hopeful } by {
    winner_is_hopeful(self, trail, start, end, tolerance, groups, scores, highest)
  }

  var candidates = Candidates.new(start, limit)
  for word in 0..last by 64 {
    invariant if is_hopeful {
      candidates.is_on_course(goal, stop) and (goal.split < stop or winner >= word)
    }

    var hopeful = target.hopeful_word(groups, scores, word)
    hopeful &= bits_from(first - word) & ~bits_from(last - word)

    while hopeful != 0 {
      invariant candidates.lie_in(start, end) and stop > start
      invariant if is_hopeful {
        candidates.is_on_course(goal, stop)
          and (goal.split < stop or winner >= word + 64 or has_bit(hopeful, winner - word))
      }

      decreases hopeful

      // A block at either end is moved to fit. Measuring a point twice does no harm.
      row = min(max(origin + (word + masks.first_set_bit(hopeful)) * block, start + 1), end - block)
      spec before = candidates
      candidates.measure_row(trail, row, segment)
      spec between = candidates
      candidates.measure_row(trail, row + lanes, segment)
      proof if is_hopeful {
        search.row_keeps_course(before, between, trail, start, end, tolerance, row, stop)
        search.row_keeps_course(
          between,
          candidates,
          trail,
          start,
          end,
          tolerance,
          row + lanes,
          max(stop, row + lanes),
        )
      }

      spec stop = max(stop, row + block)
      hopeful = masks.clear_first_set_bit(hopeful)
    }
  }

  // The block with the point to find was measured, so some lane has that point.
  proof if is_hopeful { search.course_ends_at_goal(candidates, goal, stop) }
  candidates.farthest()
}

// Scores the groups' knots. Returns the highest score between knots `first` and `last`, or `limit`
// if none is higher.
inline fn score_knots(
  groups: [Group],
  segment: Segment,
  first: Int,
  last: Int,
  limit: F64,
  edit scores: [F64],
) -> F64 {
  proved require scores.size > groups.size * lanes
  claim every knot in 0..groups.size * lanes {
    identical(scores[knot], segment.score(knot_at(groups, knot)))
  }

  claim is_limit_or_inner(result, groups, segment, first, last, limit)

  var highest = [limit; lanes]
  for number, knots in groups {
    invariant every score in highest {
      is_limit_or_inner(score, groups, segment, first, last, limit)
    }

    for lane in 0..lanes {
      knot = number * lanes + lane
      score = segment.score(Point { x: knots.xs[lane], y: knots.ys[lane] })
      scores[knot] = score
      is_inside = (first < knot) & (knot < last)
      prove identical(score, segment.score(knot_at(groups, knot)))
      highest[lane] = if is_inside { higher(score, highest[lane]) } else { highest[lane] }
    }
  }

  highest_in_every_lane(highest)[0]
}

// Returns a word whose bits are set from `position` up.
inline fn bits_from(position: Int) -> u64 {
  claim every bit in 0..64 { has_bit(result, bit) == (bit >= position) }

  if position >= 64 { 0 } else { u64.max_value() <<% max(position, 0) }
}

// The square root of the score that a point has to reach to matter. Such a root is a distance times
// `length`.
type Target { root: F64, length: F64 }

inline fn Target.new(segment: Segment, score: F64) -> Target {
  root = score.sqrt() * (1.0 - margin) - margin * segment.reach
  Target { root, length: segment.weight.sqrt() }
}

// Returns a bit for each of the 64 blocks from number `word` on that could reach the target.
inline fn Target.hopeful_word(self, groups: [Group], scores: [F64], word: Size) -> u64 {
  proved require word % 64 == 0, word < groups.size * lanes < scores.size
  claim every bit in 0..min(64, groups.size * lanes - word) {
    if @is_hopeful(groups, scores, word + bit) { has_bit(result, bit) }
  }

  var hopeful: u64 = 0
  for number in word / lanes..min((word + 64) / lanes, groups.size) {
    invariant every bit in 0..number * lanes - word {
      if @is_hopeful(groups, scores, word + bit) { has_bit(hopeful, bit) }
    }

    bits = @hopeful_blocks(groups[number].slacks, scores[number * lanes..][..lanes + 1])
    hopeful |= u64(bits) << (number * lanes - word)
  }

  hopeful
}

// Returns a bit for each of a group's blocks that could reach the target, given its knots' scores.
inline fn Target.hopeful_blocks(self, slacks: Row, scores: [F64]) -> u8 {
  require scores.size == lanes + 1
  claim every lane in 0..lanes {
    has_bit(result, lane) == @may_be_reached(slacks[lane], scores[lane], scores[lane + 1])
  }

  var bits: u8 = 0
  for lane in 0..lanes {
    is_hopeful = @may_be_reached(slacks[lane], scores[lane], scores[lane + 1])
    bits |= if is_hopeful { u8(1) << lane } else { 0 }
  }

  bits
}

// Says whether a block could reach the target, given its slack and its two knots' scores.
inline fn Target.may_be_reached(self, slack: F64, from_score: F64, to_score: F64) -> Bool {
  needed = higher(@root - slack * @length, 0.0)
  higher(from_score, to_score) >= needed * needed
}
