// Lets the search of a long stretch skip most of its points.
//
// Every 16th point of the trail is a *knot*, and the points from one knot up to the next are a
// *block*. A block's *slack* is at least how far its points stray from the chord between its knots.
// A chord is farthest from a segment at one of its ends, so no point of a block is farther than its
// farther knot plus its slack. A search measures the knots, and then only the blocks that could
// hold the farthest point. Those are measured as usual, so the answer is the same.

import masks
import ./geometry { Point, Segment }
import ./scale
import ./rows { Row, higher, highest_in_every_lane, highest_of_each, lanes }
import ./search { Candidates }

const block = 16

// A row's worth of blocks is outlined at a time.
const group = lanes * block

// How many points ahead the trail is fetched from memory while it's outlined.
const lookahead = 256

// Bounds are loosened by this share of the lengths that they come from. Rounding moves them by less
// than 1e-14 of those, so a block is never skipped because of it.
const margin = 1e-12

// `scores` is scratch space for the knots' scores. The lists run at least a row past the last knot.
pub type Outline { xs: List<F64>, ys: List<F64>, slacks: List<F64>, scores: List<F64> }
  where ys.size == xs.size and slacks.size == xs.size and scores.size == xs.size

// Returns none unless the trail is ordinary, as scale.stet defines it.
pub simd fn Outline.of(trail: [Point]) -> Outline? {
  require trail.size > 0

  groups = (trail.size - 1) / group
  size = (groups + 3) * lanes
  var outline = Outline {
    xs: List.filled(size, 0.0),
    ys: List.filled(size, 0.0),
    slacks: List.filled(size, 0.0),
    scores: List.filled(size, 0.0),
  }

  for number in 0..groups {
    if not outline.add_group(number * lanes, trail[number * group..][..group + 1]) { return none }
  }

  // The last group is filled out by standing still at the finish.
  finish = trail[trail.size - 1]
  var rest = [finish; group + 1]
  rest[..trail.size - groups * group].copy_from(trail[groups * group..])
  if not outline.add_group(groups * lanes, rest) { return none }
  (outline.xs[(groups + 1) * lanes], outline.ys[(groups + 1) * lanes]) = (finish.x, finish.y)
  outline
}

// Returns whether the points are ordinary.
simd fn Outline.add_group(edit self, first: Size, points: [Point]) -> Bool {
  require points.size == group + 1, first + lanes <= @xs.size

  // `higher` can lose a NaN, but `total` doesn't.
  var strays = [[0.0; lanes]; lanes], total = [0.0; lanes]
  for number in 0..lanes {
    for line in 0..block / 4 { points.prefetch(lookahead + number * block + line * 4) }
    [near, far] = squared_strays(points, number * block)
    for lane in 0..lanes {
      strays[number][lane] = higher(near[lane], far[lane])
      total[lane] += near[lane] + far[lane]
    }
  }

  widest = highest_of_each(strays)
  var xs = [0.0; lanes], ys = [0.0; lanes], slacks = [0.0; lanes], doubts: u8 = 0
  for lane in 0..lanes {
    (from, to) = (points[lane * block], points[lane * block + block])
    (x, y) = (from.x.abs(), from.y.abs())
    chord = (to.x - from.x).abs() + (to.y - from.y).abs()
    stray = widest[lane].sqrt()
    (xs[lane], ys[lane], slacks[lane]) = (from.x, from.y, stray + margin * (stray + chord + x + y))

    // A block that's clear of both axes, and isn't huge, has only ordinary coordinates.
    radius = chord + slacks[lane]
    is_clear = (x - radius > scale.smallest) & (y - radius > scale.smallest)
    is_bounded = (x + y + radius < scale.largest) & (total[lane] < F64.infinity())
    doubts |= if is_clear & is_bounded { 0 } else { u8(1) << lane }
  }

  for lane in 0..lanes { @xs[first + lane] = xs[lane] }
  for lane in 0..lanes { @ys[first + lane] = ys[lane] }
  for lane in 0..lanes { @slacks[first + lane] = slacks[lane] }
  doubts == 0 or scale.is_ordinary(points)
}

// Returns the squared distances of a block's points, in no special order, from where they'd be if
// it had been walked along its chord at a steady pace. The other rows here hold four points as they
// lie in memory, with x and y in turn, which saves shuffling them.
inline fn squared_strays(points: [Point], knot: Size) -> [Row; 2] {
  var steady = [0.0; lanes], advance = [0.0; lanes]
  for lane in 0..lanes {
    from = coordinate(points[knot], lane)
    chord = coordinate(points[knot + block], lane) - from
    steady[lane] = from + chord * (F64(lane / 2) / F64(block))
    advance[lane] = chord * (4.0 / F64(block))
  }

  var squares = [[0.0; lanes]; 4], sums = [[0.0; lanes]; 2]
  for row in 0..4 {
    for lane in 0..lanes {
      stray = coordinate(points[knot + row * 4 + lane / 2], lane) - steady[lane]
      squares[row][lane] = stray * stray
      steady[lane] += advance[lane]
    }
  }

  for row in 0..2 {
    for lane in 0..lanes {
      sums[row][lane] =
        squares[row * 2 + lane % 2][lane & ~1] + squares[row * 2 + lane % 2][lane | 1]
    }
  }

  sums
}

inline fn coordinate(point: Point, lane: Size) -> F64 {
  if lane % 2 == 0 { point.x } else { point.y }
}

// Does the job of `search.split_point` for a stretch of the trail that was outlined.
pub simd fn Outline.split_point(
  edit self,
  trail: [Point],
  start: Size,
  end: Size,
  tolerance: F64,
) -> Size? {
  require start + block < end < trail.size, end / block + lanes + 2 <= @xs.size

  segment = Segment.new(trail[start], trail[end])
  limit = segment.score_at(tolerance)

  // The first knot and the last can lie outside the stretch.
  first = start / block
  last = (end + block - 1) / block
  var highest = [limit; lanes]
  for knot in first..=last by lanes {
    for lane in 0..lanes {
      score = segment.score(Point { x: @xs[knot + lane], y: @ys[knot + lane] })
      @scores[knot + lane] = score
      is_inside = u64.wrap(knot - first - 1 + lane) < u64.wrap(last - first - 1)
      highest[lane] = if is_inside { higher(score, highest[lane]) } else { highest[lane] }
    }
  }

  // The root of a score is a distance times `length`.
  length = segment.weight.sqrt()
  target = highest_in_every_lane(highest)[0].sqrt() * (1.0 - margin) - margin * segment.reach

  var candidates = Candidates.new(limit)
  for word in first..last by 64 {
    var hopeful: u64 = 0
    for knot in word..min(word + 64, last) by lanes {
      var bits: u8 = 0
      for lane in 0..lanes {
        needed = higher(target - @slacks[knot + lane] * length, 0.0)
        score = higher(@scores[knot + lane], @scores[knot + lane + 1])
        bits |= if score >= needed * needed { u8(1) << lane } else { 0 }
      }

      hopeful |= u64(bits) <<% (knot - word)
    }

    hopeful &= u64.max_value() >> max(64 - (last - word), 0)
    while hopeful != 0 {
      row = min(max((word + masks.first_set_bit(hopeful)) * block, start + 1), end - block)
      candidates.measure_row(trail, row, segment)
      candidates.measure_row(trail, row + lanes, segment)
      hopeful = masks.clear_first_set_bit(hopeful)
    }
  }

  candidates.farthest_beyond(limit)
}
