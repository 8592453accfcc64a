import random
import ./search

fn straight(size: Size) -> List<Point> {
  List.filled_by(size, index => Point { x: 1_000.0 + F64(index), y: 2_000.0 })
}

fn outline_of(trail: [Point]) -> Outline { Outline.of(trail) else panic("the trail is ordinary") }

test "a peak is found wherever it is in a block, and only inside the stretch" {
  size = 2 * group + 5
  peak = each(0..size)
  var trail = straight(size)
  trail[peak].y += 5.0
  outline = outline_of(trail)
  var scratch = List<F64>()
  for (start, end) in [(0, size - 1), (block, group), (block + 3, group + 7)] {
    if peak == start or peak == end { continue }
    expected = if start < peak < end { peak } else { start }
    expect outline.split_point(trail, start, end, 4.999, edit scratch) == expected
    expect outline.split_point(trail, start, end, 5.0, edit scratch) == start
  }
}

// These points are exactly in line, so only the margin gives them any slack, and rounding alone
// decides which is the farthest. The segment is long, which makes that rounding large.
test "rounding never hides the farthest point of a path beside the segment" (dx: u8, dy: u8) {
  along = Point { x: 1.0 + F64(dx), y: 1.0 + F64(dy) }
  var trail = List.filled_by(200, step => Point { x: F64(step) * along.x, y: F64(step) * along.y })
  reach = each(300.1, 1e9 / 7.0)
  trail[0] = Point { x: -reach * along.x, y: -reach * along.y + 0.3 }
  trail[199] = Point { x: reach * along.x, y: reach * along.y + 0.3 }
  outline = outline_of(trail)
  var scratch = List<F64>()
  expect outline.split_point(trail, 0, 199, 0.0, edit scratch)
    == search.split_point(trail, 0, 199, 0.0)
}

test "one coordinate that isn't ordinary is noticed, wherever it is" {
  odd = each(F64.nan(), F64.infinity(), -1.01e12, 0.99e-30)
  size = group + block + 2
  for index in 0..size {
    var trail = straight(size)
    if index % 2 == 0 { trail[index].x = odd } else { trail[index].y = odd }
    expect Outline.of(trail) is none
  }
}

test "zero and the edges of the ordinary range are ordinary" {
  var trail = straight(2 * group)
  trail[each(0, 7, group, 2 * group - 1)].x = each(0.0, -1e12, 1e-30)
  expect Outline.of(trail) is not none
}

// The margin is only proved for trails that fit a map, so these go to the edges of the ordinary
// range.
type Power = Int where -90 <= it <= 28

test "a long search agrees with the row search at every scale" (seed: Int, power: Power) {
  var rng = random.new(seed)
  origin = min([0.0, 3.0, 5e6, 1e12][rng.below(4)], F64(8e11).ldexp(-power))
  noise = [0.0, 1e-15, 1e-9, 0.5][rng.below(4)]
  (dx, dy) = (1.0 + rng.float(), 1.0 + rng.float())
  var trail = List.filled_by(2 * group, step => Point {
    x: (origin + F64(step + 1) * dx + noise * rng.float()).ldexp(power),
    y: (origin + F64(step + 1) * dy + noise * rng.float()).ldexp(power),
  })

  // The segment runs beside the path, or is a loop, or is as short as a segment can be.
  last = trail.size - 1
  match rng.below(3) {
    0 => (trail[0].y, trail[last].y) =
      (trail[0].y + F64(0.3).ldexp(power), trail[last].y + F64(0.3).ldexp(power))
    1 => trail[last] = trail[0]
    else => trail[last] = Point { x: trail[0].x.nextafter(1e30), y: trail[0].y }
  }

  var scratch = List<F64>()
  outline = outline_of(trail)
  for (start, end) in [(0, last), (1, last - 1), (block + 3, last - 1)] {
    expect outline.split_point(trail, start, end, 0.0, edit scratch)
      == search.split_point(trail, start, end, 0.0)
  }
}

test "a trail that drifts over an edge of the ordinary range has no outline" (seed: Int) {
  var rng = random.new(seed)
  edge = each(1e-30, -1e-30, 1e12, -1e12)
  pace = [1e-3, 1e-9, 1e-15][rng.below(3)]
  var drift = F64(rng.between(-40, 40)) * pace
  trail = List.filled_by(group + rng.below(2 * group), _ => {
    drift += pace * (2.0 * rng.float() - 1.0)
    Point { x: edge * (1.0 + drift), y: if edge.abs() > 1.0 { 1e2 } else { 1e-20 } }
  })

  expect (Outline.of(trail) is not none) == trail.all(point => 1e-30 <= point.x.abs() <= 1e12)
}
