// Checks the rules in NOTES.md on made-up walks, through the package's public names.

import trails { Point }
import ./exact
import ./oddities
import ./plain
import ./recordings
import ./shapes { AnyCoordinate, Cell, on_grid, scaled, trail_of }
import ./walks

type WalkSize = Int where 0 <= it <= 200
type OddSize = Int where 0 <= it <= 2_500

fn expect_safe(trail: [Point], tolerance: F64) {
  kept = trails.kept_indices(trail, tolerance)
  if trail.size > 0 { expect kept.first() == 0 and kept.last() == trail.size - 1 }
  for at in 1..kept.size { expect kept[at - 1] < kept[at] }
  expect trails.simplify(trail, tolerance) == kept.map(index => trail[index])
  expect exact.first_stray(trail, kept, tolerance) is none
}

fn expect_plain(trail: [Point], tolerance: F64) {
  expect trails.kept_indices(trail, tolerance) == plain.kept_indices(trail, tolerance)
}

test "the exact judge notices a point that strays" {
  stray = each(Point { x: 5.0, y: 5.0 }, Point { x: -3.0, y: 4.0 }, Point { x: 13.0, y: -4.0 })
  trail = [Point { x: 0.0, y: 0.0 }, stray, Point { x: 10.0, y: 0.0 }]
  expect exact.first_stray(trail, [0, 2], 5.0) is none
  expect exact.first_stray(trail, [0, 2], 4.999_999_999_99) == 1
}

test "the exact judge notices a point that strays beside the farthest position" {
  var trail = [Point { x: 1e12, y: 1e12 }, Point { x: 7.0, y: -1.0 }, Point { x: 0.0, y: 0.0 }]
  if each(false, true) { trail.reverse() }
  expect exact.first_stray(trail, [0, 2], 5.7) is none
  expect exact.first_stray(trail, [0, 2], 5.6) == 1
}

test "made-up walks keep the rules" (kind: walks.Kind, size: WalkSize, seed: Int, quarters: u8) {
  trail = walks.made_up(kind, size, seed)
  tolerance = F64(quarters % 32) / 4.0
  expect_plain(trail, tolerance)
  expect_safe(trail, tolerance)
}

test "scribbles on a tiny grid keep the rules" (cells: List<(Cell, Cell)>, halves: u8) {
  trail = on_grid(cells)
  tolerance = F64(halves % 8) / 2.0
  expect_plain(trail, tolerance)
  expect_safe(trail, tolerance)
}

test "a day's walk keeps the rules" {
  trail = walks.made_up(each(walks.Kind.all), 10_000, 1)
  expect_plain(trail, 0.0)
  expect_plain(trail, 5.0)
  expect_safe(trail, 5.0)
}

test "recorded walks keep the same points as the plain version" {
  walk = recordings.recorded(each(recordings.Route.all), 5_000, 1)
  trail = if each(false, true) { recordings.rounded(walk) } else { walk }
  for tolerance in [1.0, 5.0, 25.0] { expect_plain(trail, tolerance) }
}

test "odd trails keep the rules" (seed: Int, size: OddSize) {
  (trail, tolerance) = oddities.made_up(size, seed)
  expect_plain(trail, tolerance)
  expect_safe(trail, tolerance)
}

test "a trail keeps the same points on either side of the sizes at which the method changes" {
  trail = recordings.recorded(:ramble, each(127, 128, 129, 130, 241, 242, 2_047, 2_048, 2_049), 2)
  expect_plain(trail, each(1.0, 5.0, F64.infinity()))
}

test "a walk of more than four sections keeps the same points as the plain version" {
  expect_plain(recordings.recorded(:ramble, 66_000, 2), 5.0)
}

test "a straight stretch can be longer than any section" {
  var trail = List.filled_by(70_000, index => Point { x: F64(index), y: 7.0 })
  trail[each(1, 69_998)].y = 1_000.0
  expect_plain(trail, 1.0)
}

test "a call ends even if every split peels off just one point" {
  growth = each(0, 1)
  zigzag =
    List.filled_by(600, index => Point { x: F64(index), y: F64(index % 2 * (10 + growth * index)) })

  expect trails.kept_indices(zigzag, 0.5).size == zigzag.size
}

test "a position that isn't finite is refused, whichever section it's in" {
  var trail = recordings.recorded(:ramble, 3_000, 2)
  index = each(0, 767, 768, 1_501, 2_998, 2_999)
  trail[2_999].y = F64.infinity()
  trail[index].x = F64.nan()
  expect trails.kept_indices(trail, 1.0) fails :not_finite(found) and found == index
}

test "the unit of measure doesn't change what's kept" {
  trail = walks.made_up(each(walks.Kind.all), 150, 2)
  power = each(-1000, -540, -280, -120, 17)
  expect trails.kept_indices(scaled(trail, power), F64(2.0).ldexp(power))
    == plain.kept_indices(trail, 2.0)
}

test "one extreme position doesn't spoil the rest of the walk" {
  var trail = walks.made_up(:ramble, 60, 3)
  extreme = each(1e12, -1e12, 1e-300)
  trail[each(0, 30, 59)] = Point { x: extreme, y: extreme }
  expect_safe(trail, 2.0)
}

test "an extreme position is safe whichever section it's in" {
  var trail = recordings.recorded(:ramble, 2_100, 2)
  trail[each(1, 639, 640, 1_300, 2_098)].y = each(1e-200, -1e12)
  expect_safe(trail, 2.0)
}

// README.md says which trails the proofs of the tolerance and of the plain version's points cover.
test "recorded walks fit a map" {
  walk = recordings.recorded(each(recordings.Route.all), 3_000, 1)
  trail = (if each(false, true) { recordings.rounded(walk) } else { walk }).sorted_by(
    point => (point.x, point.y)
  )
  expect trail.all(point => 1e-30 <= point.x.abs() <= 1e10 and 1e-30 <= point.y.abs() <= 1e10)
  for at in 1..trail.size {
    (a, b) = (trail[at - 1], trail[at])
    expect a == b or b.x - a.x >= 1e-9 or (a.x == b.x and b.y - a.y >= 1e-9)
  }
}

test "a trail can span the whole range of coordinates" {
  trail = [Point { x: -1e12, y: 0.0 }, Point { x: 0.0, y: 1e12 }, Point { x: 1e12, y: 0.0 }]
  expect trails.kept_indices(trail, 0.99e12) == [0, 1, 2]
  expect trails.kept_indices(trail, 1.01e12) == [0, 2]
}

test "a loop that all but closes is measured as a loop" {
  opening = each(1e-100, 1e-161, 1e-220, 1e-222, F64.from_bits(1))
  trail = [Point { x: 0.0, y: 0.0 }, Point { x: 3.0, y: 4.0 }, Point { x: opening, y: 0.0 }]
  expect trails.kept_indices(trail, 4.999) == [0, 1, 2]
  expect trails.kept_indices(trail, 5.001) == [0, 2]
}

test "a loop that all but closes keeps the same one of two far points as the plain version" {
  trail = trail_of([(0, 0), (5, 0), (3, 4), (1e-125, 3e-126)])
  expect_plain(trail, 4.5)
}

// Every point is equally far from the start, so any change in rounding shows. With an opening under
// 2^-480, the plain version's own squares would begin to vanish.
test "a ring keeps the plain version's points, however near or far its finish is" (
  angles: [u8; 6],
  finish: (Cell, Cell),
) {
  opening = F64(0.7).ldexp(each(-480, -410, -390, -200, -50, 0, 20))
  ring = angles.map(angle => Point { x: 5.0 * F64(angle).cos(), y: 5.0 * F64(angle).sin() })
  last = Point { x: F64(finish.0) * opening, y: F64(finish.1) * opening }
  expect_plain([Point { x: 0.0, y: 0.0 }] + ring + [last], 4.5)
}

// The tiny coordinate has the trail rescaled. The middle point is exactly at the tolerance, so any
// change in rounding shows.
test "a rescaled trail that crosses the whole map keeps the plain version's points" {
  expect_plain(trail_of([(-1e12, 1e-40), (9e11 + 2.0, 9e11), (9e11, 9e11)]), 2.0)
}

// Scribbles are full of ties. Here they lie anywhere in the range, with jumps between them.
test "scribbles all over the map keep the rules, rescaled or not" (
  scribbles: [((Cell, Cell), [(Cell, Cell); 4]); 3],
  halves: u8,
) {
  var trail = List<Point>()
  for ((east, north), cells) in scribbles {
    for (x, y) in cells {
      trail.push(Point { x: F64(east) * 333e9 + F64(x), y: F64(north) * 333e9 + F64(y) })
    }
  }

  trail[0].y = each(0.0, 1e-40)
  tolerance = F64(halves % 8) / 2.0
  expect_plain(trail, tolerance)
  expect_safe(trail, tolerance)
}

// A float of any size, from those that round to 0 up to nearly the largest.
data AnyFloat { digits: i8, power: Int } where -1085 <= power <= 1016

fn AnyFloat.value(self) -> F64 { F64(@digits).ldexp(@power) }

test "coordinates of any size are safe" (
  pairs: List<(AnyCoordinate, AnyCoordinate)>,
  tolerance: AnyFloat,
) {
  expect_safe(pairs.map(((x, y)) => Point { x: x.value(), y: y.value() }), tolerance.value().abs())
}

test "a walk is safe with glitches of any size, wherever they are" (
  kind: walks.Kind,
  size: WalkSize,
  seed: Int,
  glitches: [(u8, AnyCoordinate, AnyCoordinate); 2],
) {
  var trail = walks.made_up(kind, size + 1, seed)
  for (at, x, y) in glitches {
    trail[Int(at) % trail.size] = Point { x: x.value(), y: y.value() }
  }

  expect_safe(trail, 2.0)
}

test "a walk is safe after a jump of any length" (kind: walks.Kind, seed: Int, angle: u8) {
  var trail = walks.made_up(kind, each(40, 140), seed)
  jump = each(1e11, 1e12)
  trail[0] = Point { x: jump * F64(angle).cos(), y: jump * F64(angle).sin() }
  expect_safe(trail, 0.5)
}
