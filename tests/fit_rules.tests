// Checks the rules in NOTES.md for `fit` on made-up walks, through the package's public names.

import trails { Fit, Point }
import ./exact
import ./oddities
import ./plain
import ./shapes { AnyCoordinate, Cell, on_grid, scaled }
import ./walks

type WalkSize = Int where 1 <= it <= 150
type OddSize = Int where 1 <= it <= 400
type Picks = List<u16> where it.size <= 6

fn marks_of(trail: [Point], picks: [u16]) -> List<Int> {
  if trail.is_empty() { [] } else { picks.map(pick => Int(pick) % trail.size) }
}

// Says that a gap is no wider than another, but for its last few digits.
fn is_no_wider(gap: F64, other: F64) -> Bool {
  gap <= (other * (1.0 + 1e-15)).nextafter(F64.infinity())
}

// Checks a fit with no points to spend, one with `spare`, one with a point more, and one with
// enough.
fn expect_rules(trail: [Point], tolerance: F64, marks: [Int], spare: Int) {
  needed = plain.ends_and_marks(trail.size, marks)
  var kept = copy needed, gap = F64.infinity()
  for budget in [needed.size, needed.size + spare, needed.size + spare + 1, Int.max_value()] {
    fit = trails.fit(trail, tolerance, marks, budget)
    expect kept.all(index => fit.indices.has(index)) and fit.indices.size <= budget
    expect is_no_wider(fit.gap, gap)
    (kept, gap) = (fit.indices, fit.gap)
    for at in 1..kept.size { expect kept[at - 1] < kept[at] }
    expect fit.points == kept.map(index => trail[index])
    expect fit.is_tolerance_met == (fit.gap <= tolerance)
    expect exact.is_gap(trail, kept, fit.gap)
    expect_gap_is_met(trail, marks, budget, fit)
  }

  expect kept == slimmed_by_legs(trail, marks, tolerance)
}

// Gives a fit's gap back as the tolerance, both to fit and to slim.
fn expect_gap_is_met(trail: [Point], marks: [Int], budget: Int, fit: Fit) {
  again = trails.fit(trail, fit.gap, marks, budget)
  expect again.is_tolerance_met and again.indices.all(index => fit.indices.has(index))
  expect again.indices == slimmed_by_legs(trail, marks, fit.gap)
}

fn slimmed_by_legs(trail: [Point], marks: [Int], tolerance: F64) -> List<Size> {
  needed = plain.ends_and_marks(trail.size, marks)
  var kept = copy needed.first_items(1)
  for at in 1..needed.size {
    leg = trails.kept_indices(trail[needed[at - 1]..needed[at] + 1], tolerance)
    for offset in leg[1..] { kept.push(needed[at - 1] + offset) }
  }

  kept
}

fn expect_plain(trail: [Point], tolerance: F64, marks: [Int], spare: Int) {
  budget = plain.ends_and_marks(trail.size, marks).size + spare
  fit = trails.fit(trail, tolerance, marks, budget)
  expect fit.indices == plain.fitted_indices(trail, tolerance, marks, budget)
  expect fit.is_tolerance_met == (plain.next_point(trail, fit.indices, tolerance) is none)
}

test "the exact judge notices a gap that's too narrow or too wide" {
  trail = [Point { x: 0.0, y: 0.0 }, Point { x: 5.0, y: 5.0 }, Point { x: 10.0, y: 0.0 }]
  expect exact.is_gap(trail, [0, 2], 5.0) and exact.is_gap(trail, [0, 1, 2], 0.0)
  expect not exact.is_gap(trail, [0, 2], each(0.0, 4.999_999_999_99, 5.000_000_000_01))
  expect not exact.is_gap(trail, [0, 1, 2], 1e-300)
}

test "scribbles on a tiny grid are fitted by the rules" (
  cells: List<(Cell, Cell)>,
  picks: Picks,
  halves: u8,
  spare: u8,
) {
  trail = on_grid(cells)
  (tolerance, marks) = (F64(halves % 8) / 2.0, marks_of(trail, picks))
  expect_plain(trail, tolerance, marks, Int(spare) % (trail.size + 1))
  expect_rules(trail, tolerance, marks, Int(spare) % (trail.size + 1))
}

test "made-up walks are fitted by the rules" (
  kind: walks.Kind,
  size: WalkSize,
  seed: Int,
  picks: Picks,
  quarters: u8,
  spare: u8,
) {
  trail = walks.made_up(kind, size, seed)
  (tolerance, marks) = (F64(quarters % 12) / 4.0, marks_of(trail, picks))
  expect_rules(trail, tolerance, marks, spare % 32)

  millimeters = trail.map(point => Point { x: (point.x * 1e3).round(), y: (point.y * 1e3).round() })
  expect_plain(millimeters, tolerance * 1e3, marks, spare % 32)
}

test "odd trails are fitted by the rules" (seed: Int, size: OddSize, picks: Picks, spare: u8) {
  (trail, tolerance) = oddities.made_up(size, seed)
  expect_rules(trail, tolerance, marks_of(trail, picks), spare)
}

test "coordinates of any size are fitted by the rules" (
  pairs: List<(AnyCoordinate, AnyCoordinate)>,
  tolerance: AnyCoordinate,
  picks: Picks,
  spare: u8,
) {
  trail = pairs.map(((x, y)) => Point { x: x.value(), y: y.value() })
  expect_rules(trail, tolerance.value().abs(), marks_of(trail, picks), spare % 8)
}

// `fit` rescales every leg, but slimming them one by one only rescales the tiny coordinate's.
test "one extreme position doesn't spoil the other legs" (kind: walks.Kind, seed: Int, spare: u8) {
  var trail = walks.made_up(kind, 60, seed)
  trail[25].y = each(1e-300, -1e12)
  expect_rules(trail, 1.0, [20, 30], spare % 16)
}

test "each budget's gap is no wider than the last, and can be met, in any unit" (
  kind: walks.Kind,
  seed: Int,
  picks: Picks,
) {
  trail = scaled(walks.made_up(kind, 40, seed), each(0, -700, -1074))
  marks = marks_of(trail, picks)
  var gap = F64.infinity()
  for budget in plain.ends_and_marks(trail.size, marks).size..=trail.size {
    fit = trails.fit(trail, 0.0, marks, budget)
    expect is_no_wider(fit.gap, gap)
    expect_gap_is_met(trail, marks, budget, fit)
    gap = fit.gap
  }
}

// Tenths aren't exact, so many stretches stray within a last digit of each other, in either order.
test "stretches that are all but tied are fitted by the rules" (
  cells: List<(Cell, Cell)>,
  picks: Picks,
  tenths: u8,
  spare: u8,
) {
  grid = cells.map(((x, y)) => Point { x: F64(x) * 0.1, y: F64(y) * 0.1 })
  power = each(0, -700)
  tolerance = (F64(tenths % 4) * 0.1).ldexp(power)
  expect_rules(scaled(grid, power), tolerance, marks_of(grid, picks), Int(spare) % (grid.size + 1))
}

test "the unit of measure doesn't change a fit" {
  trail = walks.made_up(each(walks.Kind.all), 150, 2)
  (power, budget) = (each(-1000, -541, -280, -120, 17), each(12, 150))
  expected = trails.fit(trail, 1.0, [70, 9], budget)
  expect trails.fit(scaled(trail, power), F64(1.0).ldexp(power), [70, 9], budget)
    == Fit { ..expected, points: scaled(expected.points, power), gap: expected.gap.ldexp(power) }
}

test "the gap agrees with the verdict, even at a tolerance within rounding of it" (seed: Int) {
  trail = walks.made_up(:ramble, 12, seed)
  gap = trails.fit(trail, 0.0, [5], 3).gap
  expect_rules(trail, each(gap.nextafter(0.0), gap, gap.nextafter(1e9)), [5], 0)
}

test "a gap that's too small for any float still misses a tolerance of 0" {
  trail = [Point { x: 0.0, y: 0.0 }, Point { x: 1.0, y: 0.0 }, Point { x: 9.0, y: 1.0 }]
  fit = trails.fit(scaled(trail, -1074), 0.0, [], 2)
  expect not fit.is_tolerance_met and fit.gap == F64.from_bits(1)
}
