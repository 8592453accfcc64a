// Checks the rules in NOTES.md for a step limit, on made-up walks.

import trails { Point }
import ./exact
import ./oddities
import ./plain
import ./recordings
import ./shapes { Cell, on_grid, scaled }
import ./walks

type WalkSize = Int where 0 <= it <= 300
type Limit = Int where -1 <= it <= 40

fn expect_rules(trail: [Point], tolerance: F64, step_limit: Int) {
  kept = trails.kept_indices(trail, tolerance, step_limit)
  expect kept == plain.limited_indices(trail, tolerance, step_limit)
  expect trails.simplify(trail, tolerance, step_limit) == kept.map(index => trail[index])
  expect exact.first_stray(trail, kept, tolerance) is none
  for at in 1..kept.size { expect 1 <= kept[at] - kept[at - 1] <= max(step_limit, 1) }
  expect Set.of(kept).has_all(Set.of(trails.kept_indices(trail, tolerance)))
}

test "made-up walks keep a limit's rules" (
  kind: walks.Kind,
  size: WalkSize,
  seed: Int,
  quarters: u8,
  step_limit: Limit,
) {
  expect_rules(walks.made_up(kind, size, seed), F64(quarters % 32) / 4.0, step_limit)
}

test "scribbles on a tiny grid keep a limit's rules" (cells: List<(Cell, Cell)>, halves: u8) {
  trail = on_grid(cells)
  for step_limit in 2..=5 { expect_rules(trail, F64(halves % 12) / 2.0, step_limit) }
}

test "odd trails keep a limit's rules" (seed: Int, size: WalkSize, step_limit: Limit) {
  (trail, tolerance) = oddities.made_up(size, seed)
  expect_rules(trail, tolerance, step_limit)
}

test "recorded walks keep a limit's rules" {
  expect_rules(recordings.recorded(each(recordings.Route.all), 3_000, 1), 5.0, 60)
}

test "a limit adds points exactly if it's under the longest stretch" (
  kind: walks.Kind,
  size: WalkSize,
  seed: Int,
) {
  trail = walks.made_up(kind, size, seed)
  unlimited = trails.kept_indices(trail, 2.0)
  var longest = 0
  for at in 1..unlimited.size { longest = max(longest, unlimited[at] - unlimited[at - 1]) }
  expect trails.kept_indices(trail, 2.0, step_limit: longest) == unlimited
  if longest > 1 {
    expect trails.kept_indices(trail, 2.0, step_limit: longest - 1).size > unlimited.size
  }
}

test "the unit of measure doesn't change what a limit keeps" {
  trail = walks.made_up(each(walks.Kind.all), 300, 2)
  power = each(-1000, -280, 17)
  expected = plain.limited_indices(trail, 2.0, 12)
  expect trails.kept_indices(scaled(trail, power), F64(2.0).ldexp(power), step_limit: 12)
    == expected
}
