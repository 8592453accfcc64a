# trails
Slims a recorded walk to the few points that keep its shape, by Douglas-Peucker simplification. The search for the farthest point measures eight points at a time with SIMD.

Add it to your project with `stet add PATH/TO/THIS/FOLDER hiking/trails`, and then:

```stet
import hiking/trails { Point }

fn main() {
  walk = [
    Point { x: 0.0, y: 0.0 },
    Point { x: 50.0, y: 1.0 },
    Point { x: 100.0, y: 0.0 },
    Point { x: 100.0, y: 80.0 },
  ]

  // Prints 0 0, 100 0 and 100 80. The second point is within 5 of the segment that replaces it.
  for point in trails.simplify(walk, 5.0) { Console.print("{point.x} {point.y}") }
}
```

| Call | What it returns |
|-|-|
| `simplify(trail, tolerance)` | The points that are kept, in order |
| `kept_indices(trail, tolerance)` | Their indices, for carrying over times or heights |
| Either of those, with `step_limit: n` | The same, with points added so that no neighbors are more than `n` steps apart. See below |
| `fit(trail, tolerance, marks, budget)` | At most `budget` points, which include every marked one. See below |

- Coordinates are flat, such as meters east and north, so project latitude and longitude first. The tolerance is in the same unit.
- Distance is to the segment, and not the line through it, so the far end of an out-and-back walk survives.
- A coordinate can be up to 1e12 in size, of either sign, and as small as you like. So a huge number that means "no fix", such as -3.4e38, is refused. The tolerance has no upper limit.
- Of two points that are exactly as far, the earlier is kept, but **rounding can break a tie.** A trail of whole numbers is sure of true ties if it spans up to 9,741 along each axis, wherever it lies. One that spans about 26,000 isn't: at a tolerance of 25,744, (0, 0), (26148, 20596), (5350, 25745), (10701, 0) keeps the later of its two middle points.
- Every call fails with `:bad_tolerance` if the tolerance is negative or NaN. Otherwise it names the first bad point, with `:not_finite(index)` if it has a NaN or an infinite coordinate, and else with `:too_large(index)` if it has one over 1e12 in size.

demo/main.stet slims a walk around a lake: `stet build demo/main.stet -o tmp/demo && tmp/demo`.

## Keeping a point every so often
A long straight climb slims to its two ends, which leaves nothing for a height profile. Give `simplify` or `kept_indices` a step limit:

```stet
import hiking/trails { Point }

fn main() {
  climb = List.filled_by(11, step => Point { x: 10.0 * F64(step), y: 0.0 })

  // Prints [0, 2, 5, 7, 10]. Without the limit, it would be [0, 10].
  Console.print("{trails.kept_indices(climb, 5.0, step_limit: 4)}")
}
```

- The steps between two points are the difference of their indices, so they count even while the walker stands still.
- A limit only adds points. Where two neighbors are more steps apart than the limit, the point halfway between them is kept, or the earlier of two, until none are.
- **The tolerance still holds.** A halfway point moves the segments on either side, which can leave a dropped point beyond the tolerance. Such a stretch is slimmed again once the halving is done. So at 5 with a limit of 2, (0, 0), (10, -4), (20, 4), (30, 0), (40, 0) keeps point 1 as well as 0, 2 and 4.
- **On a noisy straight stretch, that can add far more than the halfway points,** so the limit doesn't tell you the result's size. At 5, a climb of 10,000 points that wobbles by up to 4 on either side keeps 2 with no limit, and 1,881 with a limit of 5,000.
- A limit of 1 or less keeps every point, and a huge one is the same as none. `fit` takes no limit.

## Fitting a marked walk to a watch
This watch holds four points, and the slim trail has to pass through the summit.

```stet
import hiking/trails { Point }

fn main() {
  walk = [
    Point { x: 0.0, y: 0.0 },
    Point { x: 25.0, y: -4.0 },
    Point { x: 50.0, y: 4.0 },  // The summit
    Point { x: 100.0, y: 0.0 },
    Point { x: 100.0, y: 80.0 },
  ]

  // Prints 0 0, 50 4, 100 0 and 100 80, and then "off by up to 6.0 m".
  fit = trails.fit(walk, 5.0, marks: [2], budget: 4)
  for point in fit.points { Console.print("{point.x} {point.y}") }
  if not fit.is_tolerance_met { Console.print("off by up to {fit.gap.to_fixed(1)} m") }
}
```

| The result's field | What it holds |
|-|-|
| `indices`, `points` | The indices that are kept, in rising order, and their points |
| `is_tolerance_met` | Whether every dropped point is within the tolerance. If not, the budget was too small, which isn't a failure |
| `gap` | How far the farthest dropped point is from the segment that replaces it, or 0 if none is dropped |

- Marks are indices into the trail, or `[]` for none. They may come in any order, repeat, or name an end. The start, the finish and the marks are always kept, and each index counts once against the budget.
- Then the farthest dropped point is taken, or the earliest of a tie, until none is beyond the tolerance or the budget is full. Spare budget isn't spent, and a huge budget costs nothing extra.
- One more point moves the segments on either side, which can leave others farther off. So of all the trails on that way, beginning with just the ends and marks, you get the one with the narrowest gap, or with the most points among equal gaps. **A fit that misses its tolerance may leave budget unspent.** At 5 with a budget of 3, (0, 0), (1000, 0), (0, 6), (1000, 0) keeps two points with a gap of 6, since the third would make it 1,000.
- A larger budget only adds points, and never widens the gap, allowing for float rounding.
- The gap can be stored as the walk's tolerance. With the same marks and budget it's then met, and no point is kept that the first fit dropped. Without marks, `simplify` keeps no such point either.
- With budget enough, it keeps what `kept_indices` keeps of each *leg*, which runs from one mark or end to the next.
- It fails with a `FitProblem`, which has the three cases of the other calls' `Problem`. After those come `:bad_mark(mark)`, for the first mark that isn't an index of the trail, and last `:small_budget(needed)`, if the ends and marks don't fit.

## Speed
bench/library.stet slims a thousand recorded walks of about ten thousand points, each at 1, 5 and 25 m. On a Xeon, those 3,000 calls take:

| Cores | With AVX-512 | With AVX2 |
|-|-|-|
| 4 | 90 ms | 115 ms |
| 1 | 180 ms | 245 ms |

To time them: `stet build bench/library.stet -o tmp/bench && tmp/bench`.

- A trail of 2,048 points or more is shared between idle cores, with the same result on any number. That uses more processor time in all, since the threads spin for a moment between calls. `STET_CORES=1` keeps a program to one core.
- Besides its result, a call on a long trail needs about 4 bytes for each point. A program that imports the package gets Stet's threaded runtime, which adds about 1 MB to its file. It also adds about 5% to the memory of that benchmark, which is 185 MB with its walks.
- A trail of 50 points takes 0.1 to 1.6 microseconds.
- A trail with a coordinate that's under 1e-30 in size, and not 0, is *rescaled* a stretch at a time, on one core. A walk of ten thousand points then takes 1 to 4 ms, and at least 16 bytes for each point.
- Like any classic Douglas-Peucker, it takes quadratic time at worst, so ten times the points can take a hundred times as long. That doesn't need a regular trail. **An app that takes strangers' uploads should limit their size.**
  - A perfect zigzag or staircase of ten thousand points takes 25 to 50 ms.
  - A resting receiver that flickers by more than the tolerance takes about 2 s for a day's 86,400 points, if it jumps among the corners of a 1 m square and the tolerance is 0.5.
  - A huge step limit on a long noisy stretch can do it too. A straight climb of a million points takes 3 ms with no limit, and about 12 s with a limit of 250,000.
  - One tiny coordinate makes it slower still, since the trail is then rescaled. A zigzag of 86,400 points goes from about 3 s to 28 s.

A step limit's points are added on one core, and bench/limits.stet times that. At 5 m with a limit of 60, those thousand walks take 75 ms in all, and a walk of a million points under 10 ms. Such a call also needs memory for lists of the kept indices, at 8 bytes each.

`fit` uses one core, and bench/fits.stet times it at a tolerance of 0. Those thousand walks take 0.35 s, each with 20 marks and a budget of 500. A walk of a million points takes 0.3 s, with 10,000 marks and a budget of 200,000. Rescaled, they take 1 s and 0.4 s. Where the time is quadratic, as on a perfect zigzag, each point that's taken can cost a search of its whole leg, which is about 1 ms for a leg of a million points.

## How it works
Every choice of a stretch's farthest point is made by the one formula in geometry.stet, which scale.stet works out in stages for a rescaled trail. `fit` chooses between stretches by distance.stet. The rest only decides what to measure, and when.

| File | Its job |
|-|-|
| search.stet | Finds a stretch's farthest point. Each lane remembers its own, and they're compared at the end |
| outline.stet | Bounds each block of 16 points, so that a long search skips the blocks that can't win |
| sections.stet | Cuts the trail at kept points into sections, for several cores |
| rounds.stet | Slims one section, searching its longer stretches in rounds |
| short.stet, batch.stet | Queue the stretches of up to 24 steps, and search eight at once, with two lanes each |
| stepwise.stet, scale.stet | Slim a trail of under 128 points, or one with tiny coordinates, a stretch at a time. stepwise.stet also adds a step limit's points |
| fitting.stet | Queues each stretch's farthest point for `fit`, takes the farthest of them first, and goes back to the narrowest trail |
| distance.stet | Ranks distances from different segments, so that they don't vanish and a true tie stays one |
| model.stet | Douglas-Peucker a point at a time, which claims compare the rest with. It isn't built |
| proofs/ | Lemmas. The margin's are in margin.stet, which rests on geometry.stet, blends.stet and lengths.stet. range.stet shows that a block's bounds let no point over 1e12 through. fitting.stet, growth.stet, narrowest.stet, legs.stet and refit.stet are about `fit` |

## What's proved
These hold for `simplify` and `kept_indices`, on every trail and tolerance, with any step limit or none:
- No call panics, unless memory runs out, and every call ends.
- A call fails exactly if the tolerance is negative or NaN, or a coordinate isn't finite or is over 1e12 in size. It names a bad tolerance first, and otherwise the first bad point, as `:not_finite` if either coordinate isn't finite and else as `:too_large`.
- The start and the finish survive, even on a loop.
- The indices that are kept belong to the trail and strictly rise, so no point is invented, repeated or reordered.
- `simplify` returns exactly the points at `kept_indices`.
- With a step limit of 1 or more, no two neighbors are more steps apart than that. One of 1 or less keeps every point.
- A step limit keeps every point that's kept without it, and adds none if no neighbors were too far apart.

These are proved for a trail that *fits a map*. That means each coordinate is 0 or between 1e-30 and 1e10 in size, and any two positions are either the same or at least 1e-9 apart along an axis. These limits are the proofs' own, so a trail can be accepted and still be outside them.
- Every dropped point is within the tolerance of the segment that replaces it. The proof allows a little for rounding: about 3 nanometers at most, if the point and the whole segment lie within a kilometer of the segment's start. `is_within` in geometry.stet has the exact allowance.
- Without a step limit, the points that are kept are exactly those that measuring one by one keeps, with ties going to the earlier point. Measuring several at once and skipping blocks never change the answer.
- A step limit halves each *stretch*, from one kept point to the next, until it's within the limit. It then slims each piece by itself, and adds no other point.

These hold for `fit`, on every input:
- It ends, and doesn't panic unless memory runs out.
- It fails exactly if the other calls would, a mark isn't an index, or the budget is too small for the ends and marks. It names the first of those problems, with the right index, mark or count.
- The start, the finish and every marked point survive. The indices strictly rise, and the points are the ones at them.
- It never keeps more points than the budget. With a budget as large as the trail, it always says that it was met.

These are proved for `fit` on a trail that fits a map:
- Each point that's taken is the farthest in its stretch. Between stretches, the greatest distance that the package works out wins, or the earliest of a tie. That those distances are right is only tested.
- Of the trails on that way, the one that's returned is the narrowest by those distances, or has the most points among equals. One that meets the tolerance always wins.
- A larger budget only adds points.
- It says that the tolerance was met exactly if measuring one by one finds no dropped point beyond it. Every dropped point is then within the tolerance, with the same allowance for rounding, and each leg has exactly the points that `kept_indices` keeps of that leg by itself.
- It only misses the tolerance after it has taken points up to the whole budget.
- No dropped point is farther than the gap, with that allowance for rounding. The gap is within the tolerance exactly if that was met.
- Fitting the same trail, marks and budget with the gap as the tolerance meets it, and keeps no point that the first fit dropped.

In these rules, "measuring one by one", "farthest" and "tie" go by model.stet, which has a copy of the package's own formula for distance. That a dropped point is within the tolerance is proved apart from that formula. But that the formula picks the truly farthest point, and keeps none without need, is only tested. It also rounds: of two points that are exactly as far, it can favor the later, unless the trail is of whole numbers and spans up to 9,741 along each axis.

The proofs are about the source. They assume that the compiler's vector code and Stet's parallel loops give a plain loop's results.

## What's only tested
- That the rules for a trail that fits a map, such as the tolerance, hold on other accepted trails too. Those have a coordinate over 1e10 in size, a tiny one that calls for rescaling, or two positions that differ by under 1e-9. Telling which trails need rescaling is only tested too. tests/exact.stet judges the tolerance in exact arithmetic, on coordinates of every size up to the limit, and allows less than 1e-14 of the stretch's size for rounding, which is never more than 0.015. outline.tests compares the search that skips blocks with the one that measures every point, on coordinates from about 1e-27 to 1e12.
- That model.stet keeps the points that a textbook would. tests/plain.stet is a plain version that's written apart from model.stet. The package is compared with it on generated trails, and on full-size walks and odd trails with real vector instructions and threads. Step limits are compared with it on generated trails and full-size walks.
- That some dropped point is as far as `fit`'s gap, and that a larger budget never gives a wider one, but for its last few digits. tests/exact.stet judges the gap from both sides, on coordinates of every size, and each of those gaps is given back as the tolerance.
- That when `fit` chooses between stretches, the truly greater distance wins, and a tie is a true tie. On whole numbers, `fit` is compared with a plain version that ranks stretches in exact arithmetic. distance.tests tries ties on segments up to 1e7 long.
- That the formula is exact on whole numbers that span up to 9,741. geometry.stet says why, and geometry.tests tries it.
- That made-up recordings, in meters on a map grid, fit a map.
- A thousand made-up walks take under five seconds to slim, with a step limit or without, or to fit, and so does fitting one of a million points.
- That an app that says `must not panic` can be released with this package, which can add a few minutes to its first proof. slow/app_never_panics.sh releases one that slims, one that gives a step limit, and one that fits. The gate doesn't run it, so run it after you change a proof.
