# trails
Slims a recorded walk to the few points that keep its shape, by Douglas-Peucker simplification. The search for the farthest point measures eight points at a time with SIMD.

Add it to your project with `stet add PATH/TO/THIS/FOLDER hiking/trails`, and then:

```stet
import hiking/trails { Point }

fn main() {
  walk = [
    Point { x: 0.0, y: 0.0 },
    Point { x: 50.0, y: 1.0 },
    Point { x: 100.0, y: 0.0 },
    Point { x: 100.0, y: 80.0 },
  ]

  // Prints 0 0, 100 0 and 100 80. The second point is within 5 of the segment that replaces it.
  for point in trails.simplify(walk, 5.0) { Console.print("{point.x} {point.y}") }
}
```

| Call | What it returns |
|-|-|
| `simplify(trail, tolerance)` | The points that are kept, in order |
| `kept_indices(trail, tolerance)` | Their indices, for carrying over times or heights |

- Coordinates are flat, such as meters east and north, so project latitude and longitude first. The tolerance is in the same unit.
- Distance is to the segment, and not the line through it, so the far end of an out-and-back walk survives.
- A coordinate can be up to 1e12 in size, of either sign, and as small as you like. So a huge number that means "no fix", such as -3.4e38, is refused. The tolerance has no upper limit.
- Both calls fail with `:bad_tolerance` if the tolerance is negative or NaN. Otherwise they name the first bad point, with `:not_finite(index)` if it has a NaN or an infinite coordinate, and else with `:too_large(index)` if it has one over 1e12 in size.

demo/main.stet slims a walk around a lake: `stet build demo/main.stet -o tmp/demo && tmp/demo`.

## Speed
bench/library.stet slims a thousand recorded walks of about ten thousand points, each at 1, 5 and 25 m. On a Xeon, those 3,000 calls take:

| Cores | With AVX-512 | With AVX2 |
|-|-|-|
| 4 | 90 ms | 115 ms |
| 1 | 180 ms | 245 ms |

To time them: `stet build bench/library.stet -o tmp/bench && tmp/bench`.

- A trail of 2,048 points or more is shared between idle cores, with the same result on any number. That uses more processor time in all, since the threads spin for a moment between calls. `STET_CORES=1` keeps a program to one core.
- Besides its result, a call on a long trail needs about 4 bytes for each point. A program that imports the package gets Stet's threaded runtime, which adds about 1 MB to its file. It also adds about 5% to the memory of that benchmark, which is 185 MB with its walks.
- A trail of 50 points takes 0.1 to 1.6 microseconds.
- A trail with a coordinate that's under 1e-30 in size, and not 0, is *rescaled* a stretch at a time, on one core. A walk of ten thousand points then takes 1 to 4 ms, and at least 16 bytes for each point.
- Like any classic Douglas-Peucker, it takes quadratic time at worst. A perfect zigzag or staircase of ten thousand points takes 25 to 50 ms, and ten times as many would take a hundred times as long.

## How it works
Every choice of a point is made by the one formula in geometry.stet, which scale.stet works out in stages for a rescaled trail. The rest only decides what to measure, and when.

| File | Its job |
|-|-|
| search.stet | Finds a stretch's farthest point. Each lane remembers its own, and they're compared at the end |
| outline.stet | Bounds each block of 16 points, so that a long search skips the blocks that can't win |
| sections.stet | Cuts the trail at kept points into sections, for several cores |
| rounds.stet | Slims one section, searching its longer stretches in rounds |
| short.stet, batch.stet | Queue the stretches of up to 24 steps, and search eight at once, with two lanes each |
| stepwise.stet, scale.stet | Slim a trail of under 128 points, or one with tiny coordinates, a stretch at a time |
| model.stet | Douglas-Peucker a point at a time, which claims compare the rest with. It isn't built |
| proofs/ | Lemmas. The margin's are in margin.stet, which rests on geometry.stet, blends.stet and lengths.stet. range.stet shows that a block's bounds let no point over 1e12 through |

## What's proved
These hold for both calls, on every trail and tolerance:
- No call panics, unless memory runs out, and every call ends. An app that says `must not panic` can be released with this package, which adds a few minutes to its first proof.
- A call fails exactly if the tolerance is negative or NaN, or a coordinate isn't finite or is over 1e12 in size. It names a bad tolerance first, and otherwise the first bad point, as `:not_finite` if either coordinate isn't finite and else as `:too_large`.
- The start and the finish survive, even on a loop.
- The indices that are kept belong to the trail and strictly rise, so no point is invented, repeated or reordered.
- `simplify` returns exactly the points at `kept_indices`.
- A section's offsets fit in 16 bits, and a search's split lies inside its stretch.
- The row search and the batch search find the point with the highest score, and the earliest of a tie.

These are proved for a trail that *fits a map*. That means each coordinate is 0 or between 1e-30 and 1e10 in size, and any two positions are either the same or at least 1e-9 apart along an axis. These limits are the proofs' own, so a trail can be accepted and still be outside them.
- Every dropped point is within the tolerance of the segment that replaces it. The claim measures a plain distance, and not the package's score. For rounding, it allows 1e-20, plus 1e-12 of how far the point and the segment's end are from the segment's start, added up along both axes.
- The points that are kept are exactly those that model.stet keeps by measuring one by one, with ties going to the earlier point.
- The long search finds that same point, so the outline's margin never lets rounding hide it.

The proofs are about the source. They assume that the compiler's vector code and Stet's parallel loops give a plain loop's results.

## What's only tested
- The last three rules, on a trail that's accepted but doesn't fit a map. That includes one with a coordinate between 1e10 and 1e12, every trail that's rescaled, and telling which trails have to be. tests/exact.stet judges the tolerance in exact arithmetic, on coordinates of every size up to the limit, and allows less than 1e-14 of the stretch's size for rounding, which is never more than 0.015. outline.tests compares the long search with the row search from about 1e-27 to 1e12.
- That the point with the highest score is the one that a textbook would keep. tests/plain.stet is a plain version that's written apart from model.stet. The package is compared with it on generated trails, and on full-size walks and odd trails with real vector instructions and threads.
- That made-up recordings, in meters on a map grid, fit a map.
- A thousand made-up walks take under five seconds.
- That an app can use the proof that no call panics. slow/app_never_panics.sh releases one. The gate doesn't run it, so run it after you change a proof.
