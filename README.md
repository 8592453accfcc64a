# trails
Slims a recorded walk to the few points that keep its shape, by Douglas-Peucker simplification. The search for the farthest point measures eight points at a time with SIMD.

Add it to your project with `stet add PATH/TO/THIS/FOLDER hiking/trails`, and then:

```stet
import hiking/trails { Point }

fn main() {
  walk = [
    Point { x: 0.0, y: 0.0 },
    Point { x: 50.0, y: 1.0 },
    Point { x: 100.0, y: 0.0 },
    Point { x: 100.0, y: 80.0 },
  ]

  // Prints 0 0, 100 0 and 100 80. The second point is within 5 of the segment that replaces it.
  for point in trails.simplify(walk, 5.0) { Console.print("{point.x} {point.y}") }
}
```

| Call | What it returns |
|-|-|
| `simplify(trail, tolerance)` | The points that are kept, in order |
| `kept_indices(trail, tolerance)` | Their indices, for carrying over times or heights |

- Coordinates are flat, such as meters east and north, so project latitude and longitude first. The tolerance is in the same unit.
- Distance is to the segment, and not the line through it, so the far end of an out-and-back walk survives.
- Both calls fail with `:bad_tolerance` if the tolerance is negative or NaN, and otherwise with `:not_finite(index)` at the first point that has a NaN or an infinite coordinate.

demo/main.stet slims a walk around a lake: `stet build demo/main.stet -o tmp/demo && tmp/demo`.

## Speed
On one core of a Xeon, a thousand made-up walks of about ten thousand points take about a tenth of a second in all, at a tolerance of 5 m. That's over three times as fast as the plain version with AVX-512, and over twice as fast with AVX2. To time them: `stet build bench/thousand_walks.stet -o tmp/bench && tmp/bench`.

Like any classic Douglas-Peucker, it takes quadratic time at worst. A perfect zigzag of ten thousand points takes 30 to 60 ms, and ten times as many would take a hundred times as long.

## What's proved
- The start and the finish always survive, even on a loop.
- The indices that are kept belong to the trail and strictly rise, so no point is invented, repeated or reordered.
- A call fails exactly when the tolerance or a coordinate is bad.
- No input makes a call panic or run forever, as long as there's memory for it.

## What's only tested
- The same points are kept as by the plain version in tests/plain.stet, with ties going to the earlier point. The two are compared on generated trails, and on the thousand walks with real vector instructions. Ties are tried in every pair of lanes.
- Every dropped point is within the tolerance of the segment that replaces it. tests/exact.stet judges that in exact arithmetic, on coordinates of every size, and allows less than 1e-14 of the stretch's size for rounding.
- `simplify` returns the points at `kept_indices`, and a failure names the right problem and point.
- The thousand walks take under five seconds.
