# trails
A day's walk can leave thousands of recorded positions, far more than a map needs. This package slims such a trail to the few points that keep its shape, by the Douglas-Peucker method. It gets through a thousand walks of ten thousand points each in well under a second.

## Adding it to your project
```sh
stet add PATH/TO/THIS/FOLDER hiking/trails
```

**The first `stet add` can take a few minutes,** so let it finish. It then notes that the package "has 5 loops that may not terminate". That note doesn't take the package's proofs into account. Every call is proved to end, and that covers all five loops.

## Slimming a walk
Give `simplify` your points and a *tolerance*, which is how far a dropped point may be from the straight segment that replaces it.

```stet
import hiking/trails { Point }

fn main() {
  walk = [
    Point { x: 0.0, y: 0.0 },
    Point { x: 50.0, y: 1.0 },
    Point { x: 100.0, y: 0.0 },
    Point { x: 100.0, y: 80.0 },
  ]

  // Prints 0 0, 100 0 and 100 80. The second point is only 1 away, so it's dropped.
  for point in trails.simplify(walk, 5.0) { Console.print("{point.x} {point.y}") }
}
```

Put that in your project's src/main.stet, and run it with `stet run src/main.stet`.

Coordinates have to be flat, such as meters east and north, so project latitude and longitude first. The tolerance is in the same unit. Distance is measured to the segment, and not to the line through it, so the far end of an out-and-back walk survives.

`kept_indices` takes the same arguments, and returns the indices of those points. Use it to carry times or heights over to the slim trail.

These calls fail with a `Problem`. It's `:bad_tolerance` if the tolerance is negative or NaN. Otherwise it names the first bad point, as `:not_finite(index)` for a NaN or an infinite coordinate, and else as `:too_large(index)` for one over 1e12 in size.

## Keeping a point every so often
A long straight climb slims to its two ends, which leaves nothing for a height profile. If you give `simplify` or `kept_indices` a *step limit*, the indices of two neighboring kept points never differ by more than that.

```stet
import hiking/trails { Point }

fn main() {
  climb = List.filled_by(11, step => Point { x: 10.0 * F64(step), y: 0.0 })

  // Prints [0, 2, 5, 7, 10]. Without the limit, it would be [0, 10].
  Console.print("{trails.kept_indices(climb, 5.0, step_limit: 4)}")
}
```

Where two neighbors are too far apart, the point halfway between them is kept too, until none are. A limit of 1 or less keeps every point.

**A step limit can add far more than those halfway points,** so it doesn't tell you the result's size. Each one moves the segments beside it, and more points may then be needed to stay within the tolerance. At a tolerance of 5, a climb of 10,000 points that wobbles by up to 4 on either side keeps 2 points with no limit, and 1,881 with a limit of 5,000.

## Fitting a walk to a budget
Use `fit` when there's only room for so many points, which is your *budget*. You can also give *marks*, which are the indices of points that have to be kept. This watch holds four points, and the trail has to pass through the summit.

```stet
import hiking/trails { Point }

fn main() {
  walk = [
    Point { x: 0.0, y: 0.0 },
    Point { x: 25.0, y: -4.0 },
    Point { x: 50.0, y: 4.0 },  // The summit
    Point { x: 100.0, y: 0.0 },
    Point { x: 100.0, y: 80.0 },
  ]

  // Prints 0 0, 50 4, 100 0 and 100 80, and then "off by up to 6.0 m".
  fit = trails.fit(walk, 5.0, marks: [2], budget: 4)
  for point in fit.points { Console.print("{point.x} {point.y}") }
  if not fit.is_tolerance_met { Console.print("off by up to {fit.gap.to_fixed(1)} m") }
}
```

The result has the kept `points` and their `indices`. Its `gap` is how far the farthest dropped point is from the segment that replaces it, or 0 if none was dropped. `is_tolerance_met` is false if the budget was too small for your tolerance, which isn't a failure.

Marks may come in any order, repeat, or name an end, and each point counts once against the budget. Pass `[]` if you have none.

`fit` begins with the start, the finish and the marks. It adds the farthest dropped point again and again, until the tolerance is met or the budget is full. One more point can leave others farther off, so of all the trails on that way, you get the one with the narrowest gap, or with the most points among equal gaps. **A fit may leave some budget unspent, even if it misses the tolerance.**

`fit` fails with a `FitProblem`, which has the three cases above. After those come `:bad_mark(mark)` for the first mark that isn't an index of the trail, and last `:small_budget(needed)` if the ends and marks alone are over the budget. It takes no step limit.

## Limits
**A coordinate can be up to 1e12 in size,** of either sign, and as small as you like. So remove any huge number that your receiver uses for "no fix", such as -3.4e38. A *tiny* coordinate is one that's under 1e-30 in size and isn't 0. It makes a trail slower to slim, and a walk of ten thousand points then takes 1 to 4 ms.

**Rounding can break a tie.** Of two points that are exactly as far from a segment, the earlier is kept. You can be sure of that on a trail of whole numbers that spans up to 9,741 along each axis, wherever it lies. On any other trail, rounding may favor the later point.

**Some trails take quadratic time,** which means that ten times the points take a hundred times as long. An app that takes strangers' uploads should limit their size. These are the slow trails that we know of:
- A regular zigzag or staircase is slow to slim or to fit. Slimming a zigzag of 86,400 points, which is a day's recording, takes about 3 s, or 28 s if it has one tiny coordinate.
- A resting receiver that flickers by more than the tolerance takes about 2 s for as many points.
- A noisy straight climb of a million points takes 3 ms with no step limit, but about 12 s with a limit of 250,000.

**Slimming a trail of 2,048 points or more uses your idle cores.** The threads add about 1 MB to your program's file. To keep it to one core, set `STET_CORES=1` in its environment.

## What's proved
Stet's prover has checked these for every input:
- Every call ends, and none panics unless memory runs out.
- A call fails exactly as this page says, and names the right point, mark or count.
- The start and the finish survive, even on a loop. No point is invented, repeated or reordered, and the points that you get are the ones at the indices.
- A step limit of 1 or more is always met, and a lower one keeps every point. A limit keeps every point that's kept without it, and adds none if no neighbors were too far apart.
- `fit` keeps every marked point, and never goes over the budget. With a budget as large as the trail, it always says that the tolerance was met.

The next rules are proved for any trail that *fits a map*, as a real recording in meters should. That means each coordinate is 0 or between 1e-30 and 1e10 in size, and any two positions are either the same or at least 1e-9 apart along an axis.
- Every dropped point is within the tolerance of the segment that replaces it, unless `fit` says that the tolerance wasn't met. The proof allows for rounding, by about 3 nanometers if the point and the segment lie within a kilometer of the segment's start.
- `simplify` measures many points at once, but it keeps exactly the points that measuring them one by one would. A step limit adds its halfway points, slims the pieces between them in the same way, and adds nothing else.
- `fit` chooses its points as this page says, going by the distances that the package works out. It only misses the tolerance after it has tried the whole budget, and a larger budget only adds points.
- `fit` says that the tolerance was met exactly if measuring one by one finds no dropped point beyond it. From each mark or end to the next, it then has the points that `simplify` keeps of that part alone.
- No dropped point is farther than a fit's gap, with the same allowance for rounding. The gap is within the tolerance exactly if that was met.
- You can store a fit's gap as that walk's tolerance. With the same marks and budget it's then met, and no point is kept that the first fit dropped.

The proofs are about the source code. They assume that the compiler's vector instructions and parallel loops give the same results as a plain loop.

## What's only tested
- The rules for a trail that fits a map also hold on the other trails that are accepted. The tests judge the tolerance and the gap in exact arithmetic, on coordinates of every size.
- The package's formula for distance picks the truly farthest point, keeps none without need, and finds true ties on whole numbers. The proofs measure one by one with a copy of that formula, so the tests also compare the package with a textbook version, at full size and on several cores.
- When `fit` compares points on different segments, the truly farther one wins.
- Some dropped point is as far as a fit's gap, and a larger budget never widens the gap, but for its last few digits.
- A thousand made-up walks take under five seconds to slim or to fit, and so does fitting one of a million points. A sample of such walks fits a map.
- An app that says `must not panic` can be released with this package, which can add a few minutes to its first proof.

To work on the package itself, start with AGENTS.md.
