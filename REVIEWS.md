# Reviews

## 2027-01-06, at 9fcaba4: no bug found
Tried from an app that imports the package, in optimized builds:
- The step limit ticket's six cases, which all give its answers.
- 171,000 generated cases, a third each for no limit, a step limit and `fit`. The trails had from 0
  to over 130,000 points, with sizes around each change of method. They had ties, loops, laps,
  out-and-backs, stops, and coordinates from the smallest floats up to 1e12. Limits ran from the
  least Int to the greatest, including those next to the trail's size. The tolerance and the gap were
  judged in 128-bit floats. Trails that aren't rescaled were compared with a separate plain version,
  and small whole-number fits with exact fractions. AVX-512 on one core and on four, and AVX2 on
  three, gave the same answers.
- 3,000 trails with bad points planted in them. Each refusal named the right point and reason.
- Times for ten shapes of trail, at 10,000 and 86,400 points, changing one argument at a time.
- An app that says `must not panic`, makes all three calls, and reads its limit, tolerance and budget
  when it runs. It was released, and ran.

### For the owner to decide
README.md or NOTES.md names each of these gaps, so they aren't counted as bugs. The times are from a
busy machine.

1. **A step limit can add more than the ticket's halfway points.** At a tolerance of 5 and a limit of
   2, (0, 0), (10, -4), (20, 4), (30, 0), (40, 0) keeps 0, 1, 2 and 4. SPEC.md's tolerance needs point
   1, and both of the ticket's must-holds still hold. This is the open question in NOTES.md.
2. **Quadratic time doesn't need a regular trail.** Rule 6 in NOTES.md excuses only a perfect zigzag
   or staircase. But a resting receiver that flickers at random among (0, 0), (0, 1), (1, 0) and
   (1, 1) is quadratic too. At a tolerance of 0.5, it took 30 ms for 10,000 points, 2 s for 86,400
   and 26 s for 300,000. To repeat it, start at s = 1, and for each point set
   s = s × 48271 mod 2147483647 and take (s mod 2, s / 2 mod 2). At a tolerance of 5, each took under
   10 ms. Walks of 10,000 points in whole meters, with an hour's stop, averaged 1.3 ms at 0.5, so
   rule 6 held for those. An app that slims strangers' uploads should limit their size, the more so
   as one tiny coordinate slows the worst case: the 86,400 points (i, 10 × (i mod 2)) took 4 s at a
   tolerance of 5, and 28 s with the first x changed to 1e-40.
3. **"Modest whole numbers" can end by about 26,000,** which is 26 m on a grid of millimeters. In
   (0, 0), (26148, 20596), (5350, 25745), (10701, 0), both middle points are exactly 25,745 from the
   segment. At a tolerance of 25,744, `kept_indices` keeps the later one, and so does `fit` at a
   tolerance of 0 with a budget of 3. The plain version's formula rounds the same way, and the
   tolerance still holds.

## 2027-01-07, at 117540f: no bug found
The code is the same as at the last review. Tried from apps that import the package:
- The step limit ticket's six cases, README.md's three examples, the demo, and the order of `fit`'s
  refusals.
- 63,900 generated cases, a third each for no limit, a step limit and `fit`, on up to 131,074 points.
  They had laps, loops, stops, equal spikes at the edges of blocks, jumps to 1e12, and the same trail
  scaled down by as much as 2^900. All matched a plain version in C, with the tolerance and the gap
  judged in 128-bit floats, and whole-number fits in exact fractions. AVX-512 and AVX2 agreed.
- 200 walks slimmed at the same time, by `parallel.map` and by `tasks.map`, with bad and rescaled ones
  among them. The answers were the same with 1, 2, 4 and 16 threads, in JavaScript, and in Wasm, which
  has no tasks.
- Apps that pass or store `simplify` as a function of two arguments. They run unchanged before and
  after the step limit was added.
- An app that says `must not panic`, slims inside `parallel.map`, and looks up heights by the kept
  indices. It was released, and ran.
- Times for twelve kinds of recording, such as track laps, lost fixes and a filter that settles at 0,
  changing one argument at a time. No call took over 7 ms for 10,000 points, or 90 ms for 86,400.

### For the owner to decide
The three gaps above still stand, and I repeated each one's first example. README.md or NOTES.md names
these two as well, so they aren't counted as bugs.

1. **On a noisy straight climb, a step limit can add many times the ticket's points.** This bears on
   the open question in NOTES.md, whose "under 1%" is for the benchmark's walks. Take 10,000 points.
   Start at s = 1, and for each i from 0 set s = s × 48271 mod 2147483647 and take (i, s mod 9 - 4),
   but with y = 0 at both ends. At a tolerance of 5 that keeps 2 points. A limit of 60 keeps 1,771,
   where the ticket's halving gives 257, and a limit of 5,000 keeps 1,881, where it gives 3. With
   s mod 5 - 2 for y, only the halfway points are added. The extra points keep SPEC.md's tolerance,
   but an app can't tell the result's size from its limit.
2. **A `fit` of a million points isn't always done in seconds.** Take (i, 10 × (i mod 2)), with the
   first 10,000 points marked and a tolerance of 0. A budget of 11,001 took 1 s, and 15,001 took 4.3 s,
   so 200,000 would take minutes. Rule 11 in NOTES.md is about recorded walks, and a made-up one took
   0.2 s with those marks and a budget of 200,000.

## 2027-01-07, at 9aecf86: no bug found
The code is still the same. Tried from apps that import the package, and from C through such an app:
- Two million trails aimed at the search that skips blocks, many of them outside what's proved. They
  were lines, rings and all but closed loops, shaken by a few last digits, at sizes up to 1e12. Most
  tolerances were within two last digits of one of the trail's own gaps. With a step limit or without,
  all that aren't rescaled matched a plain version in C, with AVX-512 or AVX2. One in eight was also
  judged in 128-bit floats. Many lay against unreadable memory, and none was read past its ends.
- Half a million fits of those trails, half of them with one tiny coordinate. Each leg matched
  `kept_indices`, and each gap was true. Half a million planted bad points were all named rightly.
- A walk of 150 million points, built from 4,810 known corners. `kept_indices` found just those in
  0.5 s, with 2 bytes of memory a point, and so did `fit`, in 6 s. A step limit matched the plain
  version.
- Calls in a canceled task, past a deadline, on four cores at once, in a `const`, after a fork, and
  after a call that was stopped at its limit of time or memory. No answer changed. Memory stayed level
  over 120,000 calls, with refusals among them.
- Walks read from JSON, a slim trail fitted again, `--dev` and `--min` builds, and the package's own
  release. Times for fifteen kinds of recording, such as pool lengths, mowing and 32-bit positions.

Not tried: ARM, Mac and Windows, whose runtimes aren't installed here.

### For the owner to decide
README.md or NOTES.md names each of these, so they aren't counted as bugs.

1. **One more point in `fit`'s budget can widen the gap many times over.** README.md's example only
   goes from 10 to 12.5, but a walk that retraces itself has no such bound. At a tolerance of 5,
   (0, 0), (1000, 0), (0, 6), (1000, 0) has a gap of 6 with a budget of 2, and of 1,000 with a budget
   of 3. Walk 3 of `from_library` in tests/recordings.stet has gaps of 21.5, 72.6 and 16.9 m with
   budgets of 99, 100 and 101. Of its first 200 walks, 30 are worse with 100 than with 99. The gaps are
   true, but an app that fills its watch may get a far worse trail than one point fewer would give.
2. **A step limit can turn a quick call into a quadratic one.** Make the last review's noisy straight
   climb a million points long. At a tolerance of 5, it takes 3 ms with no limit and 19 ms with a limit
   of 60, but 2.3 s with 100,000 and 12 s with 250,000. At 86,400 points, no limit that I tried took
   over 0.12 s. This also bears on the open question in NOTES.md, since halving alone measures nothing.
   At a tolerance of 1 with no limit, the million take 55 s, which is the first review's gap 2 again.
3. **A fit's gap can't be given back as the tolerance.** It may be a last digit short. With a budget of
   2, (0, 0), (20, 10), (10, 50) has a gap of 17.65045216243656. At that tolerance, `fit` says that it
   wasn't met, and `kept_indices` keeps all three. The same happened to 43 of those 200 walks with a
   budget of 100. An app that does this has to add a little to the gap.
