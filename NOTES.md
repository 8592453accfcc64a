# Notes

## Rules that must always hold
Rules 2 and 3 are about `simplify` and `kept_indices`. For `fit`, rules 8 and 9 take their place, and
rule 10 adds to the refusals of rule 5. With a step limit, which `fit` doesn't take, the plain
version of rule 3 follows rules 12 to 14 too.

1. My trail still starts and finishes where I did, even on a loop that ends where it began.
2. On any trail that's accepted, no dropped point is farther than my tolerance from the segment that
   replaces it, allowing for float rounding.
3. On any trail that's accepted, I get exactly the points that the plain version keeps by measuring
   one by one, and a tie goes to the earlier point. That holds on any processor, and any number of
   cores. The one exception is for numbers so small that the plain version's squares vanish.
4. The slim trail has only points that I recorded, in the order that I walked them, and none twice.
5. A trail is refused exactly if its tolerance is negative or NaN, or it has a position that isn't
   finite or has a coordinate over 1e12 in size. I'm told of a bad tolerance first, and otherwise of
   the first such position. No input makes a call panic or hang, so an app that says
   `must not panic` can be released with this.
6. A thousand recorded walks of about ten thousand points each take seconds at most. Some trails
   may take quadratic time, so long as README.md names them: a regular zigzag or staircase, a resting
   receiver that flickers by more than the tolerance, and a long noisy stretch with a huge step limit.
   A tiny coordinate makes them slower still, so an app should limit the size of strangers' uploads.
7. When I fit a walk to a budget, my start, my finish and every point that I marked survive, and I
   never get more points than my budget. A larger budget only adds points, and never widens the gap,
   allowing for float rounding.
8. The gap is true, allowing for float rounding: no dropped point is farther, and one is that far if
   any was dropped. I'm told that the tolerance was met exactly when it was, and the gap is within
   the tolerance just then. If I fit the same trail, marks and budget again with the gap as my
   tolerance, it's met, and keeps no point that the first fit dropped.
9. With budget enough, I get exactly the points that `kept_indices` keeps on each leg between
   neighboring marks and ends.
10. `fit` refuses what rule 5 does, in the same order and words. Next it refuses the first mark in my
    list that isn't an index of the trail, and last a budget too small for the ends and marks.
11. `fit` gives the same result on any processor and any number of cores. A thousand recorded walks of
    about ten thousand points, each with 20 marks, a tolerance of 0 and a budget of 500, take seconds
    at most. So does one of a million points, with 10,000 marks and a budget of 200,000.
12. With a step limit of 1 or more, no two neighboring kept points are more steps apart than my
    limit, even while I stand still. A limit of 1 or less keeps every point. No limit is refused.
13. A step limit only adds points. If no neighbors were too far apart without it, it adds none.
14. Between neighbors that are too far apart, the point halfway by index is kept, or the earlier of
    two, until none are. Only then is each new stretch slimmed by itself, for rule 2. So where the
    halfway points leave every dropped point within the tolerance, they're all that's added. On a
    noisy straight stretch, rule 2 can add far more than those.
15. A thousand recorded walks of about ten thousand points, at 5 m with a step limit of 60, take
    seconds at most.

## Other rules
- An accepted trail of two points or fewer comes back as it is, even if it's empty or its points are
  equal.
- An infinite tolerance is allowed, and keeps just the start and the finish.
- A point exactly at the tolerance is dropped, unless rounding tips it over. A tolerance of 0 still
  drops points that lie on the segment.
- The plain version compares squared distances times the segment's squared length. That needs no
  division, so a tie is a true tie on a trail of whole numbers that spans up to 9,741 along each
  axis. On any other trail, rounding may break a tie.
- `fit` asks whether a point is beyond the tolerance just as the plain version does. Where rounding
  makes the gap disagree, the gap gives way. It's raised by a few last digits until the kept points
  meet it, and it's lowered to a tolerance that was met, or raised just over one that wasn't.
- `fit` compares the gaps of the trails on its way with more digits than a float has. So of two gaps
  that print alike, the narrower can still win with fewer points.
- A negative mark is a bad mark, and a negative budget is too small, even for an empty trail.
