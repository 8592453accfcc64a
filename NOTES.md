# Notes

## Rules that must always hold

### For all three calls
1. My slim trail starts and finishes where I did, even on a loop that ends where it began.
2. It has only points that I recorded, in the order that I walked them, and none twice.
3. I get the same result on any processor, and with any number of cores.
4. A call is refused exactly if it has one of these problems, and I'm told of the first on this list:
   - a tolerance that's negative or NaN;
   - the first position that isn't finite, or has a coordinate over 1e12 in size;
   - for `fit`, the first mark in my list that isn't an index of the trail;
   - for `fit`, a budget that's too small for the ends and marks.
5. No input makes a call panic or hang, so an app that says `must not panic` can be released with
   this package.
6. A thousand recorded walks of about ten thousand points each take seconds at most: to slim, to slim
   at 5 m with a step limit of 60, or to fit with 20 marks, a tolerance of 0 and a budget of 500. So
   does fitting one walk of a million points, with 10,000 marks and a budget of 200,000. Some trails
   may take quadratic time, so long as README.md names them.

### For `simplify` and `kept_indices`
7. No dropped point is farther than my tolerance from the segment that replaces it, allowing for
   float rounding. That holds with a step limit too.
8. I get exactly the points that the plain version keeps by measuring one by one, and a tie goes to
   the earlier point. With a step limit, the plain version follows rules 9 and 10 too. The one
   exception is for numbers so small that the plain version's squares vanish.
9. With a step limit of 1 or more, no two neighboring kept points are more steps apart than my limit,
   even while I stand still. A limit of 1 or less keeps every point.
10. A step limit only adds points, and only between neighbors that are too far apart. The point
    halfway between them by index is kept, or the earlier of two, until none are too far apart. Only
    then is each new stretch slimmed by itself, for rule 7, and no other point is added.

### For `fit`
11. Every point that I marked survives, and I never get more points than my budget.
12. A larger budget only adds points, and never widens the gap, allowing for float rounding.
13. The gap is true, allowing for float rounding: no dropped point is farther, and one is that far if
    any was dropped. I'm told that the tolerance was met exactly when it was, and the gap is within
    the tolerance just then.
14. If I fit the same trail, marks and budget again with the gap as my tolerance, it's met, and keeps
    no point that the first fit dropped.
15. With budget enough, I get exactly the points that `kept_indices` keeps on each leg between
    neighboring marks and ends.

## Other rules
- In all three calls, a point exactly at the tolerance is dropped, unless rounding tips it over. A
  tolerance of 0 still drops points that lie on the segment, and negative zero works as 0.
- In all three calls, an infinite tolerance is allowed, and no point is beyond it.
- `fit` takes the earliest of several points that are equally far. It asks whether a point is beyond
  the tolerance just as the plain version does. Where rounding makes the gap disagree, the gap gives
  way. It's raised by a few last digits until the kept points meet it, and it's lowered to a
  tolerance that was met, or raised just over one that wasn't.
- `fit` compares the gaps of the trails on its way with more digits than a float has. So of two gaps
  that print alike, the narrower can still win with fewer points.
- If a `fit` has no marks, `simplify` at its gap keeps no point that the fit dropped.
- A huge step limit is the same as none, and a huge budget for `fit` costs nothing extra.
- `fit` accepts an empty trail with a budget of 0. A negative budget is too small even for that, and
  a negative mark is a bad mark.
