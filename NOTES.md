# Notes

## Rules that must always hold
1. My trail still starts and finishes where I did, even on a loop that ends where it began.
2. On any trail that's accepted, no dropped point is farther than my tolerance from the segment that
   replaces it, allowing for float rounding.
3. On any trail that's accepted, I get exactly the points that the plain version keeps by measuring
   one by one, and a tie goes to the earlier point. That holds on any processor, and any number of
   cores. The one exception is for numbers so small that the plain version's squares vanish.
4. The slim trail has only points that I recorded, in the order that I walked them, and none twice.
5. A trail is refused exactly if its tolerance is negative or NaN, or it has a position that isn't
   finite or has a coordinate over 1e12 in size. I'm told of a bad tolerance first, and otherwise of
   the first such position. No input makes a call panic or hang, so an app that says
   `must not panic` can be released with this.
6. A thousand recorded walks of about ten thousand points each take seconds at most. A perfectly
   regular zigzag or staircase may take quadratic time, so long as README.md says so.

## Other rules
- An accepted trail of two points or fewer comes back as it is, even if it's empty or its points are
  equal.
- An infinite tolerance is allowed, and keeps just the start and the finish.
- A point exactly at the tolerance is dropped, unless rounding tips it over. A tolerance of 0 still
  drops points that lie on the segment.
- The plain version compares squared distances times the segment's squared length. That needs no
  division, so on a grid of modest whole numbers a tie is a true tie.
