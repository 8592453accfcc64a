# Notes

## Open questions about the spec
- **Should an absurd position be refused?** Some sources write a number such as -3.4e38 for "no
  fix". It's accepted and kept, like any far point. The plain version's rounding then drops the walk
  that follows it, so rules 2 and 3 disagree, and rule 2 wins. One case is still lost: a walk between
  two absurd positions on opposite sides, such as (1e38, 1e38) and (-1e38, -1e38), seems to lie on
  their segment and is dropped. Refusing coordinates over 1e12 would close that, but would also
  refuse trails in very small units.
- **Does "in seconds" cover perfectly regular trails?** Taken as no. A zigzag or a staircase whose
  every point is an equal corner takes quadratic time, as in the plain version: about 40 ms for ten
  thousand points, so 40 s for a thousand such walks, and 4 s for one of 100,000. That matters if
  strangers can upload trails. The known faster methods round differently, which would break rule 3.
- **Which plain version?** Two formulas for a distance round differently, so they can disagree about
  a near tie. The package and its plain version both compare squared distances times the segment's
  squared length. That needs no division, so on a grid of modest whole numbers a tie is a true tie.
- **Is a point exactly at the tolerance "within" it?** Taken as yes, so it's dropped, unless
  rounding tips it over. A tolerance of 0 still drops points that lie on the segment.
- **How many lanes does the spec's search need?** A stretch of over 24 steps gets a whole row of
  eight. In a long trail, a shorter one gets two, so that eight stretches share two rows. Either way
  each lane remembers its own farthest, and they're compared at the end. A long search also skips
  the points that it can show aren't the farthest.
- **May a call use other cores?** Taken as yes, since the ticket puts time first. It doubles the
  speed on four cores, for more processor time and a few MB.

## Rules that must always hold
1. My trail still starts and finishes where I did, even on a loop that ends where it began.
2. No dropped point is farther than my tolerance from the segment that replaces it, allowing for
   float rounding. One absurd position doesn't cost me the rest of my walk.
3. I get exactly the points that measuring one by one would keep, and a tie goes to the earlier point.
   That holds on any processor, and any number of cores. Extreme coordinates are an exception, below.
4. The slim trail has only points that I recorded, in the order that I walked them, and none twice.
5. A position that isn't finite, or a negative or NaN tolerance, is refused. No input makes a call
   panic or hang, so an app that says `must not panic` can be released with this.
6. A thousand recorded walks of about ten thousand points each take seconds at most.

## Other rules
- A trail of two points or fewer comes back as it is, even if it's empty or its points are equal.
- An infinite tolerance is allowed, and keeps just the start and the finish.
- Any finite coordinate is accepted. If one is over 1e12 in size, or under 1e-30 and not 0, that
  trail is rescaled a stretch at a time, which is slower. It keeps the rules above, except that it
  differs from the plain version where that one's squares overflow or vanish, or where a point is
  over 1e12 from its segment's start and 2^20 times nearer to the end. It's measured from the end.
