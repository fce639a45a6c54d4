# Notes

## Open questions
SPEC.md is a brief, so these were decided without the observatory.

1. **What shape is the arm?** It's taken to be a straight arm that swings about a pivot outside the
   field and slides in and out, with a round camera head at its tip. An arm with an elbow would need
   other geometry.
2. **Is the target always on the rotator's axis?** It's taken to be, so there are no offsets or dithers.
3. **What makes one candidate better than another?** Brightness alone.
4. **Which angles are checked?** The first, the last, and even steps of at most a degree between them.

## Rules that must always hold
1. The arm can reach every star that I'm offered, at each checked angle of my exposure.
2. The arm never shadows my target at any of those angles.
3. A search finds the same stars as a scan of the whole catalog would, where they are on the night,
   even at a pole or where right ascension wraps.
4. No star is listed twice.
5. I'm never offered a star that's too faint, or that the camera could confuse with a neighbor.
6. I get the brightest usable stars, in order, and none is left out while the list has room.
