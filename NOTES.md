# Notes

## Open questions
SPEC.md is a brief, so these were decided without the observatory.

1. **What shape is the arm?** It's taken to be a straight arm that swings about a pivot outside the
   field and slides in and out, with a round camera head at its tip. An arm with an elbow would need
   other geometry.
2. **Is the target always on the rotator's axis?** It's taken to be, so there are no offsets or dithers.
3. **What makes one candidate better than another?** Brightness alone.
4. **Which angles are checked?** The first, the last, and even steps of at most a degree between them.
   Between two of them a star can be out of reach. With a field of 3600, a pivot at 3700 and a
   `min_extension` of 114, an arm 130 wide is offered a star that needs an extension of 110 on the way.
   Leaving room for half a step would prevent that, and would reject some stars that are in reach.
5. **Should a slow pick be cut off?** It isn't: it runs to its end, however crowded the field, and
   a retry starts another. The alternative is an error after a set time.
6. **Do the consoles share a host, and is the network trusted?** The server is shared out by IP
   address, so consoles on one host wait behind each other's slow picks. Anyone who can reach it may
   ask, and a few addresses together can keep it busy.
7. **Does a catalog ever have a line break in a cell, or `null` or `NaN` for a proper motion?** Each
   refuses the file. A line break can't be told from a stray quote that hides the stars after it.
8. **Does the telescope correct the arm's positions for refraction and distortion?** It's taken to,
   since the server doesn't.

## Rules that must always hold
1. The arm can reach every star that I'm offered, at each checked angle of my exposure.
2. The arm never shadows my target at any of those angles.
3. A search finds the same stars as a scan of the whole catalog would, where they are on the night,
   even at a pole or where right ascension wraps.
4. No star is listed twice.
5. I'm never offered a star that's too faint, or that the camera could confuse with a neighbor.
6. I get the brightest usable stars, in order, and none is left out while the list has room.
7. No other host can shut my console out by asking for slow picks.

## Other rules
- Stars of equal magnitude, to a thousandth, are ranked by id, compared as text.
- The steps between checked angles are less than a degree if the arm is thin enough to cross the
  target within one. No step moves a star at the edge of the field by more than half the arm's width
  plus the clearance and the target's radius.
- An arm that just touches the edge of the clearance doesn't shadow the target.
- A neighbor counts even if it's too faint to guide on, or outside the field.
- A star with a blank proper motion is taken not to move, and can be offered. If only one part is
  blank, that part is zero.
- Stars are moved to noon UTC of the date, from the noon that's nearest to the catalog's epoch.
- At a pole, north is the direction in which the declination would grow along the request's `ra`.
- The server won't start, and exits with 2, if the catalog is empty, repeats an id or has any bad row,
  or if the instrument's file is incomplete or impossible. Both are read only at the start.
- A star's id is 1 to 40 printable ASCII characters, its magnitude is -30 to 40, and each part of its
  proper motion is at most 15,000 mas a year. Other columns are ignored.
- An unknown field in a request is an error, so that a misspelled `target_radius` isn't ignored.
- Until a request has the right token, it gets no error message, and no reply at all if it's shorter
  than the token's would be.
- Requests that are in progress when the server stops get no reply.
