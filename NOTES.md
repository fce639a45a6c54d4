# Notes

## Open questions
None.

## Rules that must always hold
1. The arm can reach every star that I'm offered, at every one of my offsets and at each checked angle
   of my exposure, and the poses that I'm sent are that star's.
2. The arm never shadows my target at any of those offsets and angles.
3. A search finds the same stars as a scan of the whole catalog would, where they are on the night,
   however far my offsets move the field, even at a pole or where right ascension wraps.
4. No star is listed twice.
5. I'm never offered a star that's too faint, or that the camera could confuse with a neighbor. Whatever
   the contrast, that includes an equally bright or brighter one within `neighbor_radius`.
6. After my current star, if it's kept, I get the brightest of the other usable stars, in order. None is
   left out while the list has room, and I get no more than `limit` in all.
7. Within the limits that README.md gives, other hosts' slow picks never shut my console out, however
   many they send, and one slow pick of my own doesn't hold up my quick one.
8. The largest pick that's allowed still gets its whole answer, in one datagram.
9. I'm never moved off my current star just because another is brighter.
10. The server never starts on a catalog that stops in the middle of a line, or has a row commented out.

## Other rules
- The arm is straight, and apart from the current star, candidates are ranked by brightness alone.
- The current star has to pass every check that another candidate does, including the pick's own
  `faintest`. If it fails one, it isn't listed, and is only counted in `rejected` and `blocked` if it
  would be without `current`.
- A `current` with a space at either end is refused, and not trimmed, since no id has one.
- The target may be off the rotator's axis. Every offset is checked at every checked angle, and the
  moves between offsets aren't checked. The origin is only checked as an offset if it's listed.
- The order of the offsets changes nothing in `rejected`, nor which stars are offered or their order.
- A pick without offsets has no `poses` or `blocked`. Otherwise its answer is that for the one offset
  (0, 0), even for a star that's within rounding of the field's edge.
- An offset is compared with `field_radius` as it's written, and then rounded to a milliarcsecond.
- No margin is left for reach between the checked angles.
- A pick has no time limit.
- The network is trusted: anyone who can reach the server may ask, and it's shared out by IP address.
- Refraction and distortion are left to the telescope.
- Stars of equal magnitude, to a thousandth, are ranked by id, compared as text.
- The steps between checked angles are less than a degree if the arm is thin enough to cross the
  target within one. No step moves a star by more than half the arm's width plus the clearance and
  the target's radius, if it's as far from the target as the field's radius plus the farthest
  offset's distance. That distance is rounded up to a milliarcsecond.
- An arm that just touches the edge of the clearance doesn't shadow the target.
- A neighbor counts even if it's too faint to guide on, or outside the field.
- A star with a blank proper motion is taken not to move, and can be offered. If only one part is
  blank, that part is zero.
- Stars are moved to noon UTC of the date, from the noon that's nearest to the catalog's epoch.
- At a pole, north is the direction in which the declination would grow along the request's `ra`.
- The server won't start, and exits with 2, if the catalog is empty, repeats an id or has any bad row,
  or if the instrument's file is incomplete or impossible. Both are read only at the start.
- A line break in a cell refuses the catalog, and so does a proper motion of `null` or `NaN`.
- A star's id is 1 to 40 printable ASCII characters, its magnitude is -30 to 40, and each part of its
  proper motion is at most 15,000 mas a year. Other columns are ignored.
- An unknown field in a request is an error, so that a misspelled `target_radius` isn't ignored.
- Until a request has the right token, it gets no error message, and no reply at all if it's shorter
  than the token's would be.
- Requests that are in progress when the server stops get no reply.
- If the system refuses a thread for a request, that's logged, and the request gets no reply.
