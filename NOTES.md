# Notes

## Rules that must always hold
1. At every one of my offsets and each checked angle of my exposure, the arm can reach every star that
   I'm offered, and doesn't shadow my target. The poses that I'm sent are that star's.
2. I'm never offered a star that's too faint, or that the camera could confuse with a neighbor. Whatever
   the contrast, that includes an equally bright or brighter one within `neighbor_radius`.
3. A search finds the same stars as a scan of the whole catalog would, where they are on the night,
   however far my offsets move the field, even at a pole or where right ascension wraps.
4. My current star comes first while it's usable, even if another is brighter. Then I get the brightest
   of the other usable stars, in order. None is listed twice, or left out while the list has room, and
   I get no more than `limit` in all.
5. The largest pick that's allowed gets its whole answer, in one datagram.
6. Within the limits that README.md gives, other hosts' slow picks never shut my console out, however
   many they send, and one slow pick of my own doesn't hold up my quick one.
7. The server never starts on a catalog that stops in the middle of a line, or has a row commented out.

## Other rules
- The network is trusted, so anyone who can reach the server may ask.
- Until a request has the right token, it gets no error message, and no reply at all if it's shorter
  than the token's would be.
- An unknown field in a request is an error, so that a misspelled `target_radius` isn't ignored.
- An offset is compared with `field_radius` as it's written, and then rounded to a milliarcsecond.
- Stars of equal magnitude, to a thousandth, are ranked by id, compared as text.
- A neighbor counts even if it's too faint to guide on, or outside the field.
- An arm that just touches the edge of the clearance doesn't shadow the target.
- The steps between checked angles are sized for a star that's as far from the target as the field's
  radius plus the farthest offset's distance. That distance is rounded up to a milliarcsecond.
- Stars are moved to noon UTC of the date, from the noon that's nearest to the catalog's epoch.
- At a pole, north is the direction in which the declination would grow along the request's `ra`.
- A blank part of a proper motion is zero, and the star can still be offered. A part that's `null` or
  `NaN` refuses the catalog.
- A star's magnitude is -30 to 40, and each part of its proper motion is at most 15,000 mas a year.
  The catalog's other columns are ignored, and so is a byte order mark.
- The server won't start, and exits with 2, if the catalog is empty, repeats an id or has any bad row,
  or if the instrument's file is incomplete or impossible. Both are read only at the start.
- Requests that are in progress when the server stops get no reply.
- If the system refuses a thread for a request, that's logged, and the request gets no reply.
