# Reviews

## 2027-01-08, after `current` and `kept` were added

**No bug found.** All of this was tried on the built server, over loopback:

- 48,700 picks against a new model, on about 6,000 instruments out to the ends of their ranges, at the
  poles and where right ascension wraps, with the fastest stars over 150 years, many ties, and offsets
  at the field's edge. They were asked again 95,000 times with a `current`. Every list, pose and `kept`
  agreed. 201 more picks had a star within 0.004 arcseconds of a limit, and weren't judged.
- About 70 odd requests: wrong types, escapes, repeated names, deep nesting, and the edges of ranges.
- 35 odd catalogs, such as with a BOM, other line endings, stray quotes, repeated columns, the same
  content twice, or a cut. Each was read rightly or refused, apart from item 3 below.
- Impossible instruments and epochs, IPv6, a catalog replaced while in use, an old token after a
  restart, a stop while busy, and floods of slow picks from one to four addresses.

### For the owner to decide

1. **Between two checked angles, a star can be far out of reach.** README.md said "several
   arcseconds", and now gives these figures. Take `field_radius` 3600, the pivot at (0, -3700),
   extensions of 114 to 8000, `max_swing` 90, `arm_width` 130, `head_radius` 65 and no clearance, with
   one star at `ra` 10, `dec` -1.9989108. Pick `ra` 10, `dec` 0, `angle` -0.5, `rotation` 1,
   `target_radius` 65 and the offset (0, 3600). The star is offered, with an extension of 119 at both
   ends, but halfway it needs 101, which is 13 inside the stop. With the pivot at (0, -3601), a
   `min_extension` of 60 and the star at `dec` -1.9990496, it needs 1.5. SPEC.md only promises the
   checked angles. Should a margin be left?
2. **A few busy hosts can hold up a quick pick for minutes.** Take the thinnest arm, and 100,000 stars
   in a ring 3590 to 3596 arcseconds from the target. Each busy host sends 8 picks of a full turn, with
   16 offsets 3 arcseconds from the origin. Two seconds later, another console asks for a pick in
   another field of 100,000 stars, which takes 0.04 s alone. It waited as below, though at most 25 of
   the 64 places were in use. Rule 7 in NOTES.md only speaks of one host. Is that enough?

   | Busy hosts | Cores | Wait |
   |-|-|-|
   | 1 | 4 | 0.6 s |
   | 1 | 2 | 13 s |
   | 2 | 4 | 37 s |
   | 3 | 4 | 104 s |

3. **A catalog that's cut short can load with no warning.** Take the last four bytes off
   sample/stars.csv, so that the magnitude 16.4 becomes 1. The server starts with 8 stars, and
   README.md's pick offers `faint` first, at magnitude 1. The last line has no line ending, but CSV
   allows that. Should such a file be refused?
4. **The arm can sweep across the target on the way between offsets.** With the sample instrument and
   one star at `ra` 10, `dec` 0.03, pick `ra` 10, `dec` 0, `angle` 0, `rotation` 0 and the offsets
   (-100, 0) and (100, 0). The star is offered, though it shadows the target at (0, 0). README.md says
   that the moves aren't checked. It matters if the shutter stays open during a nod.
5. **A star whose proper motion is blank is offered like any other,** at its place at the epoch, and
   nothing in the answer says that its drift is unknown. Should it be marked, or ranked lower?
