# Reviews

## 2027-01-08, after `current` and `kept` were added

**No bug found.** All of this was tried on the built server, over loopback:

- 48,700 picks against a new model, on about 6,000 instruments out to the ends of their ranges, at the
  poles and where right ascension wraps, with the fastest stars over 150 years, many ties, and offsets
  at the field's edge. They were asked again 95,000 times with a `current`. Every list, pose and `kept`
  agreed. 201 more picks had a star within 0.004 arcseconds of a limit, and weren't judged.
- About 70 odd requests: wrong types, escapes, repeated names, deep nesting, and the edges of ranges.
- 35 odd catalogs, such as with a BOM, other line endings, stray quotes, repeated columns, the same
  content twice, or a cut. Each was read rightly or refused, apart from item 3 below.
- Impossible instruments and epochs, IPv6, a catalog replaced while in use, an old token after a
  restart, a stop while busy, and floods of slow picks from one to four addresses.

### For the owner to decide

1. **Between two checked angles, a star can be far out of reach.** README.md said "several
   arcseconds", and now gives these figures. Take `field_radius` 3600, the pivot at (0, -3700),
   extensions of 114 to 8000, `max_swing` 90, `arm_width` 130, `head_radius` 65 and no clearance, with
   one star at `ra` 10, `dec` -1.9989108. Pick `ra` 10, `dec` 0, `angle` -0.5, `rotation` 1,
   `target_radius` 65 and the offset (0, 3600). The star is offered, with an extension of 119 at both
   ends, but halfway it needs 101, which is 13 inside the stop. With the pivot at (0, -3601), a
   `min_extension` of 60 and the star at `dec` -1.9990496, it needs 1.5. SPEC.md only promises the
   checked angles. Should a margin be left?
2. **A few busy hosts can hold up a quick pick for minutes.** Take the thinnest arm, and 100,000 stars
   in a ring 3590 to 3596 arcseconds from the target. Each busy host sends 8 picks of a full turn, with
   16 offsets 3 arcseconds from the origin. Two seconds later, another console asks for a pick in
   another field of 100,000 stars, which takes 0.04 s alone. It waited as below, though at most 25 of
   the 64 places were in use. Rule 7 in NOTES.md only speaks of one host. Is that enough?

   | Busy hosts | Cores | Wait |
   |-|-|-|
   | 1 | 4 | 0.6 s |
   | 1 | 2 | 13 s |
   | 2 | 4 | 37 s |
   | 3 | 4 | 104 s |

3. **A catalog that's cut short can load with no warning.** Take the last four bytes off
   sample/stars.csv, so that the magnitude 16.4 becomes 1. The server starts with 8 stars, and
   README.md's pick offers `faint` first, at magnitude 1. The last line has no line ending, but CSV
   allows that. Should such a file be refused?
4. **The arm can sweep across the target on the way between offsets.** With the sample instrument and
   one star at `ra` 10, `dec` 0.03, pick `ra` 10, `dec` 0, `angle` 0, `rotation` 0 and the offsets
   (-100, 0) and (100, 0). The star is offered, though it shadows the target at (0, 0). README.md says
   that the moves aren't checked. It matters if the shutter stays open during a nod.
5. **A star whose proper motion is blank is offered like any other,** at its place at the epoch, and
   nothing in the answer says that its drift is unknown. Should it be marked, or ranked lower?

## 2027-01-08, a second review of the same code

**One bug found.** All of this was tried on the built server, over loopback, on 4 cores.

### Bug: when memory is limited, one host's slow picks shut out another console

**Input.** Use the sample instrument with `field_radius` 3600, `pivot_y` -4000, extensions of 0 to 8000,
`max_swing` 90, `arm_width` 1, `head_radius` 1, `clearance` 0 and `neighbor_radius` 30, which is
test/load.py's thinnest arm. The catalog has 600,000 stars that don't move, of magnitude 8 to 9, spread
evenly within 0.99 degrees of `ra` 10, `dec` 0. It takes 100 MB once loaded. Start the server with
`STET_MEMORY=1G`, which stands in for a machine or a container of that size.

From 127.0.0.2, send 8 picks of `ra` 10, `dec` 0, `angle` 0, `rotation` 360, with 16 offsets on a circle
of radius 3. Three seconds later, from 127.0.0.1, pick `ra` 200, `dec` 0, `angle` 0, `rotation` 0. That
field is empty, and the pick takes 0.01 s alone.

**The right answer** is a prompt reply to the second console. Rule 7 in NOTES.md is "No other host can
shut my console out by asking for slow picks", and README.md says that one host can't shut out the rest.
Only 8 of the 64 places are in use, and README.md lists this size of pick as one that works.

**What it did.** The second console heard nothing for as long as the table shows, not even the reply to a
request for a token. The busy host was answered meanwhile, and nothing was logged. README.md's console
gives up after 2 s. The ring is the 100,000 stars of the first review's item 2.

| Stars in the busy host's field | Its picks | Memory | The other console's wait |
|-|-|-|-|
| 600,000 | 8 | 1G | 25 s |
| 600,000 | 100 | 1G | 87 s, while the busy host got 24 answers |
| 600,000 | 100 | 2G | 12 s |
| 600,000 | 100 | Not set, with 24 GB | 0.02 s |
| 600,000 and the ring | 8 | 1G | 218 s |
| 600,000 and the ring | 8 | Not set, with 24 GB | 0.05 s |
| 10 million, most of them too faint | 100, without offsets | Not set, with 24 GB | 37 s |

So it doesn't need the setting, only picks that are large for the machine. I didn't see it with the sample
arm, on 10 million stars and a cluster of 100,000, at 2G. A library's way of holding off callers isn't a
bug in itself. I count this because one host does it alone, which the program's own rule forbids.

### Also tried, with no bug

- The totals in `rejected` and `blocked`, and the lists, for 26,000 picks on 2,185 instruments, against a
  new model. 220 more were too near a limit to judge. Turning backward swapped `start` and `end`, and
  shuffling the catalog changed nothing. No candidate shadowed the target at 11 times as many angles.
- About 40 more catalogs: lines over a megabyte, Latin-1, sexagesimal and other forms of number, masked
  cells, and ids that differ only in their 19th digit or by leading zeros. Also one read through a link,
  a named pipe and a stalled standard input.
- 20 forms of date, other time zones, nulls, an empty datagram, consoles that close before their reply,
  a second server on the port, a pause of 35 s, and 100,000 addresses, which left memory flat.
- Neighbor radii of up to 3600 with little or no contrast, on 600,000 stars. Each took under 3 s.

### For the owner to decide

Items 1 to 4 use the sample instrument, the epoch 2016, and a pick of `ra` 10, `dec` 0, `angle` 0,
`rotation` 0 on 2027-01-07.

1. **A neighbor only counts if it's in the catalog.** The star `a,10.03,0,0,0,14.9` is crowded by
   `b,10.0305,0,0,0,15.1`, but is offered if the catalog stops at the camera's limit of 15. Likewise, with
   a `neighbor_radius` of 20, a star 18 arcseconds from the target is offered unless the target is
   listed, as an asteroid wouldn't be. Should README.md say that the catalog has to go
   `neighbor_contrast` deeper than `faintest`?
2. **A row that's commented out is still a star.** `#a,10.03,0,0,0,10` is offered as `#a`.
3. **A proper motion of -999 or -9999, written to mean "unknown", is taken as real.** The star
   `a,10.03,0,-9999,-9999,10` is offered at (-2, -110), and not at (108, 0).
4. **With a `neighbor_contrast` of 0, equally bright stars don't crowd each other.** So one star that's in
   the catalog under two ids is offered twice. With the sample's 2, both are rejected.
5. **Eight addresses can take all 64 places.** Each sent 8 of the first review's picks of the ring, and a
   ninth console had no answer when I gave up after 120 s. One machine can have eight addresses.
6. **A console can't take back its own slow picks.** After 8 of those picks, as repeats on a timeout would
   send, its quick pick of a new target was still waiting after 140 s.
7. **Stars that are too faint to matter slow a pick.** In a field of 3600 whose five brightest stars were
   usable, a pick took 4 s with 3 million stars down to magnitude 21, and 23 s with 10 million. Cutting
   the 10 million at magnitude 17 gave the same answer in 0.4 s.
