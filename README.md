# Guide Star Picker

During a long exposure, a telescope is held steady by a small camera that's locked onto a star near
the target. The camera rides on an arm, which has to reach that star for the whole exposure without
shadowing the target. This program is a UDP server that finds such stars for the operator's console.

The console sends a *pick*, which says where the telescope points and how the instrument will turn.
The server searches your catalog, moves each star to where it is on the night, and rejects those that
are too faint, out of reach, in the way or beside a confusing neighbor. It returns the brightest of
the rest, with positions for the arm. If you nod or dither the target, it finds stars that serve for
the whole pattern. If you're already guiding, it keeps you on your star while that's still usable.

## Running it

Build the server, and start it on the sample catalog and instrument:

    stet build
    tmp/main --listen 127.0.0.1:7400 --catalog sample/stars.csv --epoch 2016.0 \
      --instrument sample/instrument.json

It prints `listening on 127.0.0.1:7400 with 8 stars`, and runs until you stop it. The Python below is
a whole console. Save it as console.py, and run `python3 console.py` in another terminal.

```python
import json, socket

server = socket.socket(socket.AF_INET, socket.SOCK_DGRAM)
server.settimeout(2)
server.connect(("127.0.0.1", 7400))

def send(request):
    server.send(json.dumps(request).encode())
    return json.loads(server.recv(65535))

request = {"id": 1, "pick": {"ra": 0, "dec": -30, "angle": 0, "rotation": 10,
                             "date": "2027-01-07", "limit": 1}}
reply = send(request)
if "token" in reply:
    reply = send(request | {"token": reply["token"]})
for candidate in reply["answer"]["candidates"]:
    print(candidate["star"], candidate["start"])
```

It prints the best guide star, and where to put the arm at the start of the exposure:

    runner {'x': -115.329, 'y': -40.644, 'swing': 17.7931211, 'extension': 377.408}

## Before you guide with it

- **Set the arm's limits inside its hard stops.** The server checks the arm at a series of angles
  through the exposure, which are at most a degree apart, and doesn't check its reach between them. A
  star can stray a few hundredths of an arcsecond past the sample arm's limits. It's far more if the
  pivot is just outside a wide field: with a field of 3600 arcseconds, a star strayed 13 with the pivot
  at 3700, and 58 with it at 3601. With an offset, a star can also stray past the field's edge.
- **The moves between offsets aren't checked,** so the arm may cross the target during a nod.
- **Parallax, radial velocity, refraction, aberration and optical distortion aren't modeled.** They're
  left to the telescope.
- **A neighbor that isn't in your catalog can't be noticed.** The next section says how deep it has to
  go.

## The catalog

The catalog is a CSV file with the columns `id`, `ra`, `dec`, `pmra`, `pmdec` and `mag`, in any order.
Proper motions are in milliarcseconds a year, and `pmra` includes the factor cos(dec), as Gaia's does.
`--epoch` is the year that the positions are for. Each star is on one line, so a quote has to be closed
on the line where it opens.

Every line needs a line ending, LF or CRLF. If the last one has none, the file may have been cut short,
so the server names that line and won't start. A cut exactly at a line's end can't be noticed, so check
the count of stars that the server prints.

Comments aren't allowed, since a star that was skipped could still confuse the camera. The server won't
start if a line after the header begins with `#`, after any spaces or tabs. Anywhere else a `#` is an
ordinary character, so put a first cell that begins with one in quotes.

If you make a catalog, there are three things that the server can't check:

- **It has to go `neighbor_contrast` deeper than `faintest`,** which is to magnitude 17 for the sample
  instrument. A neighbor only counts if it's listed.
- **A target only counts as a neighbor if it's listed too.** An asteroid usually isn't.
- **An unknown proper motion must be blank.** A number such as -9999 is taken as real.

## The instrument

The instrument is described by a JSON file, such as sample/instrument.json, which needs every setting
in the table below. Lengths are in arcseconds of sky, and angles are in degrees.

The origin of the instrument's axes is on the rotator's axis, and so is the target unless a pick has
offsets. At a pick's `angle` of zero, x points east and y north. A straight arm swings about a pivot
outside the field, and slides in and out to put its round head on a star. Its `swing` is zero when it
points at the origin, and grows in the sense that takes x toward y. Its `extension` is from the pivot
to the center of the head.

| In the file | |
|-|-|
| `field_radius` | How far from the origin a star can be used, up to 3600 |
| `pivot_x`, `pivot_y` | Where the pivot is |
| `min_extension`, `max_extension`, `max_swing` | The arm's travel, with the swing to either side |
| `arm_width`, `head_radius` | The size of its shadow, including any blur |
| `clearance` | How much beyond the target's radius has to stay out of shadow |
| `faintest` | The faintest magnitude that the camera can guide on |
| `neighbor_radius`, `neighbor_contrast` | A neighbor this close confuses the camera, unless it's at least this many magnitudes fainter. One whose magnitude is the same, to a thousandth, always does |

## The protocol

Each message is one JSON object in one datagram. Angles are in degrees, and lengths in arcseconds of
sky. A request has an `id`, which is any JSON value of up to 100 bytes, a `token` and a `pick`:

| In `pick` | |
|-|-|
| `ra`, `dec` | The target, in the catalog's frame |
| `angle` | Where the instrument's y axis points at the start, east of north (-360 to 360) |
| `rotation` | How much `angle` grows during the exposure (-360 to 360) |
| `date` | Optional: the day, in 1950 to 2100. The default is today, in UTC |
| `target_radius` | Optional: the target's size, up to 1800. The default is 0 |
| `faintest` | Optional: a magnitude limit, if it's to be stricter than the camera's |
| `limit` | Optional: the most candidates to list, 1 to 20. The default is 5 |
| `offsets` | Optional: 1 to 16 places to put the target, such as `[{"x": 0, "y": 0}, {"x": 30, "y": 0}]` |
| `current` | Optional: the id of the star that the camera is locked on |

The reply repeats the `id`, and has one of these:

- **`token`:** send the request again with this in it. It's good for your IP address until the server
  restarts. It stops a forged sender from aiming answers at someone else, and isn't a password.
- **`error`:** what's wrong with the request.
- **`answer`:** the `candidates`, brightest first after any current star, each with its place on that
  date and the arm's pose at the `start` and `end` of the exposure. `rejected` counts the stars in the
  field that were passed over before the list was full, each under the first reason that applied,
  of `too_faint`, `out_of_reach`, `shadows_target` and `crowded`.

This is the whole reply that the console above gets, with spaces and line breaks added:

```json
{"id": 1, "answer": {"date": "2027-01-07", "checked_angles": 11,
  "candidates": [{"star": "runner", "mag": 10.300, "ra": 359.9630040, "dec": -30.0112849,
    "start": {"x": -115.329, "y": -40.644, "swing": 17.7931211, "extension": 377.408},
    "end": {"x": -106.519, "y": -60.053, "swing": 17.3978618, "extension": 356.244}}],
  "rejected": {"too_faint": 0, "out_of_reach": 1, "shadows_target": 2, "crowded": 2}}}
```

Anything without an `id` and a `pick` gets no reply. If a reply is lost, ask again.

## Offsets

Each offset says where the target is put in the instrument's axes, no farther from the origin than
`field_radius`. The sky then turns about the target, while the field and the pivot stay where they
are. Offsets may repeat, and `null` means none. Anything else gets an error that begins
`pick.offsets`.

A star is only offered if it's usable at every offset, at every checked angle. The origin is only
checked if you list it, and the moves between offsets aren't checked. The order of the offsets doesn't
change which stars are offered, their order or `rejected`. A pick without offsets gets the answer for
the one offset (0, 0), but with no `poses` or `blocked`. With offsets, the answer changes in these ways:

- Each candidate has `poses`, with a `start` and an `end` for each offset, in your order. Its own
  `start` and `end` are the first offset's.
- `rejected` counts the stars that are in the field at the starting angle at any offset. Each is
  counted once, under the first reason that applies at any offset.
- `blocked` has a count for each offset, which shows the one to move. Of the stars counted under
  `out_of_reach` or `shadows_target`, it's how many fail in either way at that offset.

A reply is always one datagram. It's under 8 KB without offsets, and the largest, with 20 candidates
and 16 offsets, is under 58,000 bytes. So give your console a buffer that large, as the one above
has. The network has to pass fragmented datagrams, and the server's system has to allow sending one
of that size, as Linux does.

## Staying on a star

Send `current` so that you aren't moved off your star just because another is brighter. It's an id as
the catalog allows them: a string of 1 to 40 printable ASCII characters, with no space at either end.
It's matched exactly, so case matters, and `null` means none. Anything else gets an error that begins
`pick.current`, so send an id that's all digits as a string too.

The answer then has `kept`:

- **`true`:** your star is the first candidate, with its place and poses worked out for this pick. It
  takes one of the `limit` places before any other star is tried, and the brightest of the rest fill
  the others. `rejected` and `blocked` still count the stars passed over before the list was full, so
  with a `limit` of 1 they're all zero.
- **`false`:** your star isn't listed, and the rest of the answer is just what it would be without
  `current`. The id isn't in the catalog, the star is elsewhere in the sky, or it fails one of the
  checks that every candidate has to pass. So a star isn't kept if, for this pick, it's out of reach,
  shadows the target, is too faint or has a confusing neighbor.

The server remembers nothing between picks, so send `current` each time. Without it there's no `kept`.

## How long it takes

Ten million stars took 9 s and 1.9 GB to load, and then a pick with the sample arm took under a
millisecond. A pick is slowest when no star is usable, so that all of them are tried. The thinnest
arm here is 1 arcsecond wide, with no clearance and a field of 3600, and is checked at 45,240 angles,
or 90,479 with an offset at the field's edge.

| A full turn, with no usable star | Time |
|-|-|
| The sample arm, in a cluster of 100,000 stars | 0.1 s |
| The thinnest arm, with 100,000 stars across the field | 0.2 s |
| The thinnest arm, with 600,000, or the same with no turn | 1 to 3 s |
| The thinnest arm, with 100,000 in a ring within 10 arcseconds of the field's edge | 9 to 14 s |
| The sample arm's cluster, with 16 offsets | 0.5 s |
| The thinnest arm's 600,000, with 16 offsets | 2 to 14 s |
| The thinnest arm's ring, with 16 offsets that keep it in the field | 3 minutes |

A star that stays near a limit takes the most checks, which is why the ring is slow. A pick has no
time limit, and asking again starts another, so have a console wait longer than its slowest pick.

## Sharing the server

The server stands three busy hosts, however many slow picks they send, if it has two cores and the
memory below. Your token and your pick then start at once, even beside one slow pick of your own. A
host is an IP address, so consoles on one address share its part.

- **Places.** It works on 64 requests at once, and at most 8 from one host. A host's further requests
  wait their turn, and any past 256 get no reply. It holds 1,024 in all, so four hosts can fill it.
- **Cores.** Each running pick has a thread, and the system shares the cores evenly among them. So
  three busy hosts make your pick about 7 times slower on four cores, and 13 times on two. One of
  0.06 s took 0.4 s and 0.8 s.
- **Memory.** The limit is `STET_MEMORY`, as in `STET_MEMORY=2G`, or else the container's or the
  machine's. Picks share two thirds of it, less the catalog. Each waits until it can set aside the most
  that it could need, which is 8 MB plus 350 bytes for each star in its field, however faint. The field
  is widened by the farthest offset. A host's picks keep to a quarter of that room, except that none
  counts as more than an eighth. Picks that are larger than an eighth leave an eighth between them for
  smaller ones, unless one of them needs more than the rest by itself.

For three busy hosts, allow 250 bytes for each star in the catalog, add 8 of the largest pick, and give
the server one and a half times that, and at least 1 GB:

| Stars in the catalog | In the fullest field | Memory |
|-|-|-|
| 1 million | 100,000 | 1 GB |
| 1 million | 600,000 | 3 GB |
| 10 million | 100,000 | 4.3 GB |

With less, picks wait longer for memory, and get the same answers. 1 GB still stands one host's picks
of a catalog of 600,000 stars in one field: two of them run at a time, and a pick of up to 100,000
stars starts at once.

A flood that's faster than the server can read loses anyone's datagrams before it sees them. Three
hosts that each sent 20,000 picks a second didn't do that, but one that sent without a pause did.

## What's proved, and what's only tested

The proofs are about positions in whole milliarcseconds, and magnitudes in thousandths. A star is
*near* if, on the night, its distance from the target is at most the field's radius, plus the farthest
offset's distance, the neighbor radius and a small margin. A pick without offsets counts as having the
one offset (0, 0). It's proved that:

- A search finds exactly the near stars that a scan of the whole catalog would, wherever it's centered
  and on any date, and none is lost or added before the choice is made.
- Every candidate is a star of the catalog, and is *usable*, which means all of these:
  - At each offset and checked angle it's within the field, the arm's range of extension and its
    swing.
  - At each of those, no point of the arm or its head is within the target's radius plus the
    clearance of where the target then is.
  - It's no fainter than the camera's limit or the request's.
  - No other near star is close and bright enough to confuse the camera. Whatever the contrast, none
    within `neighbor_radius` is equally bright or brighter.
- If your current star is near and usable, it's listed first. After it come the best of the other
  near, usable stars, in order of brightness and then of id. None is left out while there's room.
- An answer lists no star twice, and keeps to the `limit`.
- An answer has `kept` if, and only if, its pick has `current`, and it's true just when the first
  candidate is that star. If it's false, the rest of the answer is the same as without `current`.
- When a star is tried and fails, the reason is true of it, and is the first that applies. If it's
  bright enough, it's counted against just the offsets where it's out of reach or shadows the target.
  The totals that you're sent in `rejected` and `blocked` are only tested.
- The checked angles go from `angle` through `rotation` in even steps. Apart from rounding, no step
  is over a degree, or moves a star in the field by more than half the arm's width plus the clearance
  and the target's radius.
- A candidate's `x`, `y` and `extension` are its star's at the first and last of those angles. That
  holds for its own `start` and `end` at the first offset, and for its `poses` at each offset in turn.
- An answer has `poses` and `blocked` if, and only if, its pick has offsets.
- The server is started with the catalog, the epoch and the instrument that the command line gives.
  Each of the instrument's settings is used as it was read, apart from rounding.
- The reply to a valid request with the right token is the answer to its own pick, and a date is only
  refused if it's outside 1950 to 2100.
- The reply to a request without the right token is never larger than the request.

The proofs rely on these, which are only tested:

- The trigonometry: from coordinates to positions in the focal plane, turning those through an
  angle and adding an offset, and the sines and cosines of the checked angles and of `max_swing`.
- The formulas for drift and for the distance between two places, and the count of days to a date.
- That every star which appears in the field, or could confuse one that does, is near.
- Reading the files and the requests, including which values are refused, and taking today's date.

These are only tested too:

- A candidate's `ra` and `dec`, and the `swing` that you send the arm to.
- That the arm can't cross the target between two checked angles.
- That the order of the offsets doesn't change the choice.
- The times and the size of a reply above. The memory for a pick was only measured.
- Passing a request from the code that reads it to the code that answers it, writing and sending the
  reply, and each address's token and its share of the server.
- That a pick finishes without a panic. One that panicked would get no reply.

test/model.py compares the built server's answers with an independent model, at both poles and where
right ascension wraps. It tries seven instruments, from the thinnest arm in the widest field to a large
head in a small one, and five epochs, with and without offsets and a current star. test/load.py runs
the server on a million stars, and the thinnest arm on 600,000. It also asks for the largest reply,
and for a pick while other hosts flood the server or keep it busy. slow/sharing.py, which is run by
hand, does so with drawn catalogs, hosts, cores and memory. test/bad_files.py checks that the server
won't start on a bad file. To run the proofs and the tests, use `stet prove --thorough` and then
`stet test --thorough --scripts`.

## The source

A request goes through these files in src/, in this order:

| File | What it does |
|-|-|
| main.stet | It reads the command line and the two files, and receives and sends the datagrams |
| sharing.stet | It gives each host its share of the places, the cores and the memory |
| protocol.stet | It reads a datagram, checks the token from tokens.stet, and writes the reply |
| pick.stet | It checks a pick, and turns it into what's demanded of a star |
| observatory.stet | It answers the pick, and has the top claims, whose terms are in promises.stet |
| field.stet | It gathers the stars around the target by catalog.stet's search, and finds neighbors |
| picker.stet | It judges and ranks those stars, with exposure.stet (offsets and angles) and arm.stet |
| answer.stet | It turns the choice back into the console's units |

catalog_file.stet and instrument.stet read the two files, and star.stet describes one star. The
geometry is in sky.stet and plane.stet, and the lemmas are in src/proofs. A module's tests are beside
it in a .tests file, and the helpers that they share are in helpers.tests. NOTES.md has the rules that
must always hold, and the smaller ones that aren't given here.
