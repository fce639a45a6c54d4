import time
import ./answer { Pose, Rejected, Track }
import ./helpers { near, observatory_of, sample_instrument, star_at, thinnest_arm }
import ./pick { DateOutOfRange, OffsetInArcseconds, Pick }

fn date(text: Str) -> time.Date { time.Date.read(text) else panic("that's a date") }

const plain = Pick { ra: 0.0, dec: 0.0, angle: 0.0, rotation: 0.0, date: none, faintest: none }

const sparse_pick = Pick { ..plain, ra: 10.0 }

fn with_offsets(offsets: [(F64, F64)]) -> Pick {
  Pick { ..sparse_pick, offsets: offsets.map(((x, y)) => OffsetInArcseconds { x, y }) }
}

fn sparse_field() -> List<Star> {
  [
    star_at("d", View(10.08, 0.01), 8.0),
    star_at("a", View(10.0, 0.03), 9.0),
    star_at("e", View(10.06, 0.0), 9.5),
    star_at("b", View(10.03, 0.0), 10.0),
    star_at("c", View(9.97, -0.01), 11.0),
    star_at("f", View(9.9955, 0.03), 12.0),
  ]
}

fn fast_stars_at(pick: Pick) -> List<Star> {
  view = View(pick.ra, pick.dec)
  [star_at("a", view, pmra: 9000.0), star_at("b", view, pmdec: -4000.0)]
}

fn with_confusion(radius: Int, contrast: Int) -> Instrument {
  Instrument { ..sample_instrument(), confusion: field.Confusion { radius, contrast } }
}

fn ask(
  stars: [Star],
  pick: Pick,
  instrument: Instrument = sample_instrument(),
  today: Str = "2000-01-01",
) -> Answer {
  observatory_of(stars, instrument).answer(pick.check(instrument.arm, date(today)))
}

// The stars a and b are 1.8 arcseconds apart.
fn ask_of_pair(b_magnitude: F64, contrast: field.Contrast, current: StarId? = none) -> Answer {
  stars = [
    star_at("a", View(10.03, 0.0), 10.0),
    star_at("b", View(10.0305, 0.0), b_magnitude),
    star_at("c", View(9.97, -0.01), 11.0),
  ]
  ask(stars, Pick { ..sparse_pick, current }, with_confusion(5000, contrast))
}

fn rejected(out_of_reach: Int = 0, shadows_target: Int = 0, crowded: Int = 0) -> Rejected {
  Rejected { too_faint: 0, out_of_reach, shadows_target, crowded }
}

fn ids(answer: Answer) -> List<Text> { answer.candidates.map(candidate => Text(candidate.star)) }

fn tracks(candidate: Candidate) -> List<Track> {
  candidate.poses else panic("the pick has offsets")
}

fn is_near(pose: Pose, x: F64, y: F64, swing: F64, extension: F64) -> Bool {
  (F64(pose.x.units) / 1e3).is_near(x, 0.01)
    and (F64(pose.y.units) / 1e3).is_near(y, 0.01)
    and (F64(pose.swing.units) / 1e7).is_near(swing, 0.01)
    and (F64(pose.extension.units) / 1e3).is_near(extension, 0.01)
}

type Fraction = F64 where -0.7 <= it <= 0.7

// ---- A plain pick ----

test "a candidate has the arm's first and last positions" {
  answer = ask([star_at("a", near(-90.0, 0.0), 9.5)], Pick { ..plain, rotation: 90.0 })
  [found] = answer.candidates[..] else panic("there's one candidate")
  expect found.mag == 9.5 and found.ra == 359.975 and found.dec == 0.0
  expect found.start == Pose { x: -90.0, y: 0.0, swing: 12.6803835, extension: 410.0 }
  expect found.end == Pose { x: 0.0, y: -90.0, swing: 0.0, extension: 310.0 }
  expect answer.checked_angles == 91
}

test "the arm goes to where the star is on the date, which is today unless it's given" {
  stars = [star_at("a", View(0.025, 0.0), pmdec: -1000.0)]
  expect ask(stars, plain).candidates[0].start.y == 0.0
  expect ask(stars, Pick { ..plain, date: date("2028-01-01") }).candidates[0].start.y == -28.0
  expect ask(stars, Pick {
    ..plain,
    date: date(each("1949-06-01", "2101-06-01")),
  }) fails DateOutOfRange {}
}

test "a large target needs more room, on top of the clearance" {
  stars = [star_at("a", near(0.0, -44.0))]
  expect ids(ask(stars, Pick { ..plain, target_radius: 30.0 })) == ["a"]
  expect ask(stars, Pick { ..plain, target_radius: 30.001 }).rejected.shadows_target == 1
}

test "a console can tighten the camera's faint limit, but not loosen it" {
  stars = [star_at("a", near(50.0, 0.0), 12.0), star_at("b", near(90.0, 0.0), 15.5)]
  expect ask(stars, Pick { ..plain, faintest: 11.9 }).rejected.too_faint == 2
  expect ids(ask(stars, Pick { ..plain, faintest: each(12.0, 20.0) })) == ["a"]
}

test "any request is answered, by any instrument" (pick: Pick, instrument: Instrument) {
  answer =
    ask(fast_stars_at(pick), Pick { ..pick, date: none, offsets: none }, instrument, "2027-01-07")
  expect answer.candidates.size <= pick.limit
}

// ---- Neighbors ----

test "equally bright neighbors confuse the camera, even with no contrast" {
  b_magnitude = each(10.0, 10.0004)
  answer = ask_of_pair(b_magnitude, 0)
  expect ids(answer) == ["c"] and answer.rejected == rejected(crowded: 2)
  expect ask_of_pair(b_magnitude, 0, current: "a") == Answer { ..answer, kept: false }
}

test "a neighbor that's fainter, and by at least the contrast, doesn't" {
  (b_magnitude, contrast) = each((10.001, 0), (12.0, 2000))
  answer = ask_of_pair(b_magnitude, contrast)
  expect ids(answer) == ["a", "c"] and answer.rejected == rejected(crowded: 1)
}

test "a neighbor is seen however far outside the field it can confuse" {
  stars = [star_at("a", near(180.0, 135.0)), star_at("b", near(259.0, 194.0))]
  expect ask(stars, plain, with_confusion(100_000, 2000)).rejected.crowded == 1
}

test "a neighbor is seen three degrees away, with the widest field, offset and neighbor radius" {
  instrument = Instrument { ..with_confusion(3_600_000, 2000), arm: thinnest_arm() }

  // Each of these has the stars 1.99, 2.98 and 3.005 degrees east of the target.
  (dec, places) = each(
    (0.0, [(1.49, 0.0), (2.48, 0.0), (2.505, 0.0)]),
    (-90.0, [(89.5, -88.01), (89.5, -87.02), (89.5, -86.995)]),
  )
  pick = Pick { ..with_offsets([(-3600.0, 0.0)]), ra: 359.5, dec }
  neighbor = each(1, 2)
  stars = [0, neighbor].map(at => star_at("{at}", View(places[at].0, places[at].1)))
  answer = ask(stars, pick, instrument)
  expect ids(answer) == if neighbor == 1 { List<Text>() } else { ["0"] }
  expect answer.rejected == rejected(crowded: if neighbor == 1 { 1 } else { 0 })
}

// ---- Offsets ----

test "the one offset (0, 0) only adds to the answer that a pick without offsets gets" {
  without = ask(sparse_field(), sparse_pick)
  expect ids(without) == ["e", "b", "c", "f"] and without.rejected == rejected(shadows_target: 1)
  expect without.blocked is none and without.candidates.all(found => found.poses is none)

  candidates = without.candidates.map(found => {
    Candidate { ..found, poses: [Track { start: found.start, end: found.end }] }
  })

  expect ask(sparse_field(), with_offsets([(0.0, 0.0)]))
    == Answer { ..without, candidates, blocked: [1] }
}

test "a star that's exactly on the field's edge is counted at any angle, however that rounds" {
  pick = Pick { ..each(plain, with_offsets([(0.0, 0.0)])), ra: 0.0, angle: F64(each(0..45)) }
  answer =
    ask([star_at("a", near(144.0, 192.0), 16.0), star_at("b", near(-144.001, 192.0), 16.0)], pick)
  expect answer.rejected.too_faint == 1
}

test "a nod has a pose for each offset, even those that repeat" {
  answer = ask(sparse_field(), with_offsets([(0.0, 0.0), (30.0, 0.0), (30.0, 0.0), (0.0, 0.0)]))
  expect ids(answer) == ["b", "c", "f"] and answer.rejected == rejected(1, 1)
  expect answer.blocked == [1, 2, 2, 1]

  [first, second, third, last] = tracks(answer.candidates[0])[..] else panic("there are four")
  expect is_near(first.start, 108.0, 0.0, -15.11, 414.32) and first.end == first.start
  expect is_near(second.start, 138.0, 0.0, -19.03, 423.14) and second.end == second.start
  expect third == second and last == first
}

test "an offset brings a star into the field, and changes which stars shadow the target" {
  answer = ask(sparse_field(), Pick { ..with_offsets([(-60.0, 0.0)]), limit: 20 })
  expect ids(answer) == ["d", "a", "e", "b", "c"]
  expect answer.rejected == rejected(shadows_target: 1) and answer.blocked == [1]
  expect is_near(answer.candidates[0].start, 228.0, 36.0, -27.61, 492.02)
}

test "a candidate's own poses are the first offset's, and the order doesn't change the choice" {
  forward = ask(sparse_field(), with_offsets([(-60.0, 0.0), (0.0, 0.0)]))
  backward = ask(sparse_field(), with_offsets([(0.0, 0.0), (-60.0, 0.0)]))
  expect ids(forward) == ["e", "b", "c"] and forward.rejected == rejected(1, 2)
  expect ids(backward) == ids(forward) and backward.rejected == forward.rejected
  expect forward.blocked == [1, 2] and backward.blocked == [2, 1]
  expect is_near(forward.candidates[0].start, 156.0, 0.0, -21.31, 429.34)
  expect is_near(backward.candidates[0].start, 216.0, 0.0, -28.37, 454.59)
}

test "stars that come after the list is full aren't counted" {
  answer = ask(sparse_field(), Pick { ..with_offsets([(-60.0, 0.0), (0.0, 0.0)]), limit: 1 })
  expect ids(answer) == ["e"] and answer.rejected == rejected(1, 1) and answer.blocked == [0, 2]
}

test "every offset is checked through the whole rotation" {
  answer = ask(sparse_field(), Pick { ..with_offsets([(0.0, 0.0), (20.0, -30.0)]), rotation: 90.0 })
  expect ids(answer) == ["c", "f"] and answer.checked_angles == 91
  expect answer.rejected == rejected(1, 2) and answer.blocked == [3, 3]

  track = tracks(answer.candidates[0])[1]
  expect is_near(track.start, -88.0, -66.0, 14.76, 345.40)
  expect is_near(track.end, 56.0, -138.0, -12.06, 267.92)
}

test "a target at the field's edge is checked at more angles" {
  answer = ask(sparse_field(), Pick { ..with_offsets([(240.0, 0.0)]), rotation: 90.0 })
  expect ids(answer).is_empty() and answer.checked_angles == 96
  expect answer.rejected == rejected(out_of_reach: 1) and answer.blocked == [1]
}

test "an offset at the pole brings in a star, and its neighbor too" {
  pick = Pick { ..with_offsets([(-150.0, 0.0)]), ra: 0.0, dec: -90.0 }
  (p, r) = (star_at("p", View(90.0, -89.9), 8.0), star_at("r", View(90.0, -89.95), 12.0))
  alone = ask([p, r], pick)
  expect ids(alone) == ["p", "r"] and alone.rejected == rejected()
  expect is_near(alone.candidates[0].start, 210.0, 0.0, -27.70, 451.77)

  crowded = ask([p, r, star_at("q", View(90.0, -89.899), 9.9)], pick)
  expect ids(crowded) == ["r"]
    and crowded.rejected == rejected(crowded: 2)
    and crowded.blocked == [0]
}

test "any request with its offsets in the field is answered, by any instrument" (
  pick: Pick,
  instrument: Instrument,
  fractions: [(Fraction, Fraction); 3],
) {
  radius = F64(instrument.arm.field_radius) / 1000.0
  offsets = fractions.map(((x, y)) => OffsetInArcseconds { x: x * radius, y: y * radius })
  answer = ask(fast_stars_at(pick), Pick { ..pick, date: none, offsets }, instrument, "2027-01-07")
  expect answer.candidates.size <= pick.limit
}

// ---- The current star ----

test "the current star is listed first, even from beyond the limit" {
  answer = ask(sparse_field(), Pick { ..sparse_pick, current: "f", limit: 2 })
  expect ids(answer) == ["f", "e"] and answer.kept == true
  expect answer.rejected == rejected(shadows_target: 1)

  first = answer.candidates[0]
  expect is_near(first.start, -16.2, 108.0, 1.83, 508.26) and first.end == first.start
}

test "no star is passed over if the current one fills the list" {
  current: StarId = each("f", "e")
  answer = ask(sparse_field(), Pick { ..sparse_pick, current, limit: 1 })
  expect ids(answer) == [current] and answer.kept == true and answer.rejected == rejected()
}

test "the current star's poses are for this pick's angles" {
  pick = Pick { ..sparse_pick, angle: 10.0, rotation: 10.0, limit: 2 }
  without = ask(sparse_field(), pick)
  expect ids(without) == ["a", "e"] and without.kept is none

  answer = ask(sparse_field(), Pick { ..pick, current: "c" })
  expect ids(answer) == ["c", "a"] and answer.kept == true
  expect answer.checked_angles == 11 and answer.rejected == rejected()
  expect is_near(answer.candidates[0].start, -100.11, -54.21, 16.15, 359.99)
  expect is_near(answer.candidates[0].end, -89.17, -70.77, 15.16, 341.10)
}

test "the current star has a pose for each offset" {
  pick = Pick { ..with_offsets([(0.0, 0.0), (30.0, 0.0)]), current: "f", limit: 2 }
  answer = ask(sparse_field(), pick)
  expect ids(answer) == ["f", "b"] and answer.kept == true
  expect answer.rejected == rejected(1, 1) and answer.blocked == [1, 2]

  track = tracks(answer.candidates[0])[1]
  expect is_near(track.start, 13.8, 108.0, -1.56, 508.19) and track.end == track.start

  alone = ask(sparse_field(), Pick { ..pick, limit: 1 })
  expect ids(alone) == ["f"] and alone.blocked == [0, 0]
}

test "an id that isn't in the catalog, even by its case, isn't kept and changes nothing" {
  expect ask(sparse_field(), Pick { ..sparse_pick, current: each("zz", "C") })
    == Answer { ..ask(sparse_field(), sparse_pick), kept: false }
}

test "the current star isn't kept after a slew" {
  answer = ask(sparse_field(), Pick { ..sparse_pick, ra: 20.0, current: "c" })
  expect ids(answer).is_empty() and answer.kept == false and answer.rejected == rejected()
}

test "the current star isn't kept if this pick can't use it" {
  (pick, current) = each(
    (sparse_pick, "a"),  // It's behind the target.
    (sparse_pick, "d"),  // It's outside the field.
    (Pick { ..sparse_pick, faintest: 11.999 }, "f"),
    (Pick { ..sparse_pick, target_radius: 10.0 }, "f"),
    (with_offsets([(0.0, 0.0), (30.0, 0.0)]), "e"),
  )

  limit = each(1, 5)
  expect ask(sparse_field(), Pick { ..pick, limit, current })
    == Answer { ..ask(sparse_field(), Pick { ..pick, limit }), kept: false }
}

test "the current star still confuses the camera about a fainter neighbor" {
  stars = [star_at("a", near(90.0, 0.0), 9.0), star_at("b", near(92.0, 0.0), 12.0)]
  answer = ask(stars, Pick { ..plain, current: "a" })
  expect ids(answer) == ["a"] and answer.kept == true and answer.rejected == rejected(crowded: 1)
}
