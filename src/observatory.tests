import ./helpers { sample_instrument, star_at, star_near }
import ./star { Star }

fn date(text: Str) -> time.Date { time.Date.read(text) else panic("that's a date") }

fn ask(stars: [Star], pick: Pick) -> Answer {
  observatory = Observatory { catalog: Catalog(stars, 0), instrument: sample_instrument() }
  observatory.answer(pick, today: date("2000-01-01"))
}

fn Answer.ids(self) -> List<Text> { @candidates.map(candidate => Text(candidate.star)) }

const plain = Pick { ra: 0.0, dec: 0.0, angle: 0.0, rotation: 0.0, date: none, faintest: none }

test "a candidate has the arm's first and last positions" {
  answer = ask([star_near("a", -90.0, 0.0, 9.5)], Pick { ..plain, rotation: 90.0 })
  [found] = answer.candidates[..] else panic("there's one candidate")
  expect found.mag == 9.5 and found.ra == 359.975 and found.dec == 0.0
  expect found.start == Pose { x: -90.0, y: 0.0, swing: 12.6803835, extension: 410.0 }
  expect found.end == Pose { x: 0.0, y: -90.0, swing: 0.0, extension: 310.0 }
  expect answer.checked_angles == 91
}

test "the arm goes to where the star is on the date, which is today unless it's given" {
  stars = [star_at("a", 0.025, 0.0, north: -1000.0)]
  expect ask(stars, plain).candidates[0].start.y == 0.0
  expect ask(stars, Pick { ..plain, date: date("2028-01-01") }).candidates[0].start.y == -28.0
  expect ask(stars, Pick {
    ..plain,
    date: date(each("1949-06-01", "2101-06-01")),
  }) fails DateOutOfRange {}
}

test "a large target needs more room, on top of the clearance" {
  stars = [star_near("a", 0.0, -44.0)]
  expect ask(stars, Pick { ..plain, target_radius: 30.0 }).ids() == ["a"]
  expect ask(stars, Pick { ..plain, target_radius: 30.001 }).rejected.shadows_target == 1
}

test "a console can tighten the camera's faint limit, but not loosen it" {
  stars = [star_near("a", 50.0, 0.0, 12.0), star_near("b", 90.0, 0.0, 15.5)]
  expect ask(stars, Pick { ..plain, faintest: 11.9 }).rejected.too_faint == 2
  expect ask(stars, Pick { ..plain, faintest: each(12.0, 20.0) }).ids() == ["a"]
}

test "a neighbor is seen however far outside the field it can confuse" {
  confusion = field.Confusion { radius: 100_000, contrast: 2000 }
  observatory = Observatory {
    catalog: Catalog([star_near("a", 180.0, 135.0), star_near("b", 259.0, 194.0)], 0),
    instrument: Instrument { ..sample_instrument(), confusion },
  }

  expect observatory.answer(plain, date("2000-01-01")).rejected.crowded == 1
}

test "any request is answered, by any instrument" (pick: Pick, instrument: Instrument) {
  stars = [star_at("a", pick.ra, pick.dec, 9000.0), star_at("b", pick.ra, pick.dec, 0.0, -4000.0)]
  answer = Observatory { catalog: Catalog(stars, 0), instrument }.answer(
    Pick { ..pick, date: none },
    date("2027-01-07"),
  )
  expect answer.candidates.size <= pick.limit
}
