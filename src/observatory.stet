// Answers a console's question from the catalog and the instrument, in the console's own units.
part proofs/observatory

import json { Json }
import time
import ./arm { Arm }
import ./catalog { Catalog }
import ./exposure { Degrees, Exposure }
import ./field { Field, Sighting }
import ./instrument { Instrument, MarginInArcseconds }
import ./picker { Demands, Flaw }
import ./plane { Point }
import ./sky { Day, Declination, RightAscension, View }
import ./star { RawMagnitude, Star, StarId }

pub data Observatory { catalog: Catalog, instrument: Instrument }

// With this many candidates, a reply is under 8 KB, which any system takes as one datagram.
type Limit = Int where 1 <= it <= 20

pub data Pick is Json {
  ra: RightAscension,
  dec: Declination,
  angle: Degrees,
  rotation: Degrees,
  date: time.Date?,
  target_radius: MarginInArcseconds = 0.0,
  faintest: RawMagnitude?,
  limit: Limit = 5,
}

type Thousandths = Decimal(3)
type ExactDegrees = Decimal(7)

pub data Pose { x: Thousandths, y: Thousandths, swing: ExactDegrees, extension: Thousandths }

pub data Candidate {
  star: StarId,
  mag: Thousandths,
  ra: ExactDegrees,
  dec: ExactDegrees,
  start: Pose,
  end: Pose,
}

pub data Rejected { too_faint: Int, out_of_reach: Int, shadows_target: Int, crowded: Int }

pub data Answer is Json {
  date: time.Date,
  checked_angles: Int,
  candidates: List<Candidate>,
  rejected: Rejected,
}

pub data DateOutOfRange {}

fn exact(degrees: F64) -> ExactDegrees { ExactDegrees.units(sky.nearest(degrees * 1e7)) }

fn Pose.of(tip: Point, arm: Arm) -> Pose {
  Pose {
    x: Thousandths.units(tip.x),
    y: Thousandths.units(tip.y),
    swing: exact(arm.swing(tip)),
    extension: Thousandths.units(arm.extension(tip)),
  }
}

spec fn Pose.is_at(self, tip: Point, arm: Arm) -> Bool {
  @x.units == tip.x and @y.units == tip.y and @extension.units == arm.extension(tip)
}

// True if this is that star, with the arm's head on it at the first and the last checked angle.
spec fn Candidate.describes(self, star: Sighting, demands: Demands) -> Bool {
  angles = demands.exposure.angles
  @star == star.id
    and @mag.units == star.magnitude
    and @start.is_at(Point.of(star.offset, angles[0]), demands.arm)
    and @end.is_at(Point.of(star.offset, angles[angles.size - 1]), demands.arm)
}

fn Candidate.of(star: Sighting, demands: Demands) -> Candidate {
  claim result.describes(star, demands)
  claim if demands.can_follow(star) {
    result.start.is_safe(demands.arm, demands.exposure.clear_radius)
      and result.end.is_safe(demands.arm, demands.exposure.clear_radius)
  }

  (ra, dec) = star.place.coordinates()
  Candidate {
    star: star.id,
    mag: Thousandths.units(star.magnitude),
    ra: exact(ra),
    dec: exact(dec),
    start: Pose.of(demands.exposure.start(star.offset, plane.origin), demands.arm),
    end: Pose.of(demands.exposure.end(star.offset, plane.origin), demands.arm),
  }
}

fn Rejected.of(flaws: [Flaw]) -> Rejected {
  Rejected {
    too_faint: flaws.count(flaw => flaw is :too_faint),
    out_of_reach: flaws.count(flaw => flaw is :out_of_reach),
    shadows_target: flaws.count(flaw => flaw is :shadows_target),
    crowded: flaws.count(flaw => flaw is :crowded),
  }
}

fn Pick.demands(self, instrument: Instrument) -> Demands {
  claim result.arm == instrument.arm and result.confusion == instrument.confusion
  claim result.faintest <= instrument.faintest
  claim result.faintest == match @faintest {
    some(asked) => min(star.round_magnitude(asked), instrument.faintest)
    none => instrument.faintest
  }

  claim result.exposure.turns_through(@angle, @rotation)
  claim exposure.are_small_steps(
    result.exposure.angles.size - 1,
    @rotation,
    result.arm,
    result.exposure.clear_radius,
    result.exposure.spread,
  )
  claim result.exposure.clear_radius == instrument.clearance + sky.to_mas(@target_radius)

  clear_radius = instrument.clearance + sky.to_mas(@target_radius)

  // A console can ask for brighter stars, as under cloud, but not for any that the camera can't
  // see.
  faintest = @faintest.map(asked => min(star.round_magnitude(asked), instrument.faintest))
  Demands {
    arm: instrument.arm,
    exposure: Exposure(instrument.arm, @angle, @rotation, clear_radius, [plane.origin]),
    faintest: faintest else instrument.faintest,
    confusion: instrument.confusion,
  }
}

// True if the arm can be sent to this x, y and extension, and there leaves `clear_radius` around
// the target alone.
pub spec fn Pose.is_safe(self, arm: Arm, clear_radius: Int) -> Bool {
  tip = Point { x: @x.units, y: @y.units }
  arm.min_extension <= @extension.units <= arm.max_extension
    and arm.can_reach(tip)
    and arm.casts_no_shadow(tip, plane.origin, clear_radius)
}

// Where a star of the catalog appears on that day, if it's near enough to the target to matter.
spec fn Observatory.sight(self, star: Star, pick: Pick, day: Day) -> Sighting? {
  radius = @instrument.arm.field_radius + @instrument.confusion.radius
  field.sight(star, View(pick.ra, pick.dec), radius, day - @catalog.epoch)
}

// True if the star is in the field and bright enough, the arm can follow it through every checked
// angle without shadowing the target, and no other star of the catalog could be mistaken for it.
spec fn Observatory.is_usable(
  self,
  star: Sighting,
  pick: Pick,
  day: Day,
  demands: Demands,
) -> Bool {
  demands.is_in_view(star)
    and star.magnitude <= demands.faintest
    and demands.can_follow(star)
    and every other in @catalog.stars {
      if @sight(other, pick, day) is some(seen) { not demands.confusion.can_mistake(star, seen) }
    }
}

// True if each candidate is a usable star of the catalog.
spec fn Observatory.offers_only_usable(
  self,
  candidates: [Candidate],
  pick: Pick,
  day: Day,
  demands: Demands,
) -> Bool {
  every candidate in candidates {
    any star in @catalog.stars {
      @sight(star, pick, day) is some(seen)
        and candidate.describes(seen, demands)
        and @is_usable(seen, pick, day, demands)
    }
  }
}

// True if a usable star of the catalog is only left out of a full list of stars that outrank it.
spec fn Observatory.offers_the_best(
  self,
  candidates: [Candidate],
  pick: Pick,
  day: Day,
  demands: Demands,
) -> Bool {
  every star in @catalog.stars {
    if @sight(star, pick, day) is some(seen) and @is_usable(seen, pick, day, demands) {
      candidates.any(listed => listed.star == star.id)
        or (candidates.size == pick.limit
          and every listed in candidates { listed.outranks(star.magnitude, star.id) })
    }
  }
}

spec fn Candidate.outranks(self, magnitude: Int, id: StarId) -> Bool {
  @mag.units < magnitude or (@mag.units == magnitude and @star < id)
}

pub fn Observatory.answer(self, pick: Pick, today: time.Date) -> Answer fails DateOutOfRange {
  // Every request for a date in range is answered, and for that date.
  claim succeeds == (1950 <= (pick.date else today).year <= 2100)
  claim if succeeds { result.date == (pick.date else today) }

  // It lists the best of the catalog's usable stars, in order, and each of them once.
  claim if succeeds and sky.day_of_date(result.date) is some(night) {
    asked = pick.demands(@instrument)
    @offers_only_usable(result.candidates, pick, night, asked)
      and @offers_the_best(result.candidates, pick, night, asked)
      and result.checked_angles == asked.exposure.angles.size
  }

  claim if succeeds {
    result.candidates.strictly_sorted((a, b) => a.outranks(b.mag.units, b.star))
  }

  claim if succeeds { result.candidates.all_distinct(candidate => candidate.star) }
  claim if succeeds { result.candidates.size <= pick.limit }

  // Each pose's x, y and extension are safe. Its swing is only tested.
  claim if succeeds {
    clear_radius = @instrument.clearance + sky.to_mas(pick.target_radius)
    every candidate in result.candidates {
      candidate.start.is_safe(@instrument.arm, clear_radius)
        and candidate.end.is_safe(@instrument.arm, clear_radius)
        and candidate.mag.units <= @instrument.faintest
    }
  }

  date = pick.date else today
  day = sky.day_of_date(date) else fail DateOutOfRange {}
  demands = pick.demands(@instrument)

  // A star at the edge of the field can have a neighbor outside it.
  radius = demands.arm.field_radius + demands.confusion.radius
  field = Field.around(View(pick.ra, pick.dec), radius, @catalog, day, demands.confusion.radius)
  choice = picker.choose(field, demands, pick.limit)
  candidates = choice.candidates.map(star => Candidate.of(star, demands))
  proof chosen_are_usable(self, field, choice.candidates, candidates, pick, day, demands)
  proof chosen_are_the_best(self, field, choice.candidates, candidates, pick, day, demands)
  proof order_is_kept(choice.candidates, candidates, demands)
  Answer {
    date,
    checked_angles: demands.exposure.angles.size,
    candidates,
    rejected: Rejected.of(choice.flaws),
  }
}
