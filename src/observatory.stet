// Answers a console's question from the catalog and the instrument, in the console's own units.
import json { Json }
import time
import ./arm { Arm }
import ./catalog { Catalog }
import ./exposure { Degrees, Exposure }
import ./field { Field, Sighting }
import ./instrument { Instrument, MarginInArcseconds }
import ./picker { Demands, Flaw }
import ./plane { Point }
import ./sky { Declination, RightAscension, View }
import ./star { RawMagnitude, StarId }

pub data Observatory { catalog: Catalog, instrument: Instrument }

// With this many candidates, a reply is under 8 KB, which any system takes as one datagram.
type Limit = Int where 1 <= it <= 20

pub data Pick is Json {
  ra: RightAscension,
  dec: Declination,
  angle: Degrees,
  rotation: Degrees,
  date: time.Date?,
  target_radius: MarginInArcseconds = 0.0,
  faintest: RawMagnitude?,
  limit: Limit = 5,
}

type Thousandths = Decimal(3)
type ExactDegrees = Decimal(7)

pub data Pose { x: Thousandths, y: Thousandths, swing: ExactDegrees, extension: Thousandths }

pub data Candidate {
  star: StarId,
  mag: Thousandths,
  ra: ExactDegrees,
  dec: ExactDegrees,
  start: Pose,
  end: Pose,
}

pub data Rejected { too_faint: Int, out_of_reach: Int, shadows_target: Int, crowded: Int }

pub data Answer is Json {
  date: time.Date,
  checked_angles: Int,
  candidates: List<Candidate>,
  rejected: Rejected,
}

pub data DateOutOfRange {}

fn exact(degrees: F64) -> ExactDegrees { ExactDegrees.units(sky.nearest(degrees * 1e7)) }

fn Pose.of(tip: Point, arm: Arm) -> Pose {
  Pose {
    x: Thousandths.units(tip.x),
    y: Thousandths.units(tip.y),
    swing: exact(arm.swing(tip)),
    extension: Thousandths.units(arm.extension(tip)),
  }
}

fn Candidate.of(star: Sighting, demands: Demands) -> Candidate {
  claim result.star == star.id and result.mag.units == star.magnitude
  claim if demands.can_follow(star) {
    result.start.is_safe(demands.arm, demands.exposure.clear_radius)
      and result.end.is_safe(demands.arm, demands.exposure.clear_radius)
  }

  (ra, dec) = star.place.coordinates()
  Candidate {
    star: star.id,
    mag: Thousandths.units(star.magnitude),
    ra: exact(ra),
    dec: exact(dec),
    start: Pose.of(demands.exposure.start(star.offset), demands.arm),
    end: Pose.of(demands.exposure.end(star.offset), demands.arm),
  }
}

fn Rejected.of(flaws: [Flaw]) -> Rejected {
  Rejected {
    too_faint: flaws.count(flaw => flaw is :too_faint),
    out_of_reach: flaws.count(flaw => flaw is :out_of_reach),
    shadows_target: flaws.count(flaw => flaw is :shadows_target),
    crowded: flaws.count(flaw => flaw is :crowded),
  }
}

fn Pick.demands(self, instrument: Instrument) -> Demands {
  claim result.arm == instrument.arm and result.confusion == instrument.confusion
  claim result.faintest <= instrument.faintest
  claim result.faintest == match @faintest {
    some(asked) => min(star.round_magnitude(asked), instrument.faintest)
    none => instrument.faintest
  }

  claim result.exposure.turns_through(@angle, @rotation)
  claim exposure.are_small_steps(
    result.exposure.angles.size - 1,
    @rotation,
    result.arm,
    result.exposure.clear_radius,
  )
  claim result.exposure.clear_radius == instrument.clearance + sky.to_mas(@target_radius)

  clear_radius = instrument.clearance + sky.to_mas(@target_radius)

  // A console can ask for brighter stars, as under cloud, but not for any that the camera can't
  // see.
  faintest = @faintest.map(asked => min(star.round_magnitude(asked), instrument.faintest))
  Demands {
    arm: instrument.arm,
    exposure: Exposure(instrument.arm, @angle, @rotation, clear_radius),
    faintest: faintest else instrument.faintest,
    confusion: instrument.confusion,
  }
}

// True if the arm can be sent to this pose, and there leaves `clear_radius` around the target
// alone.
pub spec fn Pose.is_safe(self, arm: Arm, clear_radius: Int) -> Bool {
  tip = Point { x: @x.units, y: @y.units }
  arm.min_extension <= @extension.units <= arm.max_extension
    and arm.can_reach(tip)
    and arm.casts_no_shadow(tip, clear_radius)
}

pub fn Observatory.answer(self, pick: Pick, today: time.Date) -> Answer fails DateOutOfRange {
  claim if succeeds { result.candidates.all_distinct(candidate => candidate.star) }
  claim if succeeds { result.candidates.size <= pick.limit }
  claim if succeeds {
    result.candidates.strictly_sorted(
      (a, b) => a.mag < b.mag or (a.mag == b.mag and a.star < b.star)
    )
  }

  claim if succeeds {
    clear_radius = @instrument.clearance + sky.to_mas(pick.target_radius)
    every candidate in result.candidates {
      candidate.start.is_safe(@instrument.arm, clear_radius)
        and candidate.end.is_safe(@instrument.arm, clear_radius)
        and candidate.mag.units <= @instrument.faintest
    }
  }

  date = pick.date else today
  day = sky.day_of_date(date) else fail DateOutOfRange {}
  demands = pick.demands(@instrument)

  // A star at the edge of the field can have a neighbor outside it.
  radius = demands.arm.field_radius + demands.confusion.radius
  field = Field.around(View(pick.ra, pick.dec), radius, @catalog, day)
  choice = picker.choose(field, demands, pick.limit)
  Answer {
    date,
    checked_angles: demands.exposure.angles.size,
    candidates: choice.candidates.map(star => Candidate.of(star, demands)),
    rejected: Rejected.of(choice.flaws),
  }
}
