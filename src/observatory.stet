// Answers a console's question from the catalog and the instrument, in the console's own units.
part proofs/observatory

import json { Json }
import time
import ./arm { Arm }
import ./catalog { Catalog }
import ./exposure { Degrees, Exposure }
import ./field { Field, Sighting }
import ./instrument { Instrument, MarginInArcseconds }
import ./picker { Demands, Flaw }
import ./plane { Offset, Point }
import ./sky { Day, Declination, RightAscension, View }
import ./star { RawMagnitude, Star, StarId }

pub data Observatory { catalog: Catalog, instrument: Instrument }

// With this many candidates and offsets, a reply is under 58,000 bytes, so it fits in one datagram.
type Limit = Int where 1 <= it <= 20
type Offsets = List<OffsetInArcseconds> where 1 <= it.size <= 16, "must have 1 to 16 offsets"

// In arcseconds. No instrument has a wider field.
type Shift = F64 where -3600.0 <= it <= 3600.0

// Where the target is put, in the instrument's axes.
pub data OffsetInArcseconds { x: Shift, y: Shift }

pub data Pick is Json {
  ra: RightAscension,
  dec: Declination,
  angle: Degrees,
  rotation: Degrees,
  date: time.Date?,
  target_radius: MarginInArcseconds = 0.0,
  faintest: RawMagnitude?,
  limit: Limit = 5,
  offsets: Offsets? = none,
  current: StarId? = none,  // the star that the camera is locked on
}

type Thousandths = Decimal(3)
type ExactDegrees = Decimal(7)

pub data Pose { x: Thousandths, y: Thousandths, swing: ExactDegrees, extension: Thousandths }

pub data Track { start: Pose, end: Pose }

pub data Candidate {
  star: StarId,
  mag: Thousandths,
  ra: ExactDegrees,
  dec: ExactDegrees,
  start: Pose,
  end: Pose,
  poses: List<Track>?,  // one for each offset, if the pick has any
}

pub data Rejected { too_faint: Int, out_of_reach: Int, shadows_target: Int, crowded: Int }

pub data Answer is Json {
  date: time.Date,
  checked_angles: Int,
  candidates: List<Candidate>,
  rejected: Rejected,
  blocked: List<Int>?,  // one for each offset, if the pick has any
  kept: Bool?,          // whether the first candidate is the current star, if the pick has one
}

pub data DateOutOfRange {}

pub data OffsetOutOfField { index: Int }

fn exact(degrees: F64) -> ExactDegrees { ExactDegrees.units(sky.nearest(degrees * 1e7)) }

fn Pose.of(tip: Point, arm: Arm) -> Pose {
  Pose {
    x: Thousandths.units(tip.x),
    y: Thousandths.units(tip.y),
    swing: exact(arm.swing(tip)),
    extension: Thousandths.units(arm.extension(tip)),
  }
}

spec fn Pose.is_at(self, tip: Point, arm: Arm) -> Bool {
  @x.units == tip.x and @y.units == tip.y and @extension.units == arm.extension(tip)
}

// True if the arm's head is on the star at the first and the last checked angle, at that offset.
spec fn Track.follows(self, star: Sighting, offset: Offset, demands: Demands) -> Bool {
  angles = demands.exposure.angles
  @start.is_at(Point.around(offset, star.projection, angles[0]), demands.arm)
    and @end.is_at(Point.around(offset, star.projection, angles[angles.size - 1]), demands.arm)
}

fn Track.of(star: Sighting, offset: Offset, demands: Demands) -> Track {
  claim result.follows(star, offset, demands)
  claim if demands.is_in_reach(star, offset) and demands.is_clear(star, offset) {
    result.start.is_safe(demands.arm, offset, demands.exposure.clear_radius)
      and result.end.is_safe(demands.arm, offset, demands.exposure.clear_radius)
  }

  Track {
    start: Pose.of(demands.exposure.start(star.projection, offset), demands.arm),
    end: Pose.of(demands.exposure.end(star.projection, offset), demands.arm),
  }
}

// True if this is that star, with its own poses for the first offset, and any others in order.
spec fn Candidate.describes(self, star: Sighting, demands: Demands) -> Bool {
  offsets = demands.exposure.offsets
  @star == star.id
    and @mag.units == star.magnitude
    and Track { start: @start, end: @end }.follows(star, offsets[0], demands)
    and if @poses is some(tracks) {
      tracks.size == offsets.size
        and every at, track in tracks { track.follows(star, offsets[at], demands) }
    } else {
      true
    }
}

fn Candidate.of(star: Sighting, demands: Demands, lists_poses: Bool) -> Candidate {
  claim result.describes(star, demands) and (result.poses is not none) == lists_poses
  claim if demands.can_follow(star) {
    result.is_safe(demands.arm, demands.exposure.offsets, demands.exposure.clear_radius)
  }

  (ra, dec) = star.place.coordinates()
  tracks = demands.exposure.offsets.map(offset => Track.of(star, offset, demands))
  Candidate {
    star: star.id,
    mag: Thousandths.units(star.magnitude),
    ra: exact(ra),
    dec: exact(dec),
    start: tracks[0].start,
    end: tracks[0].end,
    poses: if lists_poses { tracks } else { none },
  }
}

fn Rejected.of(flaws: [Flaw]) -> Rejected {
  Rejected {
    too_faint: flaws.count(flaw => flaw is :too_faint),
    out_of_reach: flaws.count(flaw => flaw is :out_of_reach),
    shadows_target: flaws.count(flaw => flaw is :shadows_target),
    crowded: flaws.count(flaw => flaw is :crowded),
  }
}

// The nanoarcsecond is for an offset that's exactly on the edge, but isn't exact as a float.
fn OffsetInArcseconds.is_in_field(self, arm: Arm) -> Bool {
  @x.hypot(@y) <= F64(arm.field_radius) / 1000.0 + 1e-9
}

fn OffsetInArcseconds.in_mas(self) -> Offset {
  claim result.x == sky.to_mas(@x) and result.y == sky.to_mas(@y)

  Point { x: sky.to_mas(@x), y: sky.to_mas(@y) }
}

fn Pick.offsets_in_mas(self) -> List<Offset> {
  claim match @offsets {
    some(offsets) => result.size == offsets.size
      and every at, offset in offsets { result[at] == offset.in_mas() }
    none => result == [plane.origin]
  }

  offsets = @offsets else return [plane.origin]
  offsets.map(offset => offset.in_mas())
}

fn Pick.demands(self, instrument: Instrument) -> Demands {
  claim result.arm == instrument.arm and result.confusion == instrument.confusion
  claim result.faintest <= instrument.faintest
  claim result.faintest == match @faintest {
    some(asked) => min(star.round_magnitude(asked), instrument.faintest)
    none => instrument.faintest
  }

  claim result.exposure.offsets == @offsets_in_mas()
  claim result.exposure.turns_through(@angle, @rotation)
  claim exposure.are_small_steps(
    result.exposure.angles.size - 1,
    @rotation,
    result.arm,
    result.exposure.clear_radius,
    result.exposure.spread,
  )
  claim result.exposure.clear_radius == instrument.clearance + sky.to_mas(@target_radius)

  clear_radius = instrument.clearance + sky.to_mas(@target_radius)

  // A console can ask for brighter stars, as under cloud, but not for any that the camera can't
  // see.
  faintest = @faintest.map(asked => min(star.round_magnitude(asked), instrument.faintest))
  Demands {
    arm: instrument.arm,
    exposure: Exposure(instrument.arm, @angle, @rotation, clear_radius, @offsets_in_mas()),
    faintest: faintest else instrument.faintest,
    confusion: instrument.confusion,
  }
}

// True if the arm can be sent to this x, y and extension, and there leaves `clear_radius` around
// the target alone.
pub spec fn Pose.is_safe(self, arm: Arm, offset: Offset, clear_radius: Int) -> Bool {
  tip = Point { x: @x.units, y: @y.units }
  arm.min_extension <= @extension.units <= arm.max_extension
    and arm.can_reach(tip)
    and arm.casts_no_shadow(tip, offset, clear_radius)
}

spec fn Candidate.is_safe(self, arm: Arm, offsets: [Offset], clear_radius: Int) -> Bool {
  offsets.size >= 1
    and @start.is_safe(arm, offsets[0], clear_radius)
    and @end.is_safe(arm, offsets[0], clear_radius)
    and if @poses is some(tracks) {
      tracks.size == offsets.size and every at, track in tracks {
        track.start.is_safe(arm, offsets[at], clear_radius)
          and track.end.is_safe(arm, offsets[at], clear_radius)
      }
    } else {
      true
    }
}

// Where a star of the catalog appears on that day, if it's near enough to the target to matter.
spec fn Observatory.sight(self, star: Star, pick: Pick, day: Day, demands: Demands) -> Sighting? {
  radius = @instrument.arm.field_radius + demands.exposure.spread + @instrument.confusion.radius
  field.sight(star, View(pick.ra, pick.dec), radius, day - @catalog.epoch)
}

// True if the star is in the field and bright enough, the arm can follow it through every offset
// and checked angle without shadowing the target, and no other star of the catalog could be
// mistaken for it.
spec fn Observatory.is_usable(
  self,
  star: Sighting,
  pick: Pick,
  day: Day,
  demands: Demands,
) -> Bool {
  demands.is_in_view(star)
    and star.magnitude <= demands.faintest
    and demands.can_follow(star)
    and every other in @catalog.stars {
      if @sight(other, pick, day, demands) is some(seen) {
        not demands.confusion.can_mistake(star, seen)
      }
    }
}

// True if each candidate is a usable star of the catalog.
spec fn Observatory.offers_only_usable(
  self,
  candidates: [Candidate],
  pick: Pick,
  day: Day,
  demands: Demands,
) -> Bool {
  every candidate in candidates {
    any star in @catalog.stars {
      @sight(star, pick, day, demands) is some(seen)
        and candidate.describes(seen, demands)
        and @is_usable(seen, pick, day, demands)
    }
  }
}

// True if a usable star of the catalog is only left out of a full list of stars that precede it.
spec fn Observatory.offers_the_best(
  self,
  candidates: [Candidate],
  pick: Pick,
  day: Day,
  demands: Demands,
) -> Bool {
  every star in @catalog.stars {
    if @sight(star, pick, day, demands) is some(seen) and @is_usable(seen, pick, day, demands) {
      candidates.any(listed => listed.star == star.id)
        or (candidates.size == pick.limit
          and every listed in candidates { listed.precedes(star.magnitude, star.id, pick.current) })
    }
  }
}

spec fn Candidate.outranks(self, magnitude: Int, id: StarId) -> Bool {
  @mag.units < magnitude or (@mag.units == magnitude and @star < id)
}

// The order of an answer: the current star, and then the others by rank.
spec fn Candidate.precedes(self, magnitude: Int, id: StarId, current: StarId?) -> Bool {
  current != id and (current == @star or @outranks(magnitude, id))
}

spec fn Answer.starts_with(self, id: StarId) -> Bool {
  @candidates.size >= 1 and @candidates[0].star == id
}

// An offset brings stars into the field, and one at its edge can have a neighbor outside it.
fn Observatory.search_radius(self, spread: exposure.Spread) -> sky.Mas {
  @instrument.arm.field_radius + spread + @instrument.confusion.radius
}

// In bytes. These were measured with the most checked angles, the longest ids and lists that had
// just grown.
const memory_per_pick = 8_000_000
const memory_per_star = 350

// Returns the most memory that `answer` takes for this pick, in bytes.
pub fn Observatory.memory_needed(self, pick: Pick, today: time.Date) -> Size {
  day = sky.day_of_date(pick.date else today) else return 0  // It's refused before the search.
  radius = @search_radius(exposure.spread_of(pick.offsets_in_mas()))
  stars = field.size_around(View(pick.ra, pick.dec), radius, @catalog, day)
  memory_per_pick + stars * memory_per_star
}

pub fn Observatory.answer(self, pick: Pick, today: time.Date) -> Answer
    fails DateOutOfRange | OffsetOutOfField {
  // Every request with its date in range and its offsets in the field is answered, for that date.
  claim succeeds
    == (1950 <= (pick.date else today).year <= 2100
      and if pick.offsets is some(offsets) {
        offsets.all(offset => offset.is_in_field(@instrument.arm))
      } else {
        true
      })

  claim if succeeds { result.date == (pick.date else today) }

  // Of the catalog's usable stars, it lists the current one and the best of the rest, in order, and
  // each of them once.
  claim if succeeds and sky.day_of_date(result.date) is some(night) {
    asked = pick.demands(@instrument)
    @offers_only_usable(result.candidates, pick, night, asked)
      and @offers_the_best(result.candidates, pick, night, asked)
      and result.checked_angles == asked.exposure.angles.size
  }

  claim if succeeds {
    result.candidates.strictly_sorted((a, b) => a.precedes(b.mag.units, b.star, pick.current))
  }

  claim if succeeds { result.candidates.all_distinct(candidate => candidate.star) }
  claim if succeeds { result.candidates.size <= pick.limit }

  // The operator is never moved off a star that's still usable.
  claim if succeeds and sky.day_of_date(result.date) is some(night) {
    asked = pick.demands(@instrument)
    every star in @catalog.stars {
      if pick.current == star.id
          and @sight(star, pick, night, asked) is some(seen)
          and @is_usable(seen, pick, night, asked) {
        result.starts_with(star.id)
      }
    }
  }

  claim if succeeds {
    if pick.current is some(id) {
      result.kept == result.starts_with(id)
    } else {
      result.kept is none
    }
  }

  // It has `poses` and `blocked` if, and only if, the pick has offsets.
  claim if succeeds {
    (result.blocked is none) == (pick.offsets is none) and every candidate in result.candidates {
      (candidate.poses is none) == (pick.offsets is none)
    }
  }

  // Each pose's x, y and extension are safe. Its swing is only tested.
  claim if succeeds {
    clear_radius = @instrument.clearance + sky.to_mas(pick.target_radius)
    every candidate in result.candidates {
      candidate.is_safe(@instrument.arm, pick.offsets_in_mas(), clear_radius)
        and candidate.mag.units <= @instrument.faintest
    }
  }

  if pick.offsets is some(offsets)
      and offsets.find_where(offset => not offset.is_in_field(@instrument.arm)) is some(index) {
    fail OffsetOutOfField { index }
  }

  date = pick.date else today
  day = sky.day_of_date(date) else fail DateOutOfRange {}
  demands = pick.demands(@instrument)
  radius = @search_radius(demands.exposure.spread)
  field = Field.around(View(pick.ra, pick.dec), radius, @catalog, day, demands.confusion.radius)
  choice = picker.choose(field, demands, pick.limit, pick.current)
  has_offsets = pick.offsets is not none
  candidates = choice.candidates.map(star => Candidate.of(star, demands, lists_poses: has_offsets))
  proof chosen_are_usable(self, field, choice.candidates, candidates, pick, day, demands)
  proof chosen_are_the_best(self, field, choice.candidates, candidates, pick, day, demands)
  proof order_is_kept(choice.candidates, candidates, demands, pick.current)
  Answer {
    date,
    checked_angles: demands.exposure.angles.size,
    candidates,
    rejected: Rejected.of(choice.flaws),
    blocked: if has_offsets { choice.blocked } else { none },
    kept: if pick.current is not none { choice.kept } else { none },
  }
}

// A current star that isn't kept leaves no trace in the rest of the answer.
pub proof fn unkept_star_changes_nothing(observatory: Observatory, pick: Pick, today: time.Date) {
  claim if observatory.answer(pick, today) returns answer and answer.kept == false {
    observatory.answer(Pick { ..pick, current: none }, today) returns without
      and without == Answer { ..answer, kept: none }
  }
}

// True if every other near star of the catalog is fainter than this one, or beyond the radius.
spec fn Observatory.outshines_neighbors(
  self,
  star: Sighting,
  pick: Pick,
  day: Day,
  demands: Demands,
) -> Bool {
  radius = @instrument.confusion.radius
  every other in @catalog.stars {
    if other.id != star.id and @sight(other, pick, day, demands) is some(seen) {
      (east, north) =
        (star.projection.east - seen.projection.east, star.projection.north - seen.projection.north)
      other.magnitude > star.magnitude or east * east + north * north > radius * radius
    }
  }
}

// Whatever the contrast, no candidate has an equally bright or brighter star beside it.
pub proof fn candidates_outshine_neighbors(observatory: Observatory, pick: Pick, today: time.Date) {
  claim if observatory.answer(pick, today) returns answer
      and sky.day_of_date(answer.date) is some(night) {
    asked = pick.demands(observatory.instrument)
    every candidate in answer.candidates {
      any star in observatory.catalog.stars {
        observatory.sight(star, pick, night, asked) is some(seen)
          and candidate.describes(seen, asked)
          and observatory.outshines_neighbors(seen, pick, night, asked)
      }
    }
  }
}
