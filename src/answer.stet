// What a console is told, in its own units, and how that's made from the stars that were chosen.
import json { Json }
import time
import ./arm { Arm }
import ./field { Sighting }
import ./pick { CheckedPick, Pick }
import ./picker { Choice, Demands, Flaw }
import ./plane { Offset, Point }
import ./sky
import ./star { StarId }

pub type Thousandths = Decimal(3)
pub type ExactDegrees = Decimal(7)

pub data Pose { x: Thousandths, y: Thousandths, swing: ExactDegrees, extension: Thousandths }

pub data Track { start: Pose, end: Pose }

pub data Candidate {
  star: StarId,
  mag: Thousandths,
  ra: ExactDegrees,
  dec: ExactDegrees,
  start: Pose,
  end: Pose,
  poses: List<Track>?,  // one for each offset, if the pick has any
}

pub data Rejected { too_faint: Int, out_of_reach: Int, shadows_target: Int, crowded: Int }

pub data Answer is Json {
  date: time.Date,
  checked_angles: Int,
  candidates: List<Candidate>,
  rejected: Rejected,
  blocked: List<Int>?,  // one for each offset, if the pick has any
  kept: Bool?,          // whether the first candidate is the current star, if the pick has one
}

fn exact(degrees: F64) -> ExactDegrees { ExactDegrees.units(sky.nearest(degrees * 1e7)) }

fn Pose.of(tip: Point, arm: Arm) -> Pose {
  Pose {
    x: Thousandths.units(tip.x),
    y: Thousandths.units(tip.y),
    swing: exact(arm.swing(tip)),
    extension: Thousandths.units(arm.extension(tip)),
  }
}

fn Track.of(star: Sighting, offset: Offset, demands: Demands) -> Track {
  claim result.follows(star, offset, demands)
  claim if demands.is_in_reach(star, offset) and demands.is_clear(star, offset) {
    result.start.is_safe(demands.arm, offset, demands.exposure.clear_radius)
      and result.end.is_safe(demands.arm, offset, demands.exposure.clear_radius)
  }

  Track {
    start: Pose.of(demands.exposure.start(star.projection, offset), demands.arm),
    end: Pose.of(demands.exposure.end(star.projection, offset), demands.arm),
  }
}

fn Candidate.of(star: Sighting, demands: Demands, lists_poses: Bool) -> Candidate {
  claim result.describes(star, demands) and (result.poses is not none) == lists_poses
  claim if demands.can_follow(star) {
    result.is_safe(demands.arm, demands.exposure.offsets, demands.exposure.clear_radius)
  }

  (ra, dec) = star.place.coordinates()
  tracks = demands.exposure.offsets.map(offset => Track.of(star, offset, demands))
  Candidate {
    star: star.id,
    mag: Thousandths.units(star.magnitude),
    ra: exact(ra),
    dec: exact(dec),
    start: tracks[0].start,
    end: tracks[0].end,
    poses: if lists_poses { tracks } else { none },
  }
}

fn Rejected.of(flaws: [Flaw]) -> Rejected {
  Rejected {
    too_faint: flaws.count(flaw => flaw is :too_faint),
    out_of_reach: flaws.count(flaw => flaw is :out_of_reach),
    shadows_target: flaws.count(flaw => flaw is :shadows_target),
    crowded: flaws.count(flaw => flaw is :crowded),
  }
}

pub fn Answer.of(choice: Choice, demands: Demands, checked: CheckedPick) -> Answer {
  has_offsets = checked.pick.offsets is not none
  Answer {
    date: checked.date,
    checked_angles: demands.exposure.angles.size,
    candidates: choice.candidates.map(
      star => Candidate.of(star, demands, lists_poses: has_offsets)
    ),
    rejected: Rejected.of(choice.flaws),
    blocked: if has_offsets { choice.blocked } else { none },
    kept: if checked.pick.current is not none { choice.kept } else { none },
  }
}

// ---- What claims can say of an answer ----

spec fn Pose.is_at(self, tip: Point, arm: Arm) -> Bool {
  @x.units == tip.x and @y.units == tip.y and @extension.units == arm.extension(tip)
}

// True if the arm's head is on the star at the first and the last checked angle, at that offset.
spec fn Track.follows(self, star: Sighting, offset: Offset, demands: Demands) -> Bool {
  angles = demands.exposure.angles
  @start.is_at(Point.around(offset, star.projection, angles[0]), demands.arm)
    and @end.is_at(Point.around(offset, star.projection, angles[angles.size - 1]), demands.arm)
}

// True if this is that star, with its own poses for the first offset, and any others in order.
pub spec fn Candidate.describes(self, star: Sighting, demands: Demands) -> Bool {
  offsets = demands.exposure.offsets
  @star == star.id
    and @mag.units == star.magnitude
    and Track { start: @start, end: @end }.follows(star, offsets[0], demands)
    and if @poses is some(tracks) {
      tracks.size == offsets.size
        and every at, track in tracks { track.follows(star, offsets[at], demands) }
    } else {
      true
    }
}

// True if the arm can be sent to this x, y and extension, and there leaves `clear_radius` around
// the target alone.
spec fn Pose.is_safe(self, arm: Arm, offset: Offset, clear_radius: Int) -> Bool {
  tip = Point { x: @x.units, y: @y.units }
  arm.min_extension <= @extension.units <= arm.max_extension
    and arm.can_reach(tip)
    and arm.casts_no_shadow(tip, offset, clear_radius)
}

pub spec fn Candidate.is_safe(self, arm: Arm, offsets: [Offset], clear_radius: Int) -> Bool {
  offsets.size >= 1
    and @start.is_safe(arm, offsets[0], clear_radius)
    and @end.is_safe(arm, offsets[0], clear_radius)
    and if @poses is some(tracks) {
      tracks.size == offsets.size and every at, track in tracks {
        track.start.is_safe(arm, offsets[at], clear_radius)
          and track.end.is_safe(arm, offsets[at], clear_radius)
      }
    } else {
      true
    }
}

spec fn Candidate.outranks(self, magnitude: Int, id: StarId) -> Bool {
  @mag.units < magnitude or (@mag.units == magnitude and @star < id)
}

// The order of an answer: the current star, and then the others by rank.
pub spec fn Candidate.precedes(self, magnitude: Int, id: StarId, current: StarId?) -> Bool {
  current != id and (current == @star or @outranks(magnitude, id))
}

pub spec fn Answer.starts_with(self, id: StarId) -> Bool {
  @candidates.size >= 1 and @candidates[0].star == id
}

// True if it has `poses` and `blocked` just when the pick has offsets, and `kept` just when the
// pick has a current star.
pub spec fn Answer.has_fields_for(self, pick: Pick) -> Bool {
  (@kept is none) == (pick.current is none)
    and (@blocked is none) == (pick.offsets is none)
    and every candidate in @candidates { (candidate.poses is none) == (pick.offsets is none) }
}
