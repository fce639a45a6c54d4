// The angles that the instrument turns through and the offsets where the target is put, and whether
// the arm can follow a star all the way.
part proofs/exposure

import ./arm { Arm, Radius }
import ./plane { Angle, Offset, Point }
import ./sky { Projection }

pub type Degrees = F64 where -360.0 <= it <= 360.0

pub const max_offsets = 16

// How far an offset can be from the origin.
pub type Spread = sky.Mas where 0 <= it <= 5_100_000

pub type Exposure {
  pub readonly offsets: List<Offset>,  // where the target is put, in the order that was asked for
  pub readonly spread: Spread,         // how far the farthest of those is from the origin
  pub readonly angles: List<Angle>,    // those that are checked, from the first to the last
  pub readonly clear_radius: Radius,   // how much around the target has to stay out of shadow
  stride: plane.Chord,                 // the longest step from one angle to the next
}
  claim 1 <= @offsets.size <= max_offsets and is_spread_of(@spread, @offsets)
  claim 1 <= @angles.size <= 110_001
  claim every at in 1..@angles.size { @angles[at].is_within(@stride, @angles[at - 1]) }

// True if that's the distance from the origin to the farthest offset, rounded up.
pub spec fn is_spread_of(spread: Int, offsets: [Offset]) -> Bool {
  every offset in offsets { offset.is_within(spread, plane.origin) }
    and (spread == 0 or any offset in offsets { not offset.is_within(spread - 1, plane.origin) })
}

pub fn spread_of(offsets: [Offset]) -> Spread {
  claim is_spread_of(result, offsets)

  var square = 0
  for at, offset in offsets {
    invariant every seen in offsets[..at] { seen.dot(seen) <= square }
    invariant square == 0 or any seen in offsets { seen.dot(seen) == square }

    square = max(square, offset.dot(offset))
  }

  root = square.isqrt()
  if root * root == square { root } else { root + 1 }
}

// True if no step is over a degree, or moves a star by more than the arm's half width and the clear
// radius, even at the edge of the field that's opposite the farthest offset. The constants leave
// room for rounding, and a radian is 57.296°.
pub spec fn are_small_steps(
  steps: Int,
  rotation: F64,
  arm: Arm,
  clear_radius: Radius,
  spread: Spread,
) -> Bool {
  gap = F64(arm.half_width + clear_radius) / F64(arm.field_radius + spread)
  0 <= steps <= 110_000
    and rotation.abs() <= F64(steps) * 1.000_001 + 1e-9
    and rotation.abs() <= F64(steps) * gap * 57.296 + 1e-9
}

// As a star passes behind the target, the arm shadows the target for over twice `max_step`. So the
// arm can't sweep across the target unnoticed between two checks.
fn count_steps(rotation: Degrees, arm: Arm, clear_radius: Radius, spread: Spread) -> Int {
  claim are_small_steps(result, rotation, arm, clear_radius, spread)

  gap = F64(arm.half_width + clear_radius) / F64(arm.field_radius + spread)
  max_step = min(1.0, gap.to_degrees())
  steps = (rotation.abs() / max_step).ceil()
  prove rotation.abs() <= steps * 1.000_001 + 1e-9
  prove rotation.abs() <= steps * gap * 57.296 + 1e-9
  prove steps.round() == steps
  sky.nearest(steps)
}

// True if the checked angles go from `angle` through `rotation`, in even steps.
pub spec fn Exposure.turns_through(self, angle: F64, rotation: F64) -> Bool {
  steps = @angles.size - 1
  @angles[0] == Angle.from_degrees(angle) and every step in 1..=steps {
    @angles[step] == Angle.from_degrees(angle + rotation * (F64(step) / F64(steps)))
  }
}

fn longest_step(angles: [Angle]) -> plane.Chord {
  claim every at in 1..angles.size { angles[at].is_within(result, angles[at - 1]) }

  var longest: plane.Chord = 0
  for at in 1..angles.size { longest = max(longest, angles[at].chord_to(angles[at - 1])) }

  longest
}

pub fn Exposure.new(
  arm: Arm,
  angle: Degrees,
  rotation: Degrees,
  clear_radius: Radius,
  offsets: [Offset],
) -> Exposure {
  require 1 <= offsets.size <= max_offsets
  claim result.clear_radius == clear_radius and result.offsets == offsets
  claim result.spread == spread_of(offsets)
  claim result.turns_through(angle, rotation)
  claim are_small_steps(result.angles.size - 1, rotation, arm, clear_radius, result.spread)

  spread = spread_of(offsets)
  steps = count_steps(rotation, arm, clear_radius, spread)
  var angles: List<Angle> = [Angle.from_degrees(angle)]
  for step in 1..=steps {
    invariant angles.size == step and angles[0] == Angle.from_degrees(angle)

    angles.push(Angle.from_degrees(angle + rotation * (F64(step) / F64(steps))))
  }

  Exposure { stride: longest_step(angles), angles, clear_radius, offsets, spread }
}

pub fn Exposure.start(self, star: Projection, offset: Offset) -> Point {
  Point.around(offset, star, @angles[0])
}

pub fn Exposure.end(self, star: Projection, offset: Offset) -> Point {
  Point.around(offset, star, @angles[@angles.size - 1])
}

const max_slack: Radius = 3_600_000

// Returns whether a star passes a test at every checked angle. A thin arm has tens of thousands, so
// this settles a run of them at once, by testing its middle with enough slack to cover its ends.
// The runs grow while there's room to spare, and shrink to a single angle near a limit.
fn Exposure.always_passes(
  self,
  star: Projection,
  offset: Offset,
  passes: fn(Point, Radius) -> Bool,
) -> Bool {
  proved require every tip: Point {
    every near: Point {
      every slack: Radius {
        if passes(tip, slack) and near.is_within(slack, tip) { passes(near, 0) }
      }
    }
  }

  claim never panics
  claim terminates
  claim result == every angle in @angles { passes(Point.around(offset, star, angle), 0) }

  pace = plane.max_move(star, @stride)
  max_span = max_slack / pace
  var done = 0, span = 0
  while done < @angles.size {
    decreases (max(@angles.size - done, 0), span)
    invariant 0 <= done <= 4_000_000 and 0 <= span <= max_span
    invariant every at in 0..min(done, @angles.size) {
      passes(Point.around(offset, star, @angles[at]), 0)
    }

    middle = min(done + span, @angles.size - 1)
    if passes(Point.around(offset, star, @angles[middle]), span * pace) {
      prove every at in done..min(middle + span + 1, @angles.size) {
        passes(Point.around(offset, star, @angles[at]), 0)
      } by {
        run_stays_near(@angles, star, pace, at, middle, span)
      }

      done = middle + span + 1
      span = min(2 * span + 1, max_span)
    } else if span == 0 {
      return false
    } else {
      span /= 4
    }
  }

  true
}

pub fn Exposure.stays_in_reach(self, arm: Arm, star: Projection, offset: Offset) -> Bool {
  claim never panics
  claim result == every angle in @angles { arm.can_reach(Point.around(offset, star, angle)) }

  @always_passes(star, offset, (tip, slack) => arm.reaches(tip, slack))
}

pub fn Exposure.is_ever_shadowed(self, arm: Arm, star: Projection, offset: Offset) -> Bool {
  claim never panics
  claim result == not every angle in @angles {
    arm.casts_no_shadow(Point.around(offset, star, angle), offset, @clear_radius)
  }

  not @always_passes(
    star,
    offset,
    (tip, slack) => not arm.shadows(tip, offset, @clear_radius, slack),
  )
}
