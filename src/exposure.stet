// The angles that the instrument turns through, and whether the arm can follow a star all the way.
import ./arm { Arm, Radius }
import ./plane { Angle, Point }
import ./sky { Offset }

pub type Degrees = F64 where -360.0 <= it <= 360.0

pub type Exposure {
  pub readonly angles: List<Angle>,   // those that are checked, from the first to the last
  pub readonly clear_radius: Radius,  // how much around the target has to stay out of shadow
}
  claim @angles.size >= 1

// True if no step is over a degree, or moves a star at the edge of the field by more than the arm's
// half width and the clear radius. The constants leave room for rounding, and a radian is 57.296°.
pub spec fn are_small_steps(steps: Int, rotation: F64, arm: Arm, clear_radius: Radius) -> Bool {
  gap = F64(arm.half_width + clear_radius) / F64(arm.field_radius)
  0 <= steps <= 50_000
    and rotation.abs() <= F64(steps) * 1.000_001 + 1e-9
    and rotation.abs() <= F64(steps) * gap * 57.296 + 1e-9
}

// As a star passes behind the target, the arm shadows the target for over twice `max_step`. So the
// arm can't sweep across the target unnoticed between two checks.
fn count_steps(rotation: Degrees, arm: Arm, clear_radius: Radius) -> Int {
  claim are_small_steps(result, rotation, arm, clear_radius)

  gap = F64(arm.half_width + clear_radius) / F64(arm.field_radius)
  prove 0.000_138 <= gap <= 7_200_001.0
  max_step = min(1.0, gap.to_degrees())
  prove 0.0079 <= max_step <= 1.0
  prove max_step <= gap * 57.2959
  steps = (rotation.abs() / max_step).ceil()
  prove 0.0 <= steps <= 46_000.0
  prove rotation.abs() <= steps * max_step * 1.000_000_1 + 1e-10
  prove rotation.abs() <= steps * 1.000_001 + 1e-9
  prove rotation.abs() <= steps * gap * 57.296 + 1e-9
  prove steps.round() == steps
  prove 0 <= sky.nearest(steps) <= 46_001
  prove F64(sky.nearest(steps)) >= steps
  sky.nearest(steps)
}

// True if the checked angles go from `angle` through `rotation`, in even steps.
pub spec fn Exposure.turns_through(self, angle: F64, rotation: F64) -> Bool {
  steps = @angles.size - 1
  @angles[0] == Angle.from_degrees(angle) and every step in 1..=steps {
    @angles[step] == Angle.from_degrees(angle + rotation * (F64(step) / F64(steps)))
  }
}

pub fn Exposure.new(arm: Arm, angle: Degrees, rotation: Degrees, clear_radius: Radius) -> Exposure {
  claim result.clear_radius == clear_radius
  claim result.turns_through(angle, rotation)
  claim are_small_steps(result.angles.size - 1, rotation, arm, clear_radius)

  steps = count_steps(rotation, arm, clear_radius)
  var angles: List<Angle> = [Angle.from_degrees(angle)]
  for step in 1..=steps {
    invariant angles.size == step and angles[0] == Angle.from_degrees(angle)

    angles.push(Angle.from_degrees(angle + rotation * (F64(step) / F64(steps))))
  }

  Exposure { angles, clear_radius }
}

pub fn Exposure.start(self, star: Offset) -> Point { Point.of(star, @angles[0]) }

pub fn Exposure.end(self, star: Offset) -> Point { Point.of(star, @angles[@angles.size - 1]) }

pub fn Exposure.stays_in_reach(self, arm: Arm, star: Offset) -> Bool {
  claim never panics

  @angles.all(angle => arm.reaches(Point.of(star, angle)))
}

pub fn Exposure.is_ever_shadowed(self, arm: Arm, star: Offset) -> Bool {
  claim never panics

  @angles.any(angle => arm.shadows(Point.of(star, angle), @clear_radius))
}
