// The angles that the instrument turns through, and whether the arm can follow a star all the way.
import ./arm { Arm, Radius }
import ./plane { Angle, Point }
import ./sky { Offset }

pub type Degrees = F64 where -360.0 <= it <= 360.0

pub type Exposure {
  pub readonly angles: List<Angle>,   // those that are checked, from the first to the last
  pub readonly clear_radius: Radius,  // how much around the target has to stay out of shadow
}
  claim @angles.size >= 1

// As a star passes behind the target, the arm shadows the target for over twice this many degrees.
// So the arm can't sweep across the target unnoticed between two checks.
fn max_step(arm: Arm, clear_radius: Radius) -> F64 {
  min(1.0, (F64(arm.half_width + clear_radius) / F64(arm.field_radius)).to_degrees())
}

pub fn Exposure.new(arm: Arm, angle: Degrees, rotation: Degrees, clear_radius: Radius) -> Exposure {
  steps = sky.nearest((rotation.abs() / max_step(arm, clear_radius)).ceil())
  var angles: List<Angle> = [Angle.from_degrees(angle)]
  for step in 1..=steps {
    angles.push(Angle.from_degrees(angle + rotation * (F64(step) / F64(steps))))
  }

  Exposure { angles, clear_radius }
}

pub fn Exposure.start(self, star: Offset) -> Point { Point.of(star, @angles[0]) }

pub fn Exposure.end(self, star: Offset) -> Point { Point.of(star, @angles[@angles.size - 1]) }

pub fn Exposure.stays_in_reach(self, arm: Arm, star: Offset) -> Bool {
  claim never panics

  @angles.all(angle => arm.reaches(Point.of(star, angle)))
}

pub fn Exposure.is_ever_shadowed(self, arm: Arm, star: Offset) -> Bool {
  claim never panics

  @angles.any(angle => arm.shadows(Point.of(star, angle), @clear_radius))
}
