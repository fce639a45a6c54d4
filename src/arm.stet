// The arm that carries the guide camera. It swings about a pivot outside the field, and slides in
// and out to put its head, which is round, on a star.
import ./plane { Angle, Point }
import ./sky { Mas }

// Up to a degree, which is the widest field that the projection has room for.
pub type Radius = Mas where 0 <= it <= 3_600_000

pub data Arm {
  pivot: Point,
  field_radius: Radius,  // how far from the target the telescope delivers starlight
  min_extension: plane.Length,
  max_extension: plane.Length,
  max_swing: Angle,  // to either side of the line from the pivot to the target
  half_width: Radius,
  head_radius: Radius,
} where field_radius > 0, half_width >= 500

// Returns where `tip` is as the pivot sees it: how far toward the target, and how far to the side,
// both times the pivot's distance. The side is positive in the sense that takes x toward y.
fn Arm.bearing(self, tip: Point) -> (Int, Int) {
  (@pivot.dot(@pivot) - @pivot.dot(tip), tip.cross(@pivot))
}

pub fn Arm.reaches(self, tip: Point) -> Bool {
  claim never panics
  claim if result {
    tip.x * tip.x + tip.y * tip.y <= @field_radius * @field_radius
      and @min_extension <= @extension(tip) <= @max_extension
  }

  squared_extension = @pivot.squared_distance(tip)
  (ahead, aside) = @bearing(tip)
  tip.dot(tip) <= @field_radius * @field_radius
    and @min_extension * @min_extension <= squared_extension <= @max_extension * @max_extension
    and i128(aside.abs()) * i128(@max_swing.cos) <= i128(ahead) * i128(@max_swing.sin)
}

// True if no part of the arm or its head is within `clear_radius` of the target.
pub spec fn Arm.casts_no_shadow(self, tip: Point, clear_radius: Int) -> Bool {
  head_gap = @head_radius + clear_radius
  tip.x * tip.x + tip.y * tip.y >= head_gap * head_gap
    and plane.is_clear_all_along(@pivot, tip, @half_width + clear_radius)
}

pub fn Arm.shadows(self, tip: Point, clear_radius: Radius) -> Bool {
  claim never panics
  claim result == not @casts_no_shadow(tip, clear_radius)

  head_gap = @head_radius + clear_radius
  tip.dot(tip) < head_gap * head_gap
    or not plane.stays_clear(@pivot, tip, @half_width + clear_radius)
}

// The distance from the pivot to the head's center, rounded down.
pub fn Arm.extension(self, tip: Point) -> Mas { @pivot.squared_distance(tip).isqrt() }

// In degrees. It's zero when the arm points at the target.
pub fn Arm.swing(self, tip: Point) -> F64 {
  (ahead, aside) = @bearing(tip)
  F64(aside).atan2(F64(ahead)).to_degrees()
}
