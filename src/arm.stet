// The arm that carries the guide camera. It swings about a pivot outside the field, and slides in
// and out to put its head, which is round, on a star.
part proofs/arm

import ./plane { Angle, Point }
import ./sky { Mas }

// Up to a degree, which is the widest field that the projection has room for.
pub type Radius = Mas where 0 <= it <= 3_600_000

pub data Arm {
  pivot: Point,
  field_radius: Radius,  // how far from the origin the telescope delivers starlight
  min_extension: plane.Length,
  max_extension: plane.Length,
  max_swing: Angle,  // to either side of the line from the pivot to the origin
  half_width: Radius,
  head_radius: Radius,
} where field_radius > 0, half_width >= 500

// Returns where `tip` is as the pivot sees it: how far toward the origin, and how far to the side,
// both times the pivot's distance. The side is positive in the sense that takes x toward y.
fn Arm.bearing(self, tip: Point) -> (Int, Int) {
  (@pivot.dot(@pivot) - @pivot.dot(tip), tip.cross(@pivot))
}

// True if the arm points between its stops when its head is at `tip`. Each stop is the direction
// from the pivot to the origin, turned by `max_swing`.
pub spec fn Arm.is_between_stops(self, tip: Point) -> Bool {
  (x, y) = (tip.x - @pivot.x, tip.y - @pivot.y)
  (home_x, home_y) = (-@pivot.x, -@pivot.y)
  (sin, cos) = (@max_swing.sin, @max_swing.cos)
  (low_x, low_y) = (home_x * cos + home_y * sin, home_y * cos - home_x * sin)
  (high_x, high_y) = (home_x * cos - home_y * sin, home_y * cos + home_x * sin)
  low_x * y - low_y * x >= 0 and x * high_y - y * high_x >= 0
}

// What "reachable" means: `tip` is in the field, and the arm can slide and swing to it.
pub spec fn Arm.can_reach(self, tip: Point) -> Bool {
  (x, y) = (tip.x - @pivot.x, tip.y - @pivot.y)
  tip.x * tip.x + tip.y * tip.y <= @field_radius * @field_radius
    and @min_extension * @min_extension <= x * x + y * y <= @max_extension * @max_extension
    and @is_between_stops(tip)
}

// With some `slack`, it's only true if the arm also reaches every point that's as close as that.
pub fn Arm.reaches(self, tip: Point, slack: Radius = 0) -> Bool {
  claim never panics
  claim if slack == 0 { result == @can_reach(tip) }
  claim every near: Point {
    if result and near.is_within(slack, tip) { @can_reach(near) }
  } by {
    reach_has_slack(self, tip, near, slack)
  }

  (widest, shortest, longest) =
    (@field_radius - slack, @min_extension + slack, @max_extension - slack)
  squared_extension = @pivot.squared_distance(tip)
  (ahead, aside) = @bearing(tip)
  (sin, cos) = (i128(@max_swing.sin), i128(@max_swing.cos))

  // This is the most that the slack can add to `ahead` or to `aside`.
  stray = i128(slack * (@pivot.x.abs() + @pivot.y.abs()))
  widest >= 0
    and longest >= 0
    and tip.dot(tip) <= widest * widest
    and shortest * shortest <= squared_extension <= longest * longest
    and (i128(aside) * cos).abs() + stray * (sin.abs() + cos.abs()) <= i128(ahead) * sin
}

// True if no part of the arm or its head is within `clear_radius` of the target.
pub spec fn Arm.casts_no_shadow(self, tip: Point, target: Point, clear_radius: Int) -> Bool {
  head_gap = @head_radius + clear_radius
  (x, y) = (tip.x - target.x, tip.y - target.y)
  x * x + y * y >= head_gap * head_gap
    and plane.is_clear_all_along(@pivot, tip, target, @half_width + clear_radius)
}

// With some `slack`, it's only false if no point that's as close as that casts a shadow either.
pub fn Arm.shadows(
  self,
  tip: Point,
  target: Point,
  clear_radius: Radius,
  slack: Radius = 0,
) -> Bool {
  claim never panics
  claim result == not @casts_no_shadow(tip, target, clear_radius + slack)
  claim every near: Point {
    if not result and near.is_within(slack, tip) { @casts_no_shadow(near, target, clear_radius) }
  } by {
    shadow_has_slack(self, tip, near, target, clear_radius, slack)
  }

  head_gap = @head_radius + clear_radius + slack
  tip.squared_distance(target) < head_gap * head_gap
    or not plane.stays_clear(@pivot, tip, target, @half_width + clear_radius + slack)
}

// The distance from the pivot to the head's center, rounded down.
pub fn Arm.extension(self, tip: Point) -> Mas {
  claim never panics
  claim result >= 0
    and result * result <= @pivot.squared_distance(tip) < (result + 1) * (result + 1)
  claim if @can_reach(tip) { @min_extension <= result <= @max_extension }

  @pivot.squared_distance(tip).isqrt()
}

// In degrees. It's zero when the arm points at the origin.
pub fn Arm.swing(self, tip: Point) -> F64 {
  (ahead, aside) = @bearing(tip)
  F64(aside).atan2(F64(ahead)).to_degrees()
}
