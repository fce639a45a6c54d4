part of arm

spec fn Arm.has_room(self, tip: Point, slack: Int) -> Bool {
  (widest, shortest, longest) =
    (@field_radius - slack, @min_extension + slack, @max_extension - slack)
  (ahead, aside) = @bearing(tip)
  (sin, cos) = (@max_swing.sin, @max_swing.cos)
  stray = slack * (@pivot.x.abs() + @pivot.y.abs())
  widest >= 0
    and longest >= 0
    and tip.dot(tip) <= widest * widest
    and shortest * shortest <= @pivot.squared_distance(tip) <= longest * longest
    and (aside * cos).abs() + stray * (sin.abs() + cos.abs()) <= ahead * sin
}

proof fn reach_has_slack(arm: Arm, tip: Point, near: Point, slack: Radius) {
  require arm.has_room(tip, slack), near.is_within(slack, tip)
  claim arm.can_reach(near)

  (dx, dy) = (near.x - tip.x, near.y - tip.y)
  (x, y) = (tip.x - arm.pivot.x, tip.y - arm.pivot.y)
  plane.lengths_add(tip.x, tip.y, arm.field_radius - slack, dx, dy, slack)
  plane.lengths_add(x, y, arm.max_extension - slack, dx, dy, slack)
  plane.stays_long(x, y, arm.min_extension, x + dx, y + dy, slack)
  swing_has_slack(arm, tip, near, slack)
}

proof fn swing_has_slack(arm: Arm, tip: Point, near: Point, slack: Radius) {
  require arm.has_room(tip, slack), near.is_within(slack, tip)
  claim arm.is_between_stops(near)

  (dx, dy) = (near.x - tip.x, near.y - tip.y)
  prove dx.abs() <= slack and dy.abs() <= slack
  (ahead, aside) = arm.bearing(tip)
  (near_ahead, near_aside) = arm.bearing(near)
  (sin, cos) = (arm.max_swing.sin, arm.max_swing.cos)
  stray = slack * (arm.pivot.x.abs() + arm.pivot.y.abs())

  // Both parts of the bearing are linear in the tip, so neither changes by more than `stray`.
  prove (near_ahead - ahead).abs() <= stray and (near_aside - aside).abs() <= stray
  sum_is_bounded(near_ahead - ahead, sin, near_aside - aside, cos, stray)
  sum_is_bounded(near_ahead - ahead, sin, aside - near_aside, cos, stray)
}

proof fn sum_is_bounded(a: Int, x: Int, b: Int, y: Int, limit: Int) {
  require a.abs() <= limit, b.abs() <= limit
  claim (a * x + b * y).abs() <= limit * (x.abs() + y.abs())
}

proof fn shadow_has_slack(
  arm: Arm,
  tip: Point,
  near: Point,
  target: Point,
  clear_radius: Radius,
  slack: Radius,
) {
  require arm.casts_no_shadow(tip, target, clear_radius + slack), near.is_within(slack, tip)
  claim arm.casts_no_shadow(near, target, clear_radius)

  (x, y) = (tip.x - target.x, tip.y - target.y)
  plane.stays_long(
    x,
    y,
    arm.head_radius + clear_radius,
    near.x - target.x,
    near.y - target.y,
    slack,
  )
  plane.line_has_slack(arm.pivot, tip, near, target, arm.half_width + clear_radius, slack)
}
