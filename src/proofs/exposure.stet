part of exposure

spec fn keeps_pace(angles: [Angle], star: Projection, pace: Int) -> Bool {
  pace >= 0 and every at in 1..angles.size {
    Point.of(star, angles[at]).is_within(pace, Point.of(star, angles[at - 1]))
  }
}

proof fn steps_add_up(angles: [Angle], star: Projection, pace: Int, from: Int, to: Int) {
  require keeps_pace(angles, star, pace), 0 <= from <= to < angles.size
  decreases to - from
  claim Point.of(star, angles[to]).is_within((to - from) * pace, Point.of(star, angles[from]))

  if from < to {
    steps_add_up(angles, star, pace, from, to - 1)
    (a, b, c) =
      (Point.of(star, angles[from]), Point.of(star, angles[to - 1]), Point.of(star, angles[to]))
    plane.lengths_add(b.x - a.x, b.y - a.y, (to - 1 - from) * pace, c.x - b.x, c.y - b.y, pace)
  }
}

// Within `span` steps of the middle of a run, a star is within that many paces of where it is
// there.
proof fn run_stays_near(
  angles: [Angle],
  star: Projection,
  pace: Int,
  at: Int,
  middle: Int,
  span: Int,
) {
  require keeps_pace(angles, star, pace), 0 <= at < angles.size, 0 <= middle < angles.size
  require (at - middle).abs() <= span
  claim Point.of(star, angles[at]).is_within(span * pace, Point.of(star, angles[middle]))

  (a, b) = (Point.of(star, angles[at]), Point.of(star, angles[middle]))
  steps_add_up(angles, star, pace, min(at, middle), max(at, middle))
  steps = (at - middle).abs()
  prove plane.is_no_longer(a.x - b.x, a.y - b.y, steps * pace)
}
