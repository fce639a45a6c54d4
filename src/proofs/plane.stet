part of plane

// Measure from the spot. With a = |from|², b = from · to, c = |to|² and weights u + v = whole,
// the squared distance of a point on the line is (a u² + 2 b u v + c v²) / whole².
spec fn weighted(a: Int, b: Int, c: Int, u: Int, v: Int) -> Int {
  a * u * u + 2 * b * u * v + c * v * v
}

spec fn is_nearest_clear(a: Int, b: Int, c: Int, g: Int) -> Bool {
  if c <= b { c >= g } else if a <= b { a >= g } else { a * c - b * b >= g * (a - 2 * b + c) }
}

proof fn no_point_is_nearer(a: Int, b: Int, c: Int, g: Int, u: Int, v: Int) {
  require u >= 0, v >= 0, a - 2 * b + c >= 0, is_nearest_clear(a, b, c, g)
  claim weighted(a, b, c, u, v) >= g * (u + v) * (u + v)

  if c > b and a > b {
    length = a - 2 * b + c
    along = (a - b) * u - (c - b) * v

    // This is Pythagoras: a distance has one part along the line, and one across it.
    prove length * weighted(a, b, c, u, v) == along * along + (a * c - b * b) * ((u + v) * (u + v))
    prove along * along >= 0
    prove (a * c - b * b) * ((u + v) * (u + v)) >= g * length * ((u + v) * (u + v))
  }
}

proof fn nearest_point_is_inside(a: Int, b: Int, c: Int, g: Int) {
  require c > b, a > b, a * c - b * b < g * (a - 2 * b + c)
  claim weighted(a, b, c, c - b, a - b) < g * (a - 2 * b + c) * (a - 2 * b + c)
}

proof fn distance_is_weighted(from: Point, to: Point, spot: Point, u: Int, v: Int) {
  claim every gap: Int {
    is_clear_at(from, to, spot, v, u + v, gap)
      == (weighted(spot.dot_to(from, from), spot.dot_to(to, from), spot.dot_to(to, to), u, v)
        >= gap * gap * (u + v) * (u + v))
  }
}

proof fn nearest_point_decides(from: Point, to: Point, spot: Point, gap: Length) {
  claim is_clear_all_along(from, to, spot, gap) == is_nearest_clear(
    spot.dot_to(from, from),
    spot.dot_to(to, from),
    spot.dot_to(to, to),
    gap * gap,
  )
  claim spot.cross_to(from, to) * spot.cross_to(from, to)
    == spot.dot_to(from, from) * spot.dot_to(to, to) - spot.dot_to(to, from) * spot.dot_to(to, from)
  claim from.squared_distance(to)
    == spot.dot_to(from, from) - 2 * spot.dot_to(to, from) + spot.dot_to(to, to)

  (a, b, c) = (spot.dot_to(from, from), spot.dot_to(to, from), spot.dot_to(to, to))
  if is_nearest_clear(a, b, c, gap * gap) {
    prove every whole: Int {
      every part in 0..=whole { is_clear_at(from, to, spot, part, whole, gap) }
    } by {
      no_point_is_nearer(a, b, c, gap * gap, whole - part, part)
    }
  } else if c <= b {
    prove not is_clear_at(from, to, spot, 1, 1, gap)
  } else if a <= b {
    prove not is_clear_at(from, to, spot, 0, 1, gap)
  } else {
    nearest_point_is_inside(a, b, c, gap * gap)

    // This point is the foot of the perpendicular from the spot.
    distance_is_weighted(from, to, spot, c - b, a - b)
    prove not is_clear_at(from, to, spot, a - b, a - 2 * b + c, gap)
  }
}

// This is the triangle inequality.
pub proof fn lengths_add(x: Int, y: Int, length: Int, u: Int, v: Int, more: Int) {
  require is_no_longer(x, y, length), is_no_longer(u, v, more)
  claim is_no_longer(x + u, y + v, length + more)

  dot_is_bounded(x, y, length, u, v, more)
}

proof fn dot_is_bounded(x: Int, y: Int, length: Int, u: Int, v: Int, other: Int) {
  require is_no_longer(x, y, length), is_no_longer(u, v, other)
  claim x * u + y * v <= length * other

  dot = x * u + y * v
  prove dot * dot + (x * v - y * u) * (x * v - y * u) == (x * x + y * y) * (u * u + v * v)
  products_keep_order(x * x + y * y, length * length, u * u + v * v, other * other)
  roots_keep_order(dot, length * other)
}

proof fn products_keep_order(a: Int, b: Int, c: Int, d: Int) {
  require 0 <= a <= b, 0 <= c <= d
  claim a * c <= b * d
}

proof fn roots_keep_order(a: Int, b: Int) {
  require b >= 0, a * a <= b * b
  claim a.abs() <= b
}

// A vector that's at least `gap + slack` long is still `gap` long after a change of up to `slack`.
pub proof fn stays_long(x: Int, y: Int, gap: Int, u: Int, v: Int, slack: Int) {
  require gap >= 0,
    x * x + y * y >= (gap + slack) * (gap + slack),
    is_no_longer(u - x, v - y, slack)
  claim u * u + v * v >= gap * gap

  if u * u + v * v < gap * gap { dot_is_bounded(u, v, gap, x - u, y - v, slack) }
}

// Moving the end of a line by up to `slack` moves no point of it by more.
pub proof fn line_has_slack(
  from: Point,
  to: Point,
  near: Point,
  spot: Point,
  gap: Int,
  slack: Int,
) {
  require gap >= 0, is_clear_all_along(from, to, spot, gap + slack), near.is_within(slack, to)
  claim is_clear_all_along(from, near, spot, gap)

  prove every whole: Int {
    every part in 0..=whole { is_clear_at(from, near, spot, part, whole, gap) }
  } by {
    point_has_slack(from, to, near, spot, part, whole, gap, slack)
  }
}

proof fn point_has_slack(
  from: Point,
  to: Point,
  near: Point,
  spot: Point,
  part: Int,
  whole: Int,
  gap: Int,
  slack: Int,
) {
  require gap >= 0, 0 <= part <= whole, near.is_within(slack, to)
  require is_clear_at(from, to, spot, part, whole, gap + slack)
  claim is_clear_at(from, near, spot, part, whole, gap)

  (dx, dy) = (near.x - to.x, near.y - to.y)
  x = (from.x - spot.x) * whole + (to.x - from.x) * part
  y = (from.y - spot.y) * whole + (to.y - from.y) * part
  stays_long(x, y, gap * whole, x + dx * part, y + dy * part, slack * whole)
}

proof fn moves_no_further(star: Projection, radius: Int, a: Angle, b: Angle, chord: Int) {
  require is_no_longer(star.east, star.north, radius), a.is_within(chord, b)
  claim Point.of(star, a).is_within(radius * chord / one + 3, Point.of(star, b))

  (east, north, sin, cos) = (star.east, star.north, a.sin - b.sin, a.cos - b.cos)
  (x, y) = (east * cos - north * sin, east * sin + north * cos)

  // Before rounding, a star moves by its distance from the target times the chord.
  prove x * x + y * y == (east * east + north * north) * (sin * sin + cos * cos)
  products_keep_order(
    east * east + north * north,
    radius * radius,
    sin * sin + cos * cos,
    chord * chord,
  )

  // Rounding the two positions adds less than a unit along each axis.
  (dx, dy) = (Point.of(star, a).x - Point.of(star, b).x, Point.of(star, a).y - Point.of(star, b).y)
  is_short(dx * one - x, dy * one - y)
  lengths_add(x, y, radius * chord, dx * one - x, dy * one - y, 2 * one)
  scales_down(dx, dy, radius * chord + 2 * one, radius * chord / one + 3)
}

proof fn is_short(x: Int, y: Int) {
  require x.abs() <= one, y.abs() <= one
  claim is_no_longer(x, y, 2 * one)
}

proof fn scales_down(x: Int, y: Int, scaled: Int, length: Int) {
  require is_no_longer(x * one, y * one, scaled), scaled <= length * one
  claim is_no_longer(x, y, length)
}
