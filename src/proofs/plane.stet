part of plane

// With a = |from|², b = from · to, c = |to|² and weights u + v = whole, the squared distance of a
// point on the line is (a u² + 2 b u v + c v²) / whole².
spec fn weighted(a: Int, b: Int, c: Int, u: Int, v: Int) -> Int {
  a * u * u + 2 * b * u * v + c * v * v
}

spec fn is_nearest_clear(a: Int, b: Int, c: Int, g: Int) -> Bool {
  if c <= b { c >= g } else if a <= b { a >= g } else { a * c - b * b >= g * (a - 2 * b + c) }
}

proof fn no_point_is_nearer(a: Int, b: Int, c: Int, g: Int, u: Int, v: Int) {
  require u >= 0, v >= 0, a - 2 * b + c >= 0, is_nearest_clear(a, b, c, g)
  claim weighted(a, b, c, u, v) >= g * (u + v) * (u + v)

  if c > b and a > b {
    length = a - 2 * b + c
    along = (a - b) * u - (c - b) * v

    // This is Pythagoras: a distance has one part along the line, and one across it.
    prove length * weighted(a, b, c, u, v) == along * along + (a * c - b * b) * ((u + v) * (u + v))
    prove along * along >= 0
    prove (a * c - b * b) * ((u + v) * (u + v)) >= g * length * ((u + v) * (u + v))
  }
}

proof fn as_weights(from: Point, to: Point, part: Int, whole: Int, gap: Int) {
  claim is_clear_at(from, to, part, whole, gap)
    == (weighted(from.dot(from), to.dot(from), to.dot(to), whole - part, part)
      >= gap * gap * whole * whole)
}

proof fn nearest_point_is_inside(a: Int, b: Int, c: Int, g: Int) {
  require c > b, a > b, a * c - b * b < g * (a - 2 * b + c)
  claim weighted(a, b, c, c - b, a - b) < g * (a - 2 * b + c) * (a - 2 * b + c)
}

proof fn nearest_point_decides(from: Point, to: Point, gap: Length) {
  claim is_clear_all_along(from, to, gap)
    == is_nearest_clear(from.dot(from), to.dot(from), to.dot(to), gap * gap)
  claim from.cross(to) * from.cross(to) == from.dot(from) * to.dot(to) - to.dot(from) * to.dot(from)
  claim from.squared_distance(to) == from.dot(from) - 2 * to.dot(from) + to.dot(to)

  (a, b, c) = (from.dot(from), to.dot(from), to.dot(to))
  if is_nearest_clear(a, b, c, gap * gap) {
    prove every whole: Int {
      every part in 0..=whole { is_clear_at(from, to, part, whole, gap) }
    } by {
      no_point_is_nearer(a, b, c, gap * gap, whole - part, part)
    }
  } else if c <= b {
    prove not is_clear_at(from, to, 1, 1, gap)
  } else if a <= b {
    prove not is_clear_at(from, to, 0, 1, gap)
  } else {
    nearest_point_is_inside(a, b, c, gap * gap)
    as_weights(from, to, a - b, a - 2 * b + c, gap)

    // This point is the foot of the perpendicular from the origin.
    prove not is_clear_at(from, to, a - b, a - 2 * b + c, gap)
  }
}
