// Exact geometry in the focal plane, in milliarcseconds. The rotator's axis is at the origin.
part proofs/plane

import ./sky { Mas, Projection }

pub type Coordinate = Mas where -30_000_000 <= it <= 30_000_000
pub type Length = Mas where 0 <= it <= 20_000_000

// In the instrument's own axes. When its angle is zero, x points east and y points north.
pub data Point { x: Coordinate, y: Coordinate }

// One of a pick's offsets, which is where the target is put. The sky turns about it.
pub type Offset = Point where -3_600_000 <= it.x <= 3_600_000 and -3_600_000 <= it.y <= 3_600_000

pub const origin: Offset = Point { x: 0, y: 0 }

pub fn Point.dot(self, other: Point) -> Int { @x * other.x + @y * other.y }

pub fn Point.cross(self, other: Point) -> Int { @x * other.y - @y * other.x }

// The dot product and the cross product of the vectors from this point to `a` and to `b`.
fn Point.dot_to(self, a: Point, b: Point) -> Int {
  (a.x - @x) * (b.x - @x) + (a.y - @y) * (b.y - @y)
}

fn Point.cross_to(self, a: Point, b: Point) -> Int {
  (a.x - @x) * (b.y - @y) - (a.y - @y) * (b.x - @x)
}

pub fn Point.squared_distance(self, other: Point) -> Int {
  (@x - other.x) * (@x - other.x) + (@y - other.y) * (@y - other.y)
}

// True if the vector (x, y) is no longer than `length`.
pub spec fn is_no_longer(x: Int, y: Int, length: Int) -> Bool {
  length >= 0 and x * x + y * y <= length * length
}

pub spec fn Point.is_within(self, distance: Int, other: Point) -> Bool {
  is_no_longer(@x - other.x, @y - other.y, distance)
}

const one = 1 << 30
type Ratio = Int where -one <= it <= one

// An angle, as its sine and cosine in units of 1 / `one`.
pub data Angle { sin: Ratio, cos: Ratio }

pub fn Angle.from_degrees(degrees: F64) -> Angle {
  radians = degrees.to_radians()
  Angle { sin: sky.nearest(radians.sin() * F64(one)), cos: sky.nearest(radians.cos() * F64(one)) }
}

// How far apart two angles are, along a straight line, in units of 1 / `one` of a radius.
pub type Chord = Int where 0 <= it <= 4 * one

pub spec fn Angle.is_within(self, chord: Int, other: Angle) -> Bool {
  is_no_longer(@sin - other.sin, @cos - other.cos, chord)
}

// It may be too long, but is never too short.
pub fn Angle.chord_to(self, other: Angle) -> Chord {
  claim never panics
  claim @is_within(result, other)

  (@sin - other.sin).abs() + (@cos - other.cos).abs()
}

// Returns the most that a star can move when the instrument turns by up to `chord`.
pub fn max_move(star: Projection, chord: Chord) -> Mas {
  claim never panics
  claim 1 <= result <= 70_000_000
  claim every a: Angle {
    every b: Angle {
      if a.is_within(chord, b) { Point.of(star, a).is_within(result, Point.of(star, b)) }
    }
  }

  radius = (star.east * star.east + star.north * star.north).isqrt() + 1
  prove every a: Angle {
    every b: Angle {
      if a.is_within(chord, b) {
        Point.of(star, a).is_within(radius * chord / one + 3, Point.of(star, b))
      }
    }
  } by {
    moves_no_further(star, radius, a, b, chord)
  }

  // The rest is for rounding this quotient, and the star's two positions.
  radius * chord / one + 3
}

// Returns where a star falls when the target is at the origin, and the instrument's y axis points
// `angle` east of north.
pub fn Point.of(star: Projection, angle: Angle) -> Point {
  claim never panics

  Point {
    x: (star.east * angle.cos - star.north * angle.sin + one / 2).floor_div(one),
    y: (star.east * angle.sin + star.north * angle.cos + one / 2).floor_div(one),
  }
}

// The same, with the target moved from the origin to `offset`.
pub fn Point.around(offset: Offset, star: Projection, angle: Angle) -> Point {
  claim never panics

  centered = Point.of(star, angle)
  Point { x: centered.x + offset.x, y: centered.y + offset.y }
}

// True if the point that's `part / whole` of the way from `from` to `to` is at least `gap` from
// `spot`.
pub spec fn is_clear_at(
  from: Point,
  to: Point,
  spot: Point,
  part: Int,
  whole: Int,
  gap: Int,
) -> Bool {
  x = (from.x - spot.x) * whole + (to.x - from.x) * part
  y = (from.y - spot.y) * whole + (to.y - from.y) * part
  x * x + y * y >= gap * gap * whole * whole
}

pub spec fn is_clear_all_along(from: Point, to: Point, spot: Point, gap: Int) -> Bool {
  every whole: Int {
    every part in 0..=whole { is_clear_at(from, to, spot, part, whole, gap) }
  }
}

// Returns whether the line from `from` to `to` stays at least `gap` from `spot`.
pub fn stays_clear(from: Point, to: Point, spot: Point, gap: Length) -> Bool {
  claim never panics
  claim result == is_clear_all_along(from, to, spot, gap)

  proof nearest_point_decides(from, to, spot, gap)

  // The nearest point is an end, unless the line passes the spot on its way.
  if spot.dot_to(to, to) <= spot.dot_to(to, from) { return spot.dot_to(to, to) >= gap * gap }
  if spot.dot_to(from, from) <= spot.dot_to(to, from) {
    return spot.dot_to(from, from) >= gap * gap
  }

  area = i128(spot.cross_to(from, to))
  area * area >= i128(gap * gap) * i128(from.squared_distance(to))
}
