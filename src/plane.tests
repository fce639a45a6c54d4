fn point(x: Mas, y: Mas) -> Point { Point { x, y } }

test "a star moves against the instrument's rotation" {
  star = Projection { east: 3000, north: 4000 }
  expect Point.of(star, Angle.from_degrees(each(0.0, 360.0, -360.0))) == point(3000, 4000)
  expect Point.of(star, Angle.from_degrees(each(90.0, -270.0))) == point(-4000, 3000)
  expect Point.of(star, Angle.from_degrees(36.8699)) == point(0, 5000)
}

test "a line that passes the origin is nearest on its way, and may touch the gap's edge" {
  expect stays_clear(point(-100, 10), point(100, 10), origin, 10)
  expect not stays_clear(point(-100, 10), point(100, 10), origin, 11)
  expect not stays_clear(point(-100, -100), point(100, 100), origin, 1)
}

test "a line that stops short of the origin is nearest at that end" {
  (from, to) = each((point(0, 100), point(0, 10)), (point(0, 10), point(0, 100)))
  expect stays_clear(from, to, origin, 10) and not stays_clear(from, to, origin, 11)
}

test "a line of no length is a point" {
  expect stays_clear(point(3, 4), point(3, 4), origin, 5)
    and not stays_clear(point(3, 4), point(3, 4), origin, 6)
}

type Near = Int where -50 <= it <= 50

test "moving a line and the spot together changes nothing" (
  from: (Near, Near),
  to: (Near, Near),
  spot: (Near, Near),
) {
  moved_from = point(from.0 + spot.0, from.1 + spot.1)
  moved_to = point(to.0 + spot.0, to.1 + spot.1)
  expect stays_clear(moved_from, moved_to, point(spot.0, spot.1), 20)
    == stays_clear(point(from.0, from.1), point(to.0, to.1), origin, 20)
}
