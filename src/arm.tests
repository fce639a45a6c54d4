import ./helpers { arcseconds, sample_arm }
import ./plane { origin }

test "the arm slides only so far in and out" {
  arm = sample_arm()
  expect arm.reaches(arcseconds(0, -200)) and not arm.reaches(Point { x: 0, y: -200_001 })
  expect arm.reaches(arcseconds(0, 200)) and not arm.reaches(Point { x: 0, y: 200_001 })
}

test "the arm swings only so far to either side" {
  side = each(-1, 1)
  expect sample_arm().reaches(arcseconds(side * 173, -100))
  expect not sample_arm().reaches(arcseconds(side * 174, -100))
}

test "a star outside the field is out of reach, even if the arm could get there" {
  expect sample_arm().reaches(arcseconds(192, 144))
  expect not sample_arm().reaches(arcseconds(193, 144))
}

test "the head shadows a target that's close to the star" {
  expect not sample_arm().shadows(arcseconds(0, -17), origin, 5000)
  expect sample_arm().shadows(arcseconds(0, -17), origin, 5001)
}

test "the arm shadows the target on its way to a star behind it" {
  expect sample_arm().shadows(arcseconds(0, 150), origin, 0)
  expect sample_arm().shadows(arcseconds(15, 150), origin, 5000)
  expect not sample_arm().shadows(arcseconds(16, 150), origin, 5000)
}

test "the head and the arm shadow the target where it is, and not at the origin" {
  target = arcseconds(100, -100)
  expect not sample_arm().shadows(arcseconds(0, each(0, 150)), target, 5000)
  expect not sample_arm().shadows(arcseconds(100, -117), target, 5000)
  expect sample_arm().shadows(arcseconds(100, -117), target, 5001)
  expect sample_arm().shadows(arcseconds(150, 50), target, 0)
}

test "swing is positive from x toward y" {
  expect sample_arm().swing(arcseconds(-400, 0)).is_near(45.0, 1e-9)
  expect sample_arm().extension(arcseconds(300, 0)) == 500_000
}

type InField = Int where -240 <= it <= 240

test "a swing and an extension put the head on the star" (x: InField, y: InField) {
  pivot = each(arcseconds(0, -400), arcseconds(350, 120), arcseconds(-300, 300))
  arm = Arm { ..sample_arm(), pivot }
  tip = arcseconds(x, y)
  heading = F64(-pivot.y).atan2(F64(-pivot.x)) + arm.swing(tip).to_radians()
  extension = F64(arm.extension(tip))
  expect (F64(pivot.x) + extension * heading.cos() - F64(tip.x)).abs() <= 1.0
  expect (F64(pivot.y) + extension * heading.sin() - F64(tip.y)).abs() <= 1.0
  expect not arm.reaches(tip) or arm.swing(tip).abs() <= 30.000_001
}

type Bearing = Int where 0 <= it < 360
type SwingLimit = Int where 1 <= it <= 90

test "the arm stops within a thousandth of a degree of its limit, wherever its pivot is" (
  bearing: Bearing,
  limit: SwingLimit,
) {
  home = F64(bearing).to_radians()
  arm = Arm {
    ..sample_arm(),
    pivot: Point {
      x: sky.nearest(-400_000.0 * home.cos()),
      y: sky.nearest(-400_000.0 * home.sin()),
    },
    field_radius: 3_600_000,
    max_swing: Angle.from_degrees(F64(limit)),
  }

  past = each(-0.001, 0.001, 89.0)
  heading = home + (each(-1.0, 1.0) * (F64(limit) + past)).to_radians()
  tip = Point {
    x: arm.pivot.x + sky.nearest(500_000.0 * heading.cos()),
    y: arm.pivot.y + sky.nearest(500_000.0 * heading.sin()),
  }

  expect arm.reaches(tip) == (past < 0.0)
}
