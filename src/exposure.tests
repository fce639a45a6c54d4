import random
import ./helpers { arcseconds, sample_arm, thinnest_arm }
import ./plane { origin }

fn turning(angle: F64, rotation: F64) -> Exposure {
  Exposure(sample_arm(), angle, rotation, 2000, [origin])
}

fn projection(east: Int, north: Int) -> Projection {
  Projection { east: east * 1000, north: north * 1000 }
}

test "both ends are checked, with even steps of at most a degree between them" {
  expect turning(10.0, 0.0).angles == [Angle.from_degrees(10.0)]
  expect turning(10.0, 1e-9).angles.size == 2
  expect turning(10.0, -1.5).angles == [10.0, 9.25, 8.5].map(angle => Angle.from_degrees(angle))
  expect turning(360.0, 360.0).angles.size == 361
}

test "a thin arm in a wide field is checked more often, unless the clearance makes up for it" {
  arm = Arm { ..sample_arm(), field_radius: 3_600_000, half_width: 500 }
  expect Exposure(arm, 0.0, each(-360.0, 360.0), 0, [origin]).angles.size == 45_240
  expect Exposure(arm, 0.0, 360.0, 9500, [origin]).angles.size == 2263
  expect Exposure(arm, 0.0, 360.0, 70_000, [origin]).angles.size == 361
}

test "the last angle is exactly where the rotation ends" (angle: Degrees, rotation: Degrees) {
  expect turning(angle, rotation).angles.last() == Angle.from_degrees(angle + rotation)
}

test "the arm starts and ends where the star does" {
  expect turning(0.0, 90.0).start(projection(100, 0), origin) == arcseconds(100, 0)
  expect turning(0.0, 90.0).end(projection(100, 0), origin) == arcseconds(0, 100)
}

test "a star can be out of reach only in the middle of an exposure" {
  star = projection(0, -205)
  expect turning(each(-25.0, 25.0), 0.0).stays_in_reach(sample_arm(), star, origin)
  expect not turning(-25.0, 50.0).stays_in_reach(sample_arm(), star, origin)
}

test "the direction of the rotation decides whether a star passes behind the target" {
  star = projection(100, 0)
  expect turning(0.0, 180.0).is_ever_shadowed(sample_arm(), star, origin)
  expect not turning(0.0, -180.0).is_ever_shadowed(sample_arm(), star, origin)
}

test "even the thinnest arm can't cross the target between two checks" (seed: u32) {
  arm = Arm { ..sample_arm(), half_width: 500, head_radius: 500 }
  var rng = random.new(seed)
  star = projection(0, 1 + rng.below(240))

  // The star is right behind the target when the angle is zero.
  (before, after) = (rng.float() * 20.0, rng.float() * 20.0)
  expect Exposure(arm, -before, before + after, 0, [origin]).is_ever_shadowed(arm, star, origin)
}

test "a limit that's passed by a milliarcsecond, at a few angles among thousands, is noticed" {
  exposure = Exposure(thinnest_arm(), each(-170.0, -31.7, -0.3), 359.0, 0, [origin])
  star = projection(0, each(-3000, 3000))
  arm = Arm { ..thinnest_arm(), min_extension: 999_999, max_extension: 7_000_001 }
  expect exposure.stays_in_reach(arm, star, origin)
  expect not exposure.stays_in_reach(Arm { ..arm, min_extension: 1_000_001 }, star, origin)
  expect not exposure.stays_in_reach(Arm { ..arm, max_extension: 6_999_999 }, star, origin)
  expect exposure.is_ever_shadowed(arm, star, origin)
}

test "the farthest offset's distance is added to the field's radius, in counting the steps" {
  offsets: List<Offset> =
    each([origin, arcseconds(240, 0)], [arcseconds(-144, -192), arcseconds(5, 5)])
  expect Exposure(sample_arm(), 0.0, 90.0, 2000, offsets).angles.size == 96
  expect Exposure(thinnest_arm(), 0.0, 360.0, 0, [arcseconds(0, 3600)]).angles.size == 90_479
}

test "the sky turns about the target, wherever that's put" {
  offset = arcseconds(20, -30)
  expect turning(0.0, 90.0).start(projection(100, 0), offset) == arcseconds(120, -30)
  expect turning(0.0, 90.0).end(projection(100, 0), offset) == arcseconds(20, 70)
}

test "the thinnest arm can't cross a target at the field's edge between two checks" (seed: u32) {
  var rng = random.new(seed)
  (offset, star) = (arcseconds(0, -3600), projection(0, 1 + rng.below(7200)))
  (before, after) = (rng.float() * 2.0, rng.float() * 2.0)
  exposure = Exposure(thinnest_arm(), -before, before + after, 0, [offset])
  expect exposure.is_ever_shadowed(thinnest_arm(), star, offset)
}
