import ./sky { Declination, RightAscension, View }
import ./helpers { star_at }

test "Barnard's star moves from its place in Gaia DR3 to its place in the year 2000" {
  barnard =
    star_at("Barnard", View(269.44850252544, 4.73942005111), pmra: -801.551, pmdec: 10_362.394)
  days = sky.day_of_epoch(2000.0) - sky.day_of_epoch(2016.0)
  miss = View(269.45207695862, 4.69336496658).project(barnard.place_after(days))

  // Its approach toward us, which we leave out, accounts for a sixth of an arcsecond.
  expect miss.east.abs() < 20 and miss.north.abs() < 200
}

test "a star drifts over a pole" {
  star = star_at("a", View(30.0, 89.999), pmdec: 1800.0)
  (ra, dec) = star.place_after(1461).coordinates()
  expect ra.is_near(210.0, 0.02) and dec.is_near(89.999, 1e-6)
}

test "no star rises further than max_rise" (ra: RightAscension, dec: Declination) {
  star = star_at("a", View(ra, dec), pmra: 15_000.0, pmdec: -15_000.0)
  height = star.place_after(36_890 + 18_263).squared_distance(Place { x: 0, y: 0, z: 0 }).isqrt()
  expect height < sky.mas_per_radian + sky.max_rise
}
