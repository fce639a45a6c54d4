import ./sky { Declination, RightAscension, View }

fn moving_star(view: View, east: F64, north: F64) -> Star {
  Star { id: "a", magnitude: 0, place: view.center(), velocity: view.velocity(east, north) }
}

test "Barnard's star moves from its place in Gaia DR3 to its place in the year 2000" {
  barnard = moving_star(View(269.44850252544, 4.73942005111), -801.551, 10_362.394)
  days = sky.day_of_epoch(2000.0) - sky.day_of_epoch(2016.0)
  miss = View(269.45207695862, 4.69336496658).project(barnard.place_after(days))

  // Its approach toward us, which we leave out, accounts for a sixth of an arcsecond.
  expect miss.east.abs() < 20 and miss.north.abs() < 200
}

test "a star drifts over a pole" {
  star = moving_star(View(30.0, 89.999), 0.0, 1800.0)
  (ra, dec) = star.place_after(1461).coordinates()
  expect ra.is_near(210.0, 0.02) and dec.is_near(89.999, 1e-6)
}

test "no star rises further than max_rise" (ra: RightAscension, dec: Declination) {
  star = moving_star(View(ra, dec), 15_000.0, -15_000.0)
  height = star.place_after(36_890 + 18_263).squared_distance(Place { x: 0, y: 0, z: 0 }).isqrt()
  expect height < sky.mas_per_radian + sky.max_rise
}
