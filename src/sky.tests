fn seen_from(ra: F64, dec: F64, star_ra: F64, star_dec: F64) -> Projection {
  View(ra, dec).project(View(star_ra, star_dec).center())
}

// Rounding a place to whole units can move it by about one.
fn Projection.is_near(self, east: Mas, north: Mas) -> Bool {
  (@east - east).abs() <= 1 and (@north - north).abs() <= 1
}

fn day_of(text: Str) -> Day? {
  day_of_date(time.Date.read(text) else panic("that's a date"))
}

test "east is toward larger right ascensions, which are closer together away from the equator" {
  expect seen_from(10.0, 0.0, 10.01, 0.0).is_near(36_000, 0)
  expect seen_from(10.0, 0.0, 10.0, 0.01).is_near(0, 36_000)
  expect seen_from(10.0, -60.0, 10.01, -60.0).is_near(18_000, -1)
}

test "there's no seam where right ascension wraps" {
  expect seen_from(0.005, 0.0, 359.995, 0.0).is_near(-36_000, 0)
  expect seen_from(360.0, 0.0, 0.01, 0.0).is_near(36_000, 0)
}

test "a star across the pole is straight ahead" {
  expect seen_from(20.0, -89.99, 200.0, -89.99).is_near(0, -72_000)
  expect seen_from(20.0, 89.99, 200.0, 89.99).is_near(0, 72_000)
}

test "at a pole, the right ascension says which way is north" {
  expect seen_from(0.0, -90.0, 0.0, -89.99).is_near(0, 36_000)
  expect seen_from(90.0, -90.0, 0.0, -89.99).is_near(-36_000, 0)
}

test "a place's coordinates lead back to it" (ra: RightAscension, dec: Declination) {
  place = View(ra, dec).center()
  (found_ra, found_dec) = place.coordinates()
  expect View(found_ra, found_dec).center().squared_distance(place) <= 3
}

test "dates and epochs count the same days, from 1950 to 2100" {
  expect day_of("2016-01-01") == day_of_epoch(2016.0)
  expect day_of("1950-01-01") == -18_262 and day_of_epoch(1950.0) == -18_263
  expect day_of("2100-12-31") == 36_889 and day_of_epoch(2100.0) == 36_525
  expect day_of(each("1949-12-01", "1949-12-31", "2101-01-01", "9999-01-01")) is none
}
