import random
import ./helpers { star_at }
import ./sky { View }

// Searches a catalog for the year 2000, with a radius of one arcminute.
fn ids_near(stars: [Star], ra: F64, dec: F64, year: F64 = 2000.0) -> List<Text> {
  cone = Cone { center: View(ra, dec).center(), radius: 60_000 }
  Catalog(stars, 0).search(cone, sky.day_of_epoch(year)).map(star => Text(star.id)).sorted()
}

test "a search reaches across the line where right ascension wraps" {
  stars = [
    star_at("west", View(359.99, 0.0)),
    star_at("east", View(0.01, 0.0)),
    star_at("far", View(0.02, 0.0)),
  ]
  expect ids_near(stars, each(0.0, 360.0, 359.999), 0.0) == ["east", "west"]
}

test "a search reaches across a pole" {
  pole = each(-1.0, 1.0)
  stars = [
    star_at("on", View(77.0, pole * 90.0)),
    star_at("across", View(190.0, pole * 89.99)),
    star_at("beyond", View(190.0, pole * 89.98)),
  ]
  expect ids_near(stars, 10.0, pole * 89.995) == ["across", "on"]
  expect ids_near(stars, 300.0, pole * 90.0) == ["across", "on"]
}

test "a star is found where it has drifted to, and not where it was" {
  stars = [
    star_at("coming", View(50.0, -0.1), pmdec: 10_000.0),
    star_at("going", View(50.0, 0.0), pmra: 10_000.0),
  ]
  expect ids_near(stars, 50.0, 0.0, 2000.0) == ["going"]
  expect ids_near(stars, 50.0, 0.0, 2036.0) == ["coming"]
  expect ids_near(stars, 50.0, -0.2, 1964.0) == ["coming"]
}

test "an empty catalog has nothing to find" { expect ids_near([], 0.0, 0.0).is_empty() }

test "a catalog can't have an id twice" {
  stars = [star_at("a", View(1.0, 1.0)), star_at("b", View(2.0, 2.0)), star_at("a", View(3.0, 3.0))]
  expect Catalog(stars, 0) fails RepeatedId { id: "a" }
}

test "a search finds what a scan does" (seed: u32, epoch: Day, day: Day) {
  dec = each(-90.0, -89.9, -30.0, 0.0, 89.99)
  var rng = random.new(seed), stars = List<Star>()
  for i in 0..200 {
    star_ra = (rng.float() - 0.5) * if dec.abs() > 89.0 { 360.0 } else { 1.0 }
    star_dec = dec - dec.sign() * rng.float() * 0.5
    (east, north) = (30_000.0 * (rng.float() - 0.5), 30_000.0 * (rng.float() - 0.5))
    stars.push(star_at("{i}", View(star_ra.floor_mod(360.0), star_dec), pmra: east, pmdec: north))
  }

  cone = Cone { center: View(0.0, dec).center(), radius: 900_000 }
  found = Catalog(stars, epoch).search(cone, day)
  scanned = stars.filter(star => cone.has(star.place_after(day - epoch)))
  expect found.map(star => star.id).sorted() == scanned.map(star => star.id).sorted()
}
