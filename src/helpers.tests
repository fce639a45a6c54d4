import ./sky { View }
import ./star { Star }

// Makes a star whose proper motion is in milliarcseconds a year.
pub fn star_at(id: Str, ra: F64, dec: F64, east: F64 = 0.0, north: F64 = 0.0) -> Star {
  view = View(ra, dec)
  Star { id, magnitude: 10_000, place: view.center(), velocity: view.velocity(east, north) }
}
