import ./arm { Arm }
import ./field { Confusion }
import ./instrument { Instrument }
import ./plane { Angle, Point }
import ./sky { View }
import ./star { Star }

// Makes a star whose proper motion is in milliarcseconds a year.
pub fn star_at(id: Str, ra: F64, dec: F64, east: F64 = 0.0, north: F64 = 0.0) -> Star {
  view = View(ra, dec)
  Star { id, magnitude: 10_000, place: view.center(), velocity: view.velocity(east, north) }
}

// The tests' target is on the equator, where right ascension wraps.
pub fn target() -> View { View(0.0, 0.0) }

// Makes a star that's this many arcseconds from the target.
pub fn star_near(id: Str, east: F64, north: F64, magnitude: F64 = 10.0) -> Star {
  Star {
    ..star_at(id, (east / 3600.0).floor_mod(360.0), north / 3600.0),
    magnitude: star.round_magnitude(magnitude),
  }
}

pub fn arcseconds(x: Int, y: Int) -> Point { Point { x: x * 1000, y: y * 1000 } }

// It comes in from the south when the instrument's angle is zero.
pub fn sample_arm() -> Arm {
  Arm {
    pivot: arcseconds(0, -400),
    field_radius: 240_000,
    min_extension: 200_000,
    max_extension: 600_000,
    max_swing: Angle.from_degrees(30.0),
    half_width: 6000,
    head_radius: 12_000,
  }
}

pub const instrument_file: Str = embed "../sample/instrument.json"

// What that file describes.
pub fn sample_instrument() -> Instrument {
  confusion = Confusion { radius: 5000, contrast: 2000 }
  Instrument { arm: sample_arm(), clearance: 2000, faintest: 15_000, confusion }
}

// It reaches the whole field, and is checked at 45,240 angles in a turn.
pub fn thinnest_arm() -> Arm {
  Arm {
    pivot: arcseconds(0, -4000),
    field_radius: 3_600_000,
    min_extension: 0,
    max_extension: 8_000_000,
    max_swing: Angle.from_degrees(90.0),
    half_width: 500,
    head_radius: 1000,
  }
}
