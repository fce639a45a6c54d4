import ./arm { Arm }
import ./catalog { Catalog }
import ./field { Confusion }
import ./instrument { Instrument }
import ./observatory { Observatory }
import ./plane { Angle, Point }
import ./sky { View }
import ./star { Star }

// Makes a star that's at the center of the view. Its proper motion is in milliarcseconds a year.
pub fn star_at(id: Str, view: View, mag: F64 = 10.0, pmra: F64 = 0.0, pmdec: F64 = 0.0) -> Star {
  magnitude = star.round_magnitude(mag)
  Star { id, magnitude, place: view.center(), velocity: view.velocity(pmra, pmdec) }
}

// The tests' usual target is on the equator, where right ascension wraps.
pub fn target_view() -> View { View(0.0, 0.0) }

// Looks this many arcseconds away from that target.
pub fn near(east: F64, north: F64) -> View {
  View((east / 3600.0).floor_mod(360.0), north / 3600.0)
}

pub fn arcseconds(x: Int, y: Int) -> Point { Point { x: x * 1000, y: y * 1000 } }

// It comes in from the south when the instrument's angle is zero.
pub fn sample_arm() -> Arm {
  Arm {
    pivot: arcseconds(0, -400),
    field_radius: 240_000,
    min_extension: 200_000,
    max_extension: 600_000,
    max_swing: Angle.from_degrees(30.0),
    half_width: 6000,
    head_radius: 12_000,
  }
}

pub const instrument_file: Str = embed "../sample/instrument.json"

// What that file describes.
pub fn sample_instrument() -> Instrument {
  confusion = Confusion { radius: 5000, contrast: 2000 }
  Instrument { arm: sample_arm(), clearance: 2000, faintest: 15_000, confusion }
}

// It reaches the whole field, and is checked at 45,240 angles in a turn.
pub fn thinnest_arm() -> Arm {
  Arm {
    pivot: arcseconds(0, -4000),
    field_radius: 3_600_000,
    min_extension: 0,
    max_extension: 8_000_000,
    max_swing: Angle.from_degrees(90.0),
    half_width: 500,
    head_radius: 1000,
  }
}

// Its catalog is for the first day of 2000.
pub fn observatory_of(stars: [Star], instrument: Instrument = sample_instrument()) -> Observatory {
  Observatory { catalog: Catalog(stars, 0), instrument }
}

// Writes a pick as JSON. `more` is any further fields, such as `"limit":1`.
pub fn pick_json(more: Str = "", ra: Int = 0, dec: Int = 0, rotation: Int = 0) -> Text {
  fields = "\"ra\":{ra},\"dec\":{dec},\"angle\":0,\"rotation\":{rotation}"
  "\{" + fields + (if more.is_empty() { "" } else { "," }) + more + "}"
}

// Writes a request that has no token yet. The pick and the id are JSON.
pub fn request(pick: Str, id: Str = "1") -> Text { `{"id":` + id + `,"pick":` + pick + "}" }

// Adds a token, which is JSON, to a message.
pub fn with_token(message: Str, token: Str) -> Text { `{"token":` + token + "," + message[1..] }
