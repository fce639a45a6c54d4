// A star as the catalog gives it.
import ./sky { Place, Velocity }

// Only printable ASCII, so that two ids that look the same are the same.
pub type StarId = Text
  where 1 <= it.size <= 40 and it.bytes.all(byte => ' ' <= byte <= '~'),
    "must be 1 to 40 printable ASCII characters",
    it == it.trim(), "must have no space at either end"

// In thousandths of a magnitude. A larger one is fainter.
pub type Magnitude = Int where -30_000 <= it <= 40_000

// In magnitudes, as people write them.
pub type RawMagnitude = F64 where -30.0 <= it <= 40.0

pub fn round_magnitude(magnitude: RawMagnitude) -> Magnitude {
  claim (F64(result) - magnitude * 1000.0).abs() <= 0.500_001

  sky.nearest(magnitude * 1000.0)
}

// `place` is where it was at the catalog's epoch.
pub data Star { id: StarId, magnitude: Magnitude, place: Place, velocity: Velocity }
  where max(place.x.abs(), max(place.y.abs(), place.z.abs())) <= sky.mas_per_radian

pub fn Star.place_after(self, days: sky.Days) -> Place {
  claim never panics

  Place {
    x: @place.x + sky.drift(@velocity.x, days),
    y: @place.y + sky.drift(@velocity.y, days),
    z: @place.z + sky.drift(@velocity.z, days),
  }
}
