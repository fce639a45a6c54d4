// Places on the sky, and how stars drift across it.
//
// A place is a point in space on a sphere, so no arithmetic here has a seam at the poles or where
// right ascension wraps. The sphere's radius makes one unit of length a milliarcsecond of sky.
import time
import vectors { Vec3, vec3 }

// A length on the sky or in the focal plane, in milliarcseconds.
pub type Mas = Int

pub const mas_per_radian = 206_264_806

// In degrees.
pub type RightAscension = F64 where 0.0 <= it <= 360.0
pub type Declination = F64 where -90.0 <= it <= 90.0

// In milliarcseconds a year. The fastest known star, Barnard's, moves about 10,400.
pub type ProperMotion = F64 where -15_000.0 <= it <= 15_000.0

// Days since the start of 2000, from 1950 to 2100.
pub type Day = Int where -18_263 <= it <= 36_890

// The days from one Day to another.
pub type Days = Int where -55_153 <= it <= 55_153

// A Julian year, such as 2016.0.
pub type Epoch = F64 where 1950.0 <= it <= 2100.0

pub fn day_of_epoch(epoch: Epoch) -> Day {
  claim (F64(result) - (epoch - 2000.0) * 365.25).abs() <= 0.500_001

  Day(nearest((epoch - 2000.0) * 365.25))
}

pub fn day_of_date(date: time.Date) -> Day? {
  claim (result is not none) == (1950 <= date.year <= 2100)

  if not (1950 <= date.year <= 2100) { return none }
  Day(time.days_between(time.Date.of(2000, 1, 1) else panic("that's a date"), date))
}

// Rounds a number that its caller knows to be finite and of a modest size.
pub fn nearest(x: F64) -> Int {
  claim if x.abs() <= 1e12 { F64(result) == x.round() }

  x.round().to_int() else panic("the number is finite")
}

pub fn to_mas(arcseconds: F64) -> Mas {
  claim if arcseconds.abs() <= 1e6 { (F64(result) - arcseconds * 1000.0).abs() <= 0.500_001 }

  nearest(arcseconds * 1000.0)
}

// The range leaves room for a star that has drifted off the sphere.
type Coordinate = Int where -210_000_000 <= it <= 210_000_000

// z points to the north pole, and x to where right ascension is zero.
pub data Place { x: Coordinate, y: Coordinate, z: Coordinate }

pub fn Place.squared_distance(self, other: Place) -> Int {
  x = @x - other.x
  y = @y - other.y
  z = @z - other.z
  x * x + y * y + z * z
}

fn Place.vector(self) -> Vec3<F64> { vec3(F64(@x), F64(@y), F64(@z)) }

// Returns the right ascension and the declination, in degrees.
pub fn Place.coordinates(self) -> (F64, F64) {
  Vec3 { x, y, z } = @vector()
  (y.atan2(x).to_degrees().floor_mod(360.0), z.atan2(x.hypot(y)).to_degrees())
}

// In microarcseconds a year.
pub type Speed = Int where -22_000_000 <= it <= 22_000_000

pub data Velocity { x: Speed, y: Speed, z: Speed }

// Returns how far a star moves along one axis in that many days.
pub fn drift(speed: Speed, days: Days) -> Mas { speed * days / 365_250 }

// A star moves in a straight line, so it slowly rises off the sphere. This is more than the fastest
// one rises between the first Day and the last.
pub const max_rise: Mas = 27_000

// A little over three degrees: one each for the widest field, the farthest that the target can be
// moved in it, and the farthest neighbor.
type Displacement = Mas where -11_000_000 <= it <= 11_000_000

// Where a star appears in the plane that touches the sky at the target, measured from the target.
pub data Projection { east: Displacement, north: Displacement }

// The sky as it's seen from one direction. At a pole, the right ascension says which way is north.
pub type View { outward: Vec3<F64>, east: Vec3<F64>, north: Vec3<F64> }

pub fn View.new(ra: RightAscension, dec: Declination) -> View {
  (sin_ra, cos_ra) = (ra.to_radians().sin(), ra.to_radians().cos())
  (sin_dec, cos_dec) = (dec.to_radians().sin(), dec.to_radians().cos())
  View {
    outward: vec3(cos_dec * cos_ra, cos_dec * sin_ra, sin_dec),
    east: vec3(-sin_ra, cos_ra, 0.0),
    north: vec3(-sin_dec * cos_ra, -sin_dec * sin_ra, cos_dec),
  }
}

pub fn View.center(self) -> Place {
  Vec3 { x, y, z } = @outward.scale(F64(mas_per_radian))
  Place { x: nearest(x), y: nearest(y), z: nearest(z) }
}

// Returns the velocity of a star at the center. `east` is a true angle, as Gaia's pmra is.
pub fn View.velocity(self, east: ProperMotion, north: ProperMotion) -> Velocity {
  Vec3 { x, y, z } = (@east.scale(east) + @north.scale(north)).scale(1000.0)
  Velocity { x: nearest(x), y: nearest(y), z: nearest(z) }
}

// Projects a place onto the plane that touches the sky at the center, as a telescope does. The
// place has to be near enough for a Projection.
pub fn View.project(self, place: Place) -> Projection {
  vector = place.vector()
  scale = F64(mas_per_radian) / vector.dot(@outward)
  Projection {
    east: nearest(vector.dot(@east) * scale),
    north: nearest(vector.dot(@north) * scale),
  }
}
