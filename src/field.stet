// The stars around a target, as they are on the night, and which of them have confusing neighbors.
part proofs/field

import ./arm { Radius }
import ./catalog { Catalog, Cone }
import ./sky { Day, Mas, Place, Projection, View }
import ./star { Magnitude, Star, StarId }

pub data Sighting { id: StarId, magnitude: Magnitude, place: Place, projection: Projection }

fn Sighting.of(star: Star, days: sky.Days, view: View) -> Sighting {
  place = star.place_after(days)
  Sighting { id: star.id, magnitude: star.magnitude, place, projection: view.project(place) }
}

// A field is cut into strips that run from west to east, and are numbered northward.
type Strip = Int where -20_000_000 <= it <= 20_000_000
type StripHeight = Radius where it >= 1

// This is longer than any field is wide, even with a Radius added at each end.
const strip_length: Mas = 40_000_000

// Returns how far along a point is, if the strips are laid end to end.
fn position(projection: Projection, strip_height: StripHeight) -> Mas {
  projection.north.floor_div(strip_height) * strip_length + projection.east
}

pub type Field { pub readonly stars: List<Sighting>, strip_height: StripHeight }
  claim @stars.all_distinct(star => star.id)
  claim @stars.sorted(
    (a, b) => position(a.projection, @strip_height) < position(b.projection, @strip_height)
  )

// What appears within `radius` of the target, on one day.
pub data Patch { view: View, radius: Mas, day: Day }

// The cone is a little wider, since a star that has drifted is above the sphere. It's inline so
// that the proof of `Field.of` knows that `center` has returned.
inline fn Patch.cone(self) -> Cone {
  Cone { center: @view.center(), radius: @radius + sky.max_rise }
}

// How a scan of the catalog, star by star, sees this one, if it's near enough. Only claims call it.
pub fn sight(star: Star, view: View, radius: Mas, days: sky.Days) -> Sighting? {
  place = star.place_after(days)
  reach = radius + sky.max_rise
  if place.squared_distance(view.center()) > reach * reach { return none }
  Sighting { id: star.id, magnitude: star.magnitude, place, projection: view.project(place) }
}

// Returns how many stars `Field.of` would have, without taking the memory for them.
pub fn size_of(patch: Patch, catalog: Catalog) -> Size { catalog.count(patch.cone(), patch.day) }

// Has every star of the patch, and perhaps a few beyond it. `neighbor_radius` only affects how
// quickly neighbors are found.
pub fn Field.of(patch: Patch, catalog: Catalog, neighbor_radius: Radius) -> Field {
  // It has just the stars that a scan would see.
  claim every star in catalog.stars {
    if sight(star, patch.view, patch.radius, patch.day - catalog.epoch) is some(seen) {
      result.stars.has(seen)
    }
  }

  claim every seen in result.stars {
    any star in catalog.stars {
      sight(star, patch.view, patch.radius, patch.day - catalog.epoch) == seen
    }
  }

  claim result.stars.size == size_of(patch, catalog)

  days = patch.day - catalog.epoch
  var stars =
    catalog.search(patch.cone(), patch.day).map(star => Sighting.of(star, days, patch.view))
  strip_height = max(neighbor_radius, 1)
  stars.sort_by_int(star => position(star.projection, strip_height))
  Field { stars, strip_height }
}

pub type Contrast = Int where 0 <= it <= 70_000

// The camera can mistake a star for another within `radius`, unless that one is fainter, and by at
// least `contrast`.
pub data Confusion { radius: Radius, contrast: Contrast }

pub spec fn Confusion.can_mistake(self, star: Sighting, other: Sighting) -> Bool {
  (east, north) =
    (star.projection.east - other.projection.east, star.projection.north - other.projection.north)
  is_far = east * east + north * north > @radius * @radius
  is_faint = other.magnitude > star.magnitude and other.magnitude - star.magnitude >= @contrast
  not (star.id == other.id or is_far or is_faint)
}

pub fn Confusion.confuses(self, star: Sighting, other: Sighting) -> Bool {
  claim never panics
  claim result == @can_mistake(star, other)

  east = other.projection.east - star.projection.east
  north = other.projection.north - star.projection.north
  (other.magnitude == star.magnitude or other.magnitude < star.magnitude + @contrast)
    and east * east + north * north <= @radius * @radius
    and other.id != star.id
}

// Returns the stars of one strip that are within `radius` to the east or west of this one.
fn Field.nearby(self, star: Sighting, radius: Radius, strip: Strip) -> [Sighting] {
  // Distant stars are never tried as neighbors, so a wider field doesn't make each star slower.
  claim every other in result { @stars.has(other) and @is_nearby(other, star, radius, strip) }

  claim every other in @stars {
    if @is_nearby(other, star, radius, strip) { result.has(other) }
  }

  middle = strip * strip_length + star.projection.east
  from =
    @stars.partition_point(other => position(other.projection, @strip_height) < middle - radius)
  to = @stars.partition_point(other => position(other.projection, @strip_height) <= middle + radius)
  @stars[from..to]
}

spec fn Field.is_nearby(self, other: Sighting, star: Sighting, radius: Int, strip: Int) -> Bool {
  (other.projection.east - star.projection.east).abs() <= radius
    and other.projection.north.floor_div(@strip_height) == strip
}

pub fn Field.is_crowded(self, star: Sighting, confusion: Confusion) -> Bool {
  claim never panics
  claim result == @stars.any(other => confusion.can_mistake(star, other))

  // A neighbor is likeliest to be in the star's own strip.
  own = star.projection.north.floor_div(@strip_height)
  if @has_neighbor_in(own, star, confusion) { return true }

  first = (star.projection.north - confusion.radius).floor_div(@strip_height)
  last = (star.projection.north + confusion.radius).floor_div(@strip_height)
  prove every other in @stars {
    if confusion.can_mistake(star, other) {
      first <= other.projection.north.floor_div(@strip_height) <= last
    }
  } by {
    is_in_strips(star, other, confusion, @strip_height)
  }

  for strip in first..last + 1 {
    invariant every other in @stars {
      if confusion.can_mistake(star, other) {
        other.projection.north.floor_div(@strip_height) >= strip
      }
    }

    if strip != own and @has_neighbor_in(strip, star, confusion) { return true }
  }

  false
}

fn Field.has_neighbor_in(self, strip: Strip, star: Sighting, confusion: Confusion) -> Bool {
  claim never panics
  claim result == any other in @stars {
    confusion.can_mistake(star, other) and other.projection.north.floor_div(@strip_height) == strip
  }

  @nearby(star, confusion.radius, strip).any(other => confusion.confuses(star, other))
}
