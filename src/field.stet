// The stars around a target, as they are on the night, and which of them have confusing neighbors.
import ./arm { Radius }
import ./catalog { Catalog, Cone }
import ./sky { Day, Mas, Offset, Place, View }
import ./star { Magnitude, Star, StarId }

pub data Sighting { id: StarId, magnitude: Magnitude, place: Place, offset: Offset }

fn Sighting.of(star: Star, days: sky.Days, view: View) -> Sighting {
  place = star.place_after(days)
  Sighting { id: star.id, magnitude: star.magnitude, place, offset: view.project(place) }
}

pub type Field { pub readonly stars: List<Sighting> }
  claim @stars.all_distinct(star => star.id)
  claim @stars.sorted((a, b) => a.offset.north < b.offset.north)

// How a scan of the catalog, star by star, sees this one, if it's near enough. Only claims call it.
pub fn sight(star: Star, view: View, radius: Mas, days: sky.Days) -> Sighting? {
  place = star.place_after(days)
  reach = radius + sky.max_rise
  if place.squared_distance(view.center()) > reach * reach { return none }
  Sighting { id: star.id, magnitude: star.magnitude, place, offset: view.project(place) }
}

// Has every star that appears within `radius` of the target, and perhaps a few beyond it.
pub fn Field.around(view: View, radius: Mas, catalog: Catalog, day: Day) -> Field {
  // It has just the stars that a scan would see.
  claim every star in catalog.stars {
    if sight(star, view, radius, day - catalog.epoch) is some(seen) { result.stars.has(seen) }
  }

  claim every seen in result.stars {
    any star in catalog.stars { sight(star, view, radius, day - catalog.epoch) == seen }
  }

  cone = Cone { center: view.center(), radius: radius + sky.max_rise }
  var stars = catalog.search(cone, day).map(star => Sighting.of(star, day - catalog.epoch, view))
  stars.sort_by_int(star => star.offset.north)
  Field { stars }
}

pub type Contrast = Int where 0 <= it <= 70_000

// The camera can mistake a star for another within `radius`, unless that one is fainter by at
// least `contrast`.
pub data Confusion { radius: Radius, contrast: Contrast }

pub spec fn Confusion.can_mistake(self, star: Sighting, other: Sighting) -> Bool {
  (east, north) = (star.offset.east - other.offset.east, star.offset.north - other.offset.north)
  is_far = east * east + north * north > @radius * @radius
  is_faint = other.magnitude - star.magnitude >= @contrast
  not (star.id == other.id or is_far or is_faint)
}

pub fn Confusion.confuses(self, star: Sighting, other: Sighting) -> Bool {
  claim never panics
  claim result == @can_mistake(star, other)

  east = other.offset.east - star.offset.east
  north = other.offset.north - star.offset.north
  other.magnitude < star.magnitude + @contrast
    and east * east + north * north <= @radius * @radius
    and other.id != star.id
}

fn Field.nearby(self, star: Sighting, radius: Radius) -> [Sighting] {
  // Distant stars are never tried as neighbors, so a wider field doesn't make each star slower.
  claim every other in result {
    (other.offset.east - star.offset.east).abs() <= 2 * radius
      and (other.offset.north - star.offset.north).abs() <= 2 * radius
  }

  from = @stars.partition_point(other => other.offset.north < star.offset.north - radius)
  to = @stars.partition_point(other => other.offset.north <= star.offset.north + radius)
  @stars[from..to]
}

pub fn Field.is_crowded(self, star: Sighting, confusion: Confusion) -> Bool {
  claim never panics
  claim result == @stars.any(other => confusion.can_mistake(star, other))

  @nearby(star, confusion.radius).any(other => confusion.confuses(star, other))
}
