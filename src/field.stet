// The stars around a target, as they are on the night, and which of them have confusing neighbors.
import ./arm { Radius }
import ./catalog { Catalog, Cone }
import ./sky { Day, Mas, Offset, Place, View }
import ./star { Magnitude, Star, StarId }

pub data Sighting { id: StarId, magnitude: Magnitude, place: Place, offset: Offset }

fn Sighting.of(star: Star, days: sky.Days, view: View) -> Sighting {
  place = star.place_after(days)
  Sighting { id: star.id, magnitude: star.magnitude, place, offset: view.project(place) }
}

pub type Field { pub readonly stars: List<Sighting> }
  claim @stars.all_distinct(star => star.id)
  claim @stars.sorted((a, b) => a.offset.north < b.offset.north)

// Has every star that appears within `radius` of the target, and perhaps a few beyond it.
pub fn Field.around(view: View, radius: Mas, catalog: Catalog, day: Day) -> Field {
  cone = Cone { center: view.center(), radius: radius + sky.max_rise }
  var stars = catalog.search(cone, day).map(star => Sighting.of(star, day - catalog.epoch, view))
  stars.sort_by_int(star => star.offset.north)
  Field { stars }
}

pub type Contrast = Int where 0 <= it <= 70_000

// The camera can mistake a star for another within `radius`, unless that one is fainter by at
// least `contrast`.
pub data Confusion { radius: Radius, contrast: Contrast }

pub fn Confusion.confuses(self, star: Sighting, other: Sighting) -> Bool {
  east = other.offset.east - star.offset.east
  north = other.offset.north - star.offset.north
  other.magnitude < star.magnitude + @contrast
    and east * east + north * north <= @radius * @radius
    and other.id != star.id
}

pub fn Field.is_crowded(self, star: Sighting, confusion: Confusion) -> Bool {
  claim never panics
  claim result == @stars.any(other => confusion.confuses(star, other))

  from = @stars.partition_point(other => other.offset.north < star.offset.north - confusion.radius)
  to = @stars.partition_point(other => other.offset.north <= star.offset.north + confusion.radius)
  @stars[from..to].any(other => confusion.confuses(star, other))
}
