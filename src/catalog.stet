// The stars, and the search for those that are near a place on a given day.
//
// They're sorted by z, so a search only has to look at one band of declination. Bands of equal
// height have equal areas, even at the poles.
part proofs/catalog

import ./sky { Day, Mas, Place }
import ./star { Star }

pub type Catalog {
  pub readonly stars: List<Star>,
  pub readonly epoch: Day,
  top_speed: sky.Speed,  // of any star, along z
}
  claim @stars.all_distinct(star => star.id)
  claim @stars.sorted((a, b) => a.place.z < b.place.z)
  claim every star in @stars { star.velocity.z.abs() <= @top_speed }
  claim @top_speed >= 0

pub data RepeatedId { id: Text }

RepeatedId is Shown {
  fn text(self) -> LogLine { "two stars have the id {@id}" }
}

fn check_ids(stars: [Star]) fails RepeatedId {
  claim succeeds == stars.all_distinct(star => star.id)

  var seen = Set<Text>()
  for at, star in stars {
    invariant stars[..at].all_distinct(earlier => earlier.id)
    invariant every id: Text { seen.has(id) == stars[..at].any(earlier => earlier.id == id) }

    if not seen.add(star.id) { fail RepeatedId { id: star.id } }
  }
}

pub fn Catalog.new(take stars: List<Star>, epoch: Day) -> Catalog fails RepeatedId {
  claim succeeds == (old stars).all_distinct(star => star.id)
  claim if succeeds {
    is_permutation(result.stars, old stars) and result.epoch == epoch
  }

  check_ids(stars)
  stars.sort_by_int(star => star.place.z)
  var top_speed = 0
  for star in stars { top_speed = max(top_speed, star.velocity.z.abs()) }

  Catalog { stars, epoch, top_speed }
}

pub data Cone { center: Place, radius: Mas } where 0 <= radius <= sky.mas_per_radian

pub fn Cone.has(self, place: Place) -> Bool { place.squared_distance(@center) <= @radius * @radius }

// Returns a band of declination that has every star which is in the cone after that many days.
fn Catalog.band(self, cone: Cone, days: sky.Days) -> [Star] {
  claim result.filter(star => cone.has(star.place_after(days)))
    == @stars.filter(star => cone.has(star.place_after(days)))

  // The band is widened by as far as any star can have drifted into it.
  reach = cone.radius + sky.drift(@top_speed, days.abs())
  from = @stars.partition_point(star => star.place.z < cone.center.z - reach)
  to = @stars.partition_point(star => star.place.z <= cone.center.z + reach)
  prove every star in @stars {
    if cone.has(star.place_after(days)) { (star.place.z - cone.center.z).abs() <= reach }
  } by {
    is_in_band(star, cone, days, @top_speed)
  }

  proof filter_none(@stars[..from], star => cone.has(star.place_after(days)))
  proof filter_none(@stars[to..], star => cone.has(star.place_after(days)))
  @stars[from..to]
}

// Returns the stars that are inside the cone on that day.
pub fn Catalog.search(self, cone: Cone, day: Day) -> List<Star> {
  // It finds just what a scan of the whole catalog does.
  claim result == @stars.filter(star => cone.has(star.place_after(day - @epoch)))
  claim every star in result {
    @stars.has(star) and cone.has(star.place_after(day - @epoch))
  }

  claim every star in @stars {
    if cone.has(star.place_after(day - @epoch)) { result.has(star) }
  } by {
    filter_is(@stars, other => cone.has(other.place_after(day - @epoch)))
  }

  claim result.all_distinct(star => star.id) by {
    filter_keeps_distinct(@stars, star => star.id, star => cone.has(star.place_after(day - @epoch)))
  }

  @band(cone, day - @epoch).filter(star => cone.has(star.place_after(day - @epoch)))
}

// Returns how many stars a search would find, without taking the memory for them.
pub fn Catalog.count(self, cone: Cone, day: Day) -> Size {
  claim result == @search(cone, day).size

  @band(cone, day - @epoch).count(star => cone.has(star.place_after(day - @epoch)))
}
