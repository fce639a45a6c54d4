part of catalog

// A star that ends up in the cone started no further from it than the fastest star can drift.
proof fn is_in_band(star: Star, cone: Cone, days: sky.Days, top_speed: sky.Speed) {
  require star.velocity.z.abs() <= top_speed
  claim if cone.has(star.place_after(days)) {
    (star.place.z - cone.center.z).abs() <= cone.radius + sky.drift(top_speed, days.abs())
  }

  place = star.place_after(days)
  is_within_radius(
    place.x - cone.center.x,
    place.y - cone.center.y,
    place.z - cone.center.z,
    cone.radius,
  )
}

// A point that's within a radius is within it along one axis too.
proof fn is_within_radius(x: Int, y: Int, z: Int, radius: Int) {
  require radius >= 0
  claim if x * x + y * y + z * z <= radius * radius { z.abs() <= radius }
}

proof fn filter_keeps_distinct<T: Exact, K: Exact>(
  items: [T],
  key: fn(T) -> K,
  keep: fn(T) -> Bool,
) {
  require items.all_distinct(key)
  claim items.filter(keep).all_distinct(key)

  if items.last() is some(last) {
    earlier = items[..items.size - 1]
    filter_keeps_distinct(earlier, key, keep)
    distinct_push(earlier.filter(keep), last, key)
  }
}
