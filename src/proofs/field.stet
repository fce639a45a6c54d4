part of field

proof fn is_in_strips(star: Sighting, other: Sighting, confusion: Confusion, height: StripHeight) {
  require confusion.can_mistake(star, other)
  claim (star.projection.north - confusion.radius).floor_div(height)
    <= other.projection.north.floor_div(height)
    <= (star.projection.north + confusion.radius).floor_div(height)

  prove (star.projection.north - other.projection.north).abs() <= confusion.radius
}
