part of field

proof fn is_in_strips(star: Sighting, other: Sighting, confusion: Confusion, height: StripHeight) {
  require confusion.can_mistake(star, other)
  claim (star.offset.north - confusion.radius).floor_div(height)
    <= other.offset.north.floor_div(height)
    <= (star.offset.north + confusion.radius).floor_div(height)

  prove (star.offset.north - other.offset.north).abs() <= confusion.radius
}
