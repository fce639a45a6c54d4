// Chooses and ranks the guide stars in a field.
import ./arm { Arm }
import ./exposure { Exposure }
import ./field { Confusion, Field, Sighting }
import ./plane { Point }
import ./star { Magnitude }

// All that decides whether a star can guide one exposure.
pub data Demands { arm: Arm, exposure: Exposure, faintest: Magnitude, confusion: Confusion }

pub type Flaw = too_faint | out_of_reach | shadows_target | crowded

pub spec fn Demands.can_follow(self, star: Sighting) -> Bool {
  every angle in @exposure.angles {
    @arm.can_reach(Point.of(star.offset, angle))
      and @arm.casts_no_shadow(Point.of(star.offset, angle), plane.origin, @exposure.clear_radius)
  }
}

pub spec fn Demands.are_met(self, star: Sighting, field: Field) -> Bool {
  star.magnitude <= @faintest
    and @can_follow(star)
    and every other in field.stars { not @confusion.can_mistake(star, other) }
}

spec fn Demands.is_flaw_of(self, reason: Flaw, star: Sighting, field: Field) -> Bool {
  match reason {
    :too_faint => star.magnitude > @faintest
    :out_of_reach => any angle in @exposure.angles {
      not @arm.can_reach(Point.of(star.offset, angle))
    }
    :shadows_target => any angle in @exposure.angles {
      not @arm.casts_no_shadow(Point.of(star.offset, angle), plane.origin, @exposure.clear_radius)
    }
    :crowded => any other in field.stars { @confusion.can_mistake(star, other) }
  }
}

// Returns the first reason not to use a star, or none if it can be used.
fn Demands.flaw(self, star: Sighting, field: Field) -> Flaw? {
  claim never panics
  claim (result is none) == @are_met(star, field)

  // The operator isn't given a reason that's untrue.
  claim if result is some(reason) { @is_flaw_of(reason, star, field) }

  if star.magnitude > @faintest { return :too_faint }
  if not @exposure.stays_in_reach(@arm, star.offset) { return :out_of_reach }
  if @exposure.is_ever_shadowed(@arm, star.offset) { return :shadows_target }
  if field.is_crowded(star, @confusion) { return :crowded }
  none
}

// The field also has stars that only matter as neighbors.
pub fn is_in_view(star: Sighting, arm: Arm) -> Bool {
  claim never panics
  claim result
    == (star.offset.east.power(2) + star.offset.north.power(2) <= arm.field_radius.power(2))

  east = star.offset.east
  north = star.offset.north
  east * east + north * north <= arm.field_radius * arm.field_radius
}

// Ties go by id, so that the order of the catalog's rows doesn't matter.
pub spec fn outranks(a: Sighting, b: Sighting) -> Bool {
  if a.magnitude == b.magnitude { a.id < b.id } else { a.magnitude < b.magnitude }
}

fn ranks_before(a: Sighting, b: Sighting) -> Bool {
  claim result == outranks(a, b)

  a.magnitude < b.magnitude or (a.magnitude == b.magnitude and a.id < b.id)
}

fn rank(field: Field, arm: Arm) -> List<Sighting> {
  claim result.all_distinct(star => star.id)
  claim result.strictly_sorted(outranks)
  claim every star in result { field.stars.has(star) and is_in_view(star, arm) }
  claim every star in field.stars {
    if is_in_view(star, arm) { result.has(star) }
  }

  var stars = field.stars.filter(star => is_in_view(star, arm))
  stars.sort_with(ranks_before)
  stars
}

// `flaws` has one for each star that was passed over before the list was full.
pub data Choice { candidates: List<Sighting>, flaws: List<Flaw> }

pub fn choose(field: Field, demands: Demands, limit: Size) -> Choice {
  // Each candidate is a real star that's safe to use, and is listed once.
  claim every star in result.candidates {
    field.stars.has(star) and is_in_view(star, demands.arm) and demands.are_met(star, field)
  }

  claim result.candidates.all_distinct(star => star.id)

  // The best comes first. A usable star is only left out of a full list of stars that outrank it.
  claim result.candidates.size <= limit
  claim result.candidates.strictly_sorted(outranks)
  claim every star in field.stars {
    if is_in_view(star, demands.arm) and demands.are_met(star, field) {
      result.candidates.has(star)
        or (result.candidates.size == limit
          and every listed in result.candidates { outranks(listed, star) })
    }
  }

  ranked = rank(field, demands.arm)
  var candidates = List<Sighting>(), flaws = List<Flaw>()
  for at, star in ranked {
    invariant every listed in candidates {
      ranked[..at].has(listed) and demands.are_met(listed, field)
    }

    invariant every seen in ranked[..at] {
      if demands.are_met(seen, field) { candidates.has(seen) }
    }

    if candidates.size == limit { break }
    if demands.flaw(star, field) is some(flaw) { flaws.push(flaw) } else { candidates.push(star) }
  }

  Choice { candidates, flaws }
}
