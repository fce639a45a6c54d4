// Chooses and ranks the guide stars in a field.
import ./arm { Arm }
import ./exposure { Exposure }
import ./field { Confusion, Field, Sighting }
import ./plane { Offset, Point }
import ./star { Magnitude, StarId }

// All that decides whether a star can guide one exposure.
pub data Demands { arm: Arm, exposure: Exposure, faintest: Magnitude, confusion: Confusion }

pub type Flaw = too_faint | out_of_reach | shadows_target | crowded

pub spec fn Demands.is_in_reach(self, star: Sighting, offset: Offset) -> Bool {
  every angle in @exposure.angles { @arm.can_reach(Point.around(offset, star.projection, angle)) }
}

pub spec fn Demands.is_clear(self, star: Sighting, offset: Offset) -> Bool {
  every angle in @exposure.angles {
    @arm.casts_no_shadow(
      Point.around(offset, star.projection, angle),
      offset,
      @exposure.clear_radius,
    )
  }
}

pub spec fn Demands.can_follow(self, star: Sighting) -> Bool {
  every offset in @exposure.offsets { @is_in_reach(star, offset) and @is_clear(star, offset) }
}

pub spec fn Demands.are_met(self, star: Sighting, field: Field) -> Bool {
  star.magnitude <= @faintest
    and @can_follow(star)
    and every other in field.stars { not @confusion.can_mistake(star, other) }
}

spec fn Demands.is_flaw_of(self, reason: Flaw, star: Sighting, field: Field) -> Bool {
  match reason {
    :too_faint => star.magnitude > @faintest
    :out_of_reach => any offset in @exposure.offsets { not @is_in_reach(star, offset) }
    :shadows_target => any offset in @exposure.offsets { not @is_clear(star, offset) }
    :crowded => any other in field.stars { @confusion.can_mistake(star, other) }
  }
}

// True if none of the reasons that come before this one applies, at any offset.
spec fn Demands.has_none_before(self, reason: Flaw, star: Sighting) -> Bool {
  match reason {
    :too_faint => true
    :out_of_reach => star.magnitude <= @faintest
    :shadows_target => star.magnitude <= @faintest
      and every offset in @exposure.offsets { @is_in_reach(star, offset) }
    :crowded => star.magnitude <= @faintest and @can_follow(star)
  }
}

// True if the star is bright enough, but out of reach or in the way with the target there.
spec fn Demands.is_blocked(self, star: Sighting, offset: Offset) -> Bool {
  star.magnitude <= @faintest and not (@is_in_reach(star, offset) and @is_clear(star, offset))
}

// Returns the first reason not to use a star, or none if it can be used. It also counts the star in
// `blocked`, at each offset where the arm can't follow it.
fn Demands.judge(self, star: Sighting, field: Field, edit blocked: List<Int>) -> Flaw? {
  proved require blocked.size == @exposure.offsets.size
  proved require every count in blocked { count < Int.max_value() }
  claim never panics
  claim (result is none) == @are_met(star, field)

  // The operator isn't given a reason that's untrue.
  claim if result is some(reason) { @is_flaw_of(reason, star, field) }
  claim if result is some(reason) { @has_none_before(reason, star) }

  claim blocked.size == @exposure.offsets.size and every at, offset in @exposure.offsets {
    blocked[at] == (old blocked)[at] + if @is_blocked(star, offset) { 1 } else { 0 }
  }

  if star.magnitude > @faintest { return :too_faint }

  var is_out_of_reach = false, is_shadowed = false
  for at, offset in @exposure.offsets {
    if not @exposure.stays_in_reach(@arm, star.projection, offset) {
      is_out_of_reach = true
      blocked[at] += 1
    } else if @exposure.is_ever_shadowed(@arm, star.projection, offset) {
      is_shadowed = true
      blocked[at] += 1
    }
  }

  if is_out_of_reach { return :out_of_reach }
  if is_shadowed { return :shadows_target }
  if field.is_crowded(star, @confusion) { return :crowded }
  none
}

// True if the star is in the field at the starting angle, with the target there. Turning about the
// origin can't take a star out of the field, so there it's judged before it's turned and rounded.
spec fn Demands.starts_in_field(self, star: Sighting, offset: Offset) -> Bool {
  if offset == plane.origin {
    plane.is_no_longer(star.projection.east, star.projection.north, @arm.field_radius)
  } else {
    Point.around(offset, star.projection, @exposure.angles[0])
      .is_within(@arm.field_radius, plane.origin)
  }
}

// The field also has stars that only matter as neighbors, or that no offset brings in.
pub fn Demands.is_in_view(self, star: Sighting) -> Bool {
  claim never panics
  claim result == any offset in @exposure.offsets { @starts_in_field(star, offset) }

  // This never rules out a star that an offset brings within the arm's reach.
  claim every offset in @exposure.offsets {
    if offset != plane.origin and @is_in_reach(star, offset) { result }
  }

  unturned = Point { x: star.projection.east, y: star.projection.north }
  @exposure.offsets.any(offset => {
    start = if offset == plane.origin { unturned } else { @exposure.start(star.projection, offset) }
    start.dot(start) <= @arm.field_radius * @arm.field_radius
  })
}

// Ties go by id, so that the order of the catalog's rows doesn't matter.
pub spec fn outranks(a: Sighting, b: Sighting) -> Bool {
  if a.magnitude == b.magnitude { a.id < b.id } else { a.magnitude < b.magnitude }
}

// The order of a list: the current star, and then the others by rank.
pub spec fn precedes(a: Sighting, b: Sighting, current: StarId?) -> Bool {
  current != b.id and (current == a.id or outranks(a, b))
}

fn ranks_before(a: Sighting, b: Sighting) -> Bool {
  claim result == outranks(a, b)

  a.magnitude < b.magnitude or (a.magnitude == b.magnitude and a.id < b.id)
}

// Returns the stars in view, best first, apart from the one that's kept.
fn rank(field: Field, demands: Demands, current_star: Sighting?) -> List<Sighting> {
  claim result.all_distinct(star => star.id)
  claim result.strictly_sorted(outranks)
  claim every star in result {
    field.stars.has(star) and demands.is_in_view(star) and current_star != star
  }

  claim every star in field.stars {
    if demands.is_in_view(star) and current_star != star { result.has(star) }
  }

  var stars = field.stars.filter(star => demands.is_in_view(star) and current_star != star)
  stars.sort_with(ranks_before)
  stars
}

// Returns the current star, if it passes every check that another candidate has to.
fn star_to_keep(field: Field, demands: Demands, current: StarId?) -> Sighting? {
  claim if result is some(star) {
    current == star.id
      and field.stars.has(star)
      and demands.is_in_view(star)
      and demands.are_met(star, field)
  }

  claim every star in field.stars {
    if current == star.id and demands.is_in_view(star) and demands.are_met(star, field) {
      result == star
    }
  }

  id = try current
  found = try field.stars.first_where(star => star.id == id)
  if not demands.is_in_view(found) { return none }

  // If it fails, it's counted when its turn comes by brightness, and not here.
  var uncounted = List.filled(demands.exposure.offsets.size, 0)
  if demands.judge(found, field, edit uncounted) is none { found } else { none }
}

// `flaws` has one for each star that was passed over before the list was full. `blocked` has, for
// each offset, how many of those were bright enough, but out of reach or in the way there.
pub data Choice { candidates: List<Sighting>, flaws: List<Flaw>, blocked: List<Int>, kept: Bool }

pub fn choose(field: Field, demands: Demands, limit: Size, current: StarId?) -> Choice {
  require limit >= 1

  // Each candidate is a real star that's safe to use, and is listed once.
  claim every star in result.candidates {
    field.stars.has(star) and demands.is_in_view(star) and demands.are_met(star, field)
  }

  claim result.candidates.all_distinct(star => star.id)

  // They're in order. A usable star is only left out of a full list of stars that precede it.
  claim result.candidates.size <= limit
  claim result.candidates.strictly_sorted((a, b) => precedes(a, b, current))
  claim every star in field.stars {
    if demands.is_in_view(star) and demands.are_met(star, field) {
      result.candidates.has(star)
        or (result.candidates.size == limit
          and every listed in result.candidates { precedes(listed, star, current) })
    }
  }

  claim result.kept == (result.candidates.first() is some(first) and current == first.id)

  // Each offset's count is of the stars that were tried, and that it blocked.
  claim result.blocked.size == demands.exposure.offsets.size
  claim every at, offset in demands.exposure.offsets {
    others = result.candidates.size - if result.kept { 1 } else { 0 }
    tried =
      rank(field, demands, star_to_keep(field, demands, current))[..others + result.flaws.size]
    result.blocked[at] == tried.count(star => demands.is_blocked(star, offset))
  }

  claim if not result.kept { result == fill_list(field, demands, limit, none) }

  fill_list(field, demands, limit, star_to_keep(field, demands, current))
}

// `current_star` takes the first place, before any other star is tried.
fn fill_list(field: Field, demands: Demands, limit: Size, current_star: Sighting?) -> Choice {
  ranked = rank(field, demands, current_star)
  var candidates = List<Sighting>(), flaws = List<Flaw>()
  var blocked = List.filled(demands.exposure.offsets.size, 0)
  if current_star is some(star) { candidates.push(star) }
  for at, star in ranked {
    invariant blocked.size == demands.exposure.offsets.size
      and every count in blocked { count <= at }
    invariant candidates.size + flaws.size == at + if current_star is none { 0 } else { 1 }
    invariant if current_star is some(first) { candidates.size >= 1 and candidates[0] == first }
    invariant candidates.strictly_sorted(
      (a, b) => current_star != b and (current_star == a or outranks(a, b))
    )
    invariant every listed in candidates {
      current_star == listed or (ranked[..at].has(listed) and demands.are_met(listed, field))
    }

    invariant every seen in ranked[..at] {
      if demands.are_met(seen, field) { candidates.has(seen) }
    }

    if candidates.size == limit { break }
    if demands.judge(star, field, edit blocked) is some(flaw) {
      flaws.push(flaw)
    } else {
      candidates.push(star)
    }
  }

  Choice { candidates, flaws, blocked, kept: current_star is not none }
}
