// Chooses and ranks the guide stars in a field.
part proofs/picker

import ./arm { Arm }
import ./exposure { Exposure, max_offsets }
import ./field { Confusion, Field, Sighting }
import ./plane { Offset, Point }
import ./star { Magnitude, StarId }

// All that decides whether a star can guide one exposure.
pub data Demands { arm: Arm, exposure: Exposure, faintest: Magnitude, confusion: Confusion }

pub type Flaw = too_faint | out_of_reach | shadows_target | crowded

pub spec fn Demands.is_in_reach(self, star: Sighting, offset: Offset) -> Bool {
  every angle in @exposure.angles { @arm.can_reach(Point.around(offset, star.projection, angle)) }
}

pub spec fn Demands.is_clear(self, star: Sighting, offset: Offset) -> Bool {
  every angle in @exposure.angles {
    @arm.casts_no_shadow(
      Point.around(offset, star.projection, angle),
      offset,
      @exposure.clear_radius,
    )
  }
}

pub spec fn Demands.can_follow(self, star: Sighting) -> Bool {
  every offset in @exposure.offsets { @is_in_reach(star, offset) and @is_clear(star, offset) }
}

pub spec fn Demands.are_met(self, star: Sighting, field: Field) -> Bool {
  star.magnitude <= @faintest
    and @can_follow(star)
    and every other in field.stars { not @confusion.can_mistake(star, other) }
}

spec fn Demands.is_flaw_of(self, reason: Flaw, star: Sighting, field: Field) -> Bool {
  match reason {
    :too_faint => star.magnitude > @faintest
    :out_of_reach => any offset in @exposure.offsets { not @is_in_reach(star, offset) }
    :shadows_target => any offset in @exposure.offsets { not @is_clear(star, offset) }
    :crowded => any other in field.stars { @confusion.can_mistake(star, other) }
  }
}

// True if none of the reasons that come before this one applies, at any offset.
spec fn Demands.has_none_before(self, reason: Flaw, star: Sighting) -> Bool {
  match reason {
    :too_faint => true
    :out_of_reach => star.magnitude <= @faintest
    :shadows_target => star.magnitude <= @faintest
      and every offset in @exposure.offsets { @is_in_reach(star, offset) }
    :crowded => star.magnitude <= @faintest and @can_follow(star)
  }
}

// True if the star is bright enough, but out of reach or in the way with the target there.
spec fn Demands.is_blocked(self, star: Sighting, offset: Offset) -> Bool {
  star.magnitude <= @faintest and not (@is_in_reach(star, offset) and @is_clear(star, offset))
}

// `flaw` is the first reason not to use a star, or none if it can be used. `is_blocked` begins with
// an item for each offset.
data Verdict { flaw: Flaw?, is_blocked: [Bool; max_offsets] }

fn Demands.judge(self, star: Sighting, field: Field) -> Verdict {
  claim never panics
  claim (result.flaw is none) == @are_met(star, field)

  // The operator isn't given a reason that's untrue.
  claim if result.flaw is some(reason) { @is_flaw_of(reason, star, field) }
  claim if result.flaw is some(reason) { @has_none_before(reason, star) }

  claim every at, offset in @exposure.offsets { result.is_blocked[at] == @is_blocked(star, offset) }

  var is_blocked = [false; max_offsets]
  if star.magnitude > @faintest { return Verdict { flaw: :too_faint, is_blocked } }

  var is_out_of_reach = false, is_shadowed = false
  for at, offset in @exposure.offsets {
    if not @exposure.stays_in_reach(@arm, star.projection, offset) {
      is_out_of_reach = true
      is_blocked[at] = true
    } else if @exposure.is_ever_shadowed(@arm, star.projection, offset) {
      is_shadowed = true
      is_blocked[at] = true
    }
  }

  if is_out_of_reach { return Verdict { flaw: :out_of_reach, is_blocked } }
  if is_shadowed { return Verdict { flaw: :shadows_target, is_blocked } }
  if field.is_crowded(star, @confusion) { return Verdict { flaw: :crowded, is_blocked } }
  Verdict { flaw: none, is_blocked }
}

// True if the star is in the field at the starting angle, with the target there. Turning about the
// origin can't take a star out of the field, so there it's judged before it's turned and rounded.
spec fn Demands.starts_in_field(self, star: Sighting, offset: Offset) -> Bool {
  if offset == plane.origin {
    plane.is_no_longer(star.projection.east, star.projection.north, @arm.field_radius)
  } else {
    Point.around(offset, star.projection, @exposure.angles[0])
      .is_within(@arm.field_radius, plane.origin)
  }
}

// The field also has stars that only matter as neighbors, or that no offset brings in.
pub fn Demands.is_in_view(self, star: Sighting) -> Bool {
  claim never panics
  claim result == any offset in @exposure.offsets { @starts_in_field(star, offset) }

  // This never rules out a star that an offset brings within the arm's reach.
  claim every offset in @exposure.offsets {
    if offset != plane.origin and @is_in_reach(star, offset) { result }
  }

  unturned = Point { x: star.projection.east, y: star.projection.north }
  @exposure.offsets.any(offset => {
    start = if offset == plane.origin { unturned } else { @exposure.start(star.projection, offset) }
    start.dot(start) <= @arm.field_radius * @arm.field_radius
  })
}

// Ties go by id, so that the order of the catalog's rows doesn't matter.
pub spec fn outranks(a: Sighting, b: Sighting) -> Bool {
  if a.magnitude == b.magnitude { a.id < b.id } else { a.magnitude < b.magnitude }
}

// The order of a list: the current star, and then the others by rank.
pub spec fn precedes(a: Sighting, b: Sighting, current: StarId?) -> Bool {
  current != b.id and (current == a.id or outranks(a, b))
}

// `flaws` has one for each star that was passed over before the list was full. `blocked` has, for
// each offset, how many of those were bright enough, but out of reach or in the way there.
pub data Choice { candidates: List<Sighting>, flaws: List<Flaw>, blocked: List<Int>, kept: Bool }

// True if the star isn't usable, and its turn by rank came before the list was full. The current
// star takes its place before any other is tried.
spec fn Choice.passes_over(
  self,
  star: Sighting,
  field: Field,
  demands: Demands,
  limit: Int,
) -> Bool {
  demands.is_in_view(star)
    and not demands.are_met(star, field)
    and (@candidates.size < limit
      or any at, listed in @candidates { not (@kept and at == 0) and outranks(star, listed) })
}

pub fn choose(field: Field, demands: Demands, limit: Size, current: StarId?) -> Choice {
  require limit >= 1

  // Each candidate is a real star that's safe to use, and is listed once.
  claim every star in result.candidates {
    field.stars.has(star) and demands.is_in_view(star) and demands.are_met(star, field)
  }

  claim result.candidates.all_distinct(star => star.id)

  // They're in order. A usable star is only left out of a full list of stars that precede it.
  claim result.candidates.size <= limit
  claim result.candidates.strictly_sorted((a, b) => precedes(a, b, current))
  claim every star in field.stars {
    if demands.is_in_view(star) and demands.are_met(star, field) {
      result.candidates.has(star)
        or (result.candidates.size == limit
          and every listed in result.candidates { precedes(listed, star, current) })
    }
  }

  claim result.kept == (result.candidates.first() is some(first) and current == first.id)

  // The counts are of the stars that were passed over before the list was full.
  spec passed_over = field.stars.filter(star => result.passes_over(star, field, demands, limit))
  claim result.flaws.size == passed_over.size
  claim result.blocked.size == demands.exposure.offsets.size
  claim every at, offset in demands.exposure.offsets {
    result.blocked[at] == passed_over.count(star => demands.is_blocked(star, offset))
  }

  // A current star that isn't kept changes nothing.
  claim if current is not none and not result.kept { result == choose(field, demands, limit, none) }

  current_star = usable_current(field, demands, current)
  choice = fill_list(field, demands, limit, current_star)
  spec ranked = rank(field, demands, current_star)
  proof counts_are_of_the_field(choice, ranked, current_star, field, demands, limit)
  choice
}

// Returns the current star, if it passes every check that another candidate has to.
fn usable_current(field: Field, demands: Demands, current: StarId?) -> Sighting? {
  claim if result is some(star) {
    current == star.id
      and field.stars.has(star)
      and demands.is_in_view(star)
      and demands.are_met(star, field)
  }

  claim every star in field.stars {
    if current == star.id and demands.is_in_view(star) and demands.are_met(star, field) {
      result == star
    }
  }

  id = try current
  found = try field.stars.first_where(star => star.id == id)
  if demands.is_in_view(found) and demands.judge(found, field).flaw is none { found } else { none }
}

// `current_star` takes the first place, before any other star is tried.
fn fill_list(field: Field, demands: Demands, limit: Size, current_star: Sighting?) -> Choice {
  require limit >= 1
  claim result.counts_the_first_of(rank(field, demands, current_star), field, demands, limit)

  ranked = rank(field, demands, current_star)
  var candidates = List<Sighting>(), flaws = List<Flaw>()
  var blocked = List.filled(demands.exposure.offsets.size, 0)
  if current_star is some(star) { candidates.push(star) }
  for at, star in ranked {
    invariant blocked.size == demands.exposure.offsets.size
      and every count in blocked { count <= at }
    invariant candidates.size + flaws.size == at + if current_star is none { 0 } else { 1 }
    invariant if current_star is some(first) { candidates.size >= 1 and candidates[0] == first }
    invariant candidates.strictly_sorted(
      (a, b) => current_star != b and (current_star == a or outranks(a, b))
    )
    invariant every listed in candidates {
      current_star == listed or (ranked[..at].has(listed) and demands.are_met(listed, field))
    }

    invariant every seen in ranked[..at] {
      if demands.are_met(seen, field) { candidates.has(seen) }
    }

    invariant flaws.size == ranked[..at].count(seen => not demands.are_met(seen, field))
    invariant every index, offset in demands.exposure.offsets {
      blocked[index] == ranked[..at].count(seen => demands.is_blocked(seen, offset))
    }

    invariant candidates.size <= limit
    invariant if candidates.size == limit and at > 0 { candidates[limit - 1] == ranked[at - 1] }

    if candidates.size == limit { break }
    verdict = demands.judge(star, field)
    if verdict.flaw is some(flaw) {
      flaws.push(flaw)
      if flaw is :out_of_reach | :shadows_target {
        for index, edit count in blocked { count += Int(verdict.is_blocked[index]) }
      }
    } else {
      candidates.push(star)
    }
  }

  Choice { candidates, flaws, blocked, kept: current_star is not none }
}

// Returns the stars in view, best first, apart from a current star that's kept.
fn rank(field: Field, demands: Demands, current_star: Sighting?) -> List<Sighting> {
  claim result.all_distinct(star => star.id)
  claim result.strictly_sorted(outranks)
  claim is_permutation(
    result,
    field.stars.filter(star => demands.is_in_view(star) and current_star != star),
  )
  claim every star in result {
    field.stars.has(star) and demands.is_in_view(star) and current_star != star
  }

  claim every star in field.stars {
    if demands.is_in_view(star) and current_star != star { result.has(star) }
  }

  var stars = field.stars.filter(star => demands.is_in_view(star) and current_star != star)
  stars.sort_with(ranks_before)
  stars
}

fn ranks_before(a: Sighting, b: Sighting) -> Bool {
  claim result == outranks(a, b)

  a.magnitude < b.magnitude or (a.magnitude == b.magnitude and a.id < b.id)
}
