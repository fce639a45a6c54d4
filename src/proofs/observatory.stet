part of observatory

// These carry what `picker.choose` claims of a field over to the catalog and the answer.

// True if the field has just the catalog's stars that are near the target.
spec fn Observatory.is_seen_as(
  self,
  around: Field,
  pick: Pick,
  day: Day,
  demands: Demands,
) -> Bool {
  every star in @catalog.stars {
    if @sight(star, pick, day, demands) is some(seen) { around.stars.has(seen) }
  }
    and every seen in around.stars {
      any star in @catalog.stars { @sight(star, pick, day, demands) == seen }
    }
}

spec fn describe_each(listed: [Candidate], chosen: [Sighting], demands: Demands) -> Bool {
  listed.size == chosen.size and every at, star in chosen { listed[at].describes(star, demands) }
}

proof fn chosen_are_usable(
  observatory: Observatory,
  around: Field,
  chosen: [Sighting],
  listed: [Candidate],
  pick: Pick,
  day: Day,
  demands: Demands,
) {
  require observatory.is_seen_as(around, pick, day, demands), describe_each(listed, chosen, demands)
  require every star in chosen {
    around.stars.has(star) and demands.is_in_view(star) and demands.are_met(star, around)
  }

  claim observatory.offers_only_usable(listed, pick, day, demands)

  prove every star in chosen { observatory.is_usable(star, pick, day, demands) }
}

proof fn chosen_are_the_best(
  observatory: Observatory,
  around: Field,
  chosen: [Sighting],
  listed: [Candidate],
  pick: Pick,
  day: Day,
  demands: Demands,
) {
  require observatory.is_seen_as(around, pick, day, demands), describe_each(listed, chosen, demands)
  require every star in around.stars {
    if demands.is_in_view(star) and demands.are_met(star, around) {
      chosen.has(star)
        or (chosen.size == pick.limit
          and every other in chosen { picker.precedes(other, star, pick.current) })
    }
  }

  claim observatory.offers_the_best(listed, pick, day, demands)

  prove every star in around.stars {
    if observatory.is_usable(star, pick, day, demands) { demands.are_met(star, around) }
  }
}

proof fn order_is_kept(
  chosen: [Sighting],
  listed: [Candidate],
  demands: Demands,
  current: StarId?,
) {
  require describe_each(listed, chosen, demands)
  require chosen.strictly_sorted((a, b) => picker.precedes(a, b, current)),
    chosen.all_distinct(star => star.id)
  claim listed.strictly_sorted((a, b) => a.precedes(b.mag.units, b.star, current))
  claim listed.all_distinct(candidate => candidate.star)
}
