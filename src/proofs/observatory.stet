part of observatory

// These carry what `picker.choose` claims of a field over to the catalog and the answer.

// True if the field has just the catalog's stars that are near the target.
spec fn Observatory.is_seen_as(
  self,
  around: Field,
  checked: CheckedPick,
  demands: Demands,
) -> Bool {
  every star in @catalog.stars {
    if @sight(star, checked, demands) is some(seen) { around.stars.has(seen) }
  }
    and every seen in around.stars {
      any star in @catalog.stars { @sight(star, checked, demands) == seen }
    }
}

spec fn describe_each(listed: [Candidate], chosen: [Sighting], demands: Demands) -> Bool {
  listed.size == chosen.size and every at, star in chosen { listed[at].describes(star, demands) }
}

proof fn chosen_are_usable(
  observatory: Observatory,
  around: Field,
  chosen: [Sighting],
  listed: [Candidate],
  checked: CheckedPick,
  demands: Demands,
) {
  require observatory.is_seen_as(around, checked, demands), describe_each(listed, chosen, demands)
  require every star in chosen {
    around.stars.has(star) and demands.is_in_view(star) and demands.are_met(star, around)
  }

  claim observatory.offers_only_usable(listed, checked, demands)

  prove every star in chosen { observatory.is_usable(star, checked, demands) }
}

proof fn chosen_are_the_best(
  observatory: Observatory,
  around: Field,
  chosen: [Sighting],
  listed: [Candidate],
  checked: CheckedPick,
  demands: Demands,
) {
  require observatory.is_seen_as(around, checked, demands), describe_each(listed, chosen, demands)
  require every star in around.stars {
    if demands.is_in_view(star) and demands.are_met(star, around) {
      chosen.has(star)
        or (chosen.size == checked.pick.limit
          and every other in chosen { picker.precedes(other, star, checked.pick.current) })
    }
  }

  claim observatory.offers_the_best(listed, checked, demands)

  prove every star in around.stars {
    if observatory.is_usable(star, checked, demands) { demands.are_met(star, around) }
  }
}

proof fn order_is_kept(
  chosen: [Sighting],
  listed: [Candidate],
  demands: Demands,
  current: StarId?,
) {
  require describe_each(listed, chosen, demands)
  require chosen.strictly_sorted((a, b) => picker.precedes(a, b, current)),
    chosen.all_distinct(star => star.id)
  claim listed.strictly_sorted((a, b) => a.precedes(b.mag.units, b.star, current))
  claim listed.all_distinct(candidate => candidate.star)
}

// Without its current star, a pick has the same demands and the same patch. So if that star isn't
// kept, each step of the answer comes out the same.
proof fn only_kept_depends_on_current(
  observatory: Observatory,
  around: Field,
  checked: CheckedPick,
  demands: Demands,
) {
  spec pick = checked.pick
  spec plain = checked.without_current()

  require identical(demands, pick.demands(observatory.instrument))

  claim identical(plain.pick.demands(observatory.instrument), demands)
  claim identical(observatory.patch(plain), observatory.patch(checked))
  claim if picker.choose(around, demands, pick.limit, pick.current) returns choice {
    if pick.current is not none and not choice.kept {
      picker.choose(around, demands, pick.limit, none) == choice
    }
  }

  claim every choice: picker.Choice {
    if Answer.of(choice, demands, checked) returns answer {
      if Answer.of(choice, demands, plain) returns without {
        without == Answer { ..answer, kept: none }
      }
    }
  }
}
