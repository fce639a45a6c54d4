part of observatory

// These are the terms of the claims on `Observatory.answer`. They speak of the whole catalog, and
// not of how it's searched.

// Where a star of the catalog appears on that day, if it's near enough to the target to matter.
spec fn Observatory.sight(self, star: Star, checked: CheckedPick, demands: Demands) -> Sighting? {
  radius = @instrument.arm.field_radius + demands.exposure.spread + @instrument.confusion.radius
  field.sight(star, View(checked.pick.ra, checked.pick.dec), radius, checked.day - @catalog.epoch)
}

// True if the star is in the field and bright enough, the arm can follow it through every offset
// and checked angle without shadowing the target, and no other star of the catalog could be
// mistaken for it.
spec fn Observatory.is_usable(
  self,
  star: Sighting,
  checked: CheckedPick,
  demands: Demands,
) -> Bool {
  demands.is_in_view(star)
    and star.magnitude <= demands.faintest
    and demands.can_follow(star)
    and every other in @catalog.stars {
      if @sight(other, checked, demands) is some(seen) {
        not demands.confusion.can_mistake(star, seen)
      }
    }
}

// True if each candidate is a usable star of the catalog.
spec fn Observatory.offers_only_usable(
  self,
  candidates: [Candidate],
  checked: CheckedPick,
  demands: Demands,
) -> Bool {
  every candidate in candidates {
    any star in @catalog.stars {
      @sight(star, checked, demands) is some(seen)
        and candidate.describes(seen, demands)
        and @is_usable(seen, checked, demands)
    }
  }
}

// True if a usable star of the catalog is only left out of a full list of stars that precede it.
spec fn Observatory.offers_the_best(
  self,
  candidates: [Candidate],
  checked: CheckedPick,
  demands: Demands,
) -> Bool {
  every star in @catalog.stars {
    if @sight(star, checked, demands) is some(seen) and @is_usable(seen, checked, demands) {
      candidates.any(listed => listed.star == star.id)
        or (candidates.size == checked.pick.limit and every listed in candidates {
          listed.precedes(star.magnitude, star.id, checked.pick.current)
        })
    }
  }
}

// True if the current star is listed first, provided that it's a usable star of the catalog.
spec fn Observatory.keeps_usable_current(
  self,
  answer: Answer,
  checked: CheckedPick,
  demands: Demands,
) -> Bool {
  every star in @catalog.stars {
    if checked.pick.current == star.id
        and @sight(star, checked, demands) is some(seen)
        and @is_usable(seen, checked, demands) {
      answer.starts_with(star.id)
    }
  }
}

// True if every other near star of the catalog is fainter than this one, or beyond the radius.
spec fn Observatory.outshines_neighbors(
  self,
  star: Sighting,
  checked: CheckedPick,
  demands: Demands,
) -> Bool {
  radius = @instrument.confusion.radius
  every other in @catalog.stars {
    if other.id != star.id and @sight(other, checked, demands) is some(seen) {
      (east, north) =
        (star.projection.east - seen.projection.east, star.projection.north - seen.projection.north)
      other.magnitude > star.magnitude or east * east + north * north > radius * radius
    }
  }
}

// True if each candidate is a star of the catalog that outshines its neighbors.
spec fn Observatory.offers_only_outshining(
  self,
  candidates: [Candidate],
  checked: CheckedPick,
  demands: Demands,
) -> Bool {
  every candidate in candidates {
    any star in @catalog.stars {
      @sight(star, checked, demands) is some(seen)
        and candidate.describes(seen, demands)
        and @outshines_neighbors(seen, checked, demands)
    }
  }
}
