// Answers a console's question from the catalog and the instrument, in the console's own units.
part proofs/observatory

import time
import ./answer { Answer, Candidate, Rejected }
import ./catalog { Catalog }
import ./exposure
import ./field { Field, Patch, Sighting }
import ./instrument { Instrument }
import ./pick { CheckedPick, Pick }
import ./picker { Demands }
import ./sky { Day, View }
import ./star { Star, StarId }

pub data Observatory { catalog: Catalog, instrument: Instrument }

// Where a star of the catalog appears on that day, if it's near enough to the target to matter.
spec fn Observatory.sight(self, star: Star, pick: Pick, day: Day, demands: Demands) -> Sighting? {
  radius = @instrument.arm.field_radius + demands.exposure.spread + @instrument.confusion.radius
  field.sight(star, View(pick.ra, pick.dec), radius, day - @catalog.epoch)
}

// True if the star is in the field and bright enough, the arm can follow it through every offset
// and checked angle without shadowing the target, and no other star of the catalog could be
// mistaken for it.
spec fn Observatory.is_usable(
  self,
  star: Sighting,
  pick: Pick,
  day: Day,
  demands: Demands,
) -> Bool {
  demands.is_in_view(star)
    and star.magnitude <= demands.faintest
    and demands.can_follow(star)
    and every other in @catalog.stars {
      if @sight(other, pick, day, demands) is some(seen) {
        not demands.confusion.can_mistake(star, seen)
      }
    }
}

// True if each candidate is a usable star of the catalog.
spec fn Observatory.offers_only_usable(
  self,
  candidates: [Candidate],
  pick: Pick,
  day: Day,
  demands: Demands,
) -> Bool {
  every candidate in candidates {
    any star in @catalog.stars {
      @sight(star, pick, day, demands) is some(seen)
        and candidate.describes(seen, demands)
        and @is_usable(seen, pick, day, demands)
    }
  }
}

// True if a usable star of the catalog is only left out of a full list of stars that precede it.
spec fn Observatory.offers_the_best(
  self,
  candidates: [Candidate],
  pick: Pick,
  day: Day,
  demands: Demands,
) -> Bool {
  every star in @catalog.stars {
    if @sight(star, pick, day, demands) is some(seen) and @is_usable(seen, pick, day, demands) {
      candidates.any(listed => listed.star == star.id)
        or (candidates.size == pick.limit
          and every listed in candidates { listed.precedes(star.magnitude, star.id, pick.current) })
    }
  }
}

// Returns the part of the sky that a pick searches. An offset brings stars into the field, and one
// at its edge can have a neighbor outside it.
inline fn Observatory.patch(self, checked: CheckedPick) -> Patch {
  spread = exposure.spread_of(checked.pick.offsets_in_mas())
  Patch {
    view: View(checked.pick.ra, checked.pick.dec),
    radius: @instrument.arm.field_radius + spread + @instrument.confusion.radius,
    day: checked.day,
  }
}

// Returns how many stars `answer` will hold for this pick, without taking the memory for them.
pub fn Observatory.count_stars(self, checked: CheckedPick) -> Size {
  field.size_of(@patch(checked), @catalog)
}

pub fn Observatory.answer(self, checked: CheckedPick) -> Answer {
  spec asked = checked.pick.demands(@instrument)
  claim result.date == checked.date and result.checked_angles == asked.exposure.angles.size

  // Of the catalog's usable stars, it lists the current one and the best of the rest, in order, and
  // each of them once.
  claim @offers_only_usable(result.candidates, checked.pick, checked.day, asked)
  claim @offers_the_best(result.candidates, checked.pick, checked.day, asked)
  claim result.candidates.strictly_sorted(
    (a, b) => a.precedes(b.mag.units, b.star, checked.pick.current)
  )
  claim result.candidates.all_distinct(candidate => candidate.star)
  claim result.candidates.size <= checked.pick.limit

  // The operator is never moved off a star that's still usable.
  claim every star in @catalog.stars {
    if checked.pick.current == star.id
        and @sight(star, checked.pick, checked.day, asked) is some(seen)
        and @is_usable(seen, checked.pick, checked.day, asked) {
      result.starts_with(star.id)
    }
  }

  claim if checked.pick.current is some(id) {
    result.kept == result.starts_with(id)
  } else {
    result.kept is none
  }

  // It has `poses` and `blocked` if, and only if, the pick has offsets.
  claim (result.blocked is none) == (checked.pick.offsets is none)
    and every candidate in result.candidates {
      (candidate.poses is none) == (checked.pick.offsets is none)
    }

  // Each pose's x, y and extension are safe. Its swing is only tested.
  claim every candidate in result.candidates {
    clear_radius = @instrument.clearance + sky.to_mas(checked.pick.target_radius)
    candidate.is_safe(@instrument.arm, checked.pick.offsets_in_mas(), clear_radius)
      and candidate.mag.units <= @instrument.faintest
  }

  (pick, day) = (checked.pick, checked.day)
  demands = pick.demands(@instrument)
  field = Field.of(@patch(checked), @catalog, demands.confusion.radius)
  choice = picker.choose(field, demands, pick.limit, pick.current)
  has_offsets = pick.offsets is not none
  candidates = choice.candidates.map(star => Candidate.of(star, demands, lists_poses: has_offsets))
  proof chosen_are_usable(self, field, choice.candidates, candidates, pick, day, demands)
  proof chosen_are_the_best(self, field, choice.candidates, candidates, pick, day, demands)
  proof order_is_kept(choice.candidates, candidates, demands, pick.current)
  Answer {
    date: checked.date,
    checked_angles: demands.exposure.angles.size,
    candidates,
    rejected: Rejected.of(choice.flaws),
    blocked: if has_offsets { choice.blocked } else { none },
    kept: if pick.current is not none { choice.kept } else { none },
  }
}

// A current star that isn't kept leaves no trace in the rest of the answer.
pub proof fn unkept_star_changes_nothing(observatory: Observatory, pick: Pick, today: time.Date) {
  claim if pick.check(observatory.instrument.arm, today) returns checked {
    if observatory.answer(checked) returns answer and answer.kept == false {
      Pick { ..pick, current: none }.check(observatory.instrument.arm, today) returns plain
        and observatory.answer(plain) == Answer { ..answer, kept: none }
    }
  }
}

// True if every other near star of the catalog is fainter than this one, or beyond the radius.
spec fn Observatory.outshines_neighbors(
  self,
  star: Sighting,
  pick: Pick,
  day: Day,
  demands: Demands,
) -> Bool {
  radius = @instrument.confusion.radius
  every other in @catalog.stars {
    if other.id != star.id and @sight(other, pick, day, demands) is some(seen) {
      (east, north) =
        (star.projection.east - seen.projection.east, star.projection.north - seen.projection.north)
      other.magnitude > star.magnitude or east * east + north * north > radius * radius
    }
  }
}

// Whatever the contrast, no candidate has an equally bright or brighter star beside it.
pub proof fn candidates_outshine_neighbors(observatory: Observatory, checked: CheckedPick) {
  claim if observatory.answer(checked) returns answer {
    asked = checked.pick.demands(observatory.instrument)
    every candidate in answer.candidates {
      any star in observatory.catalog.stars {
        observatory.sight(star, checked.pick, checked.day, asked) is some(seen)
          and candidate.describes(seen, asked)
          and observatory.outshines_neighbors(seen, checked.pick, checked.day, asked)
      }
    }
  }
}
