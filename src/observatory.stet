// Answers a pick from the catalog and the instrument. The terms that its claims use are in
// promises.stet.
part promises, proofs/observatory

import ./answer { Answer, Candidate }
import ./catalog { Catalog }
import ./exposure
import ./field { Field, Patch, Sighting }
import ./instrument { Instrument }
import ./pick { CheckedPick }
import ./picker { Demands }
import ./sky { View }
import ./star { Star, StarId }

pub data Observatory { catalog: Catalog, instrument: Instrument }

pub fn Observatory.answer(self, checked: CheckedPick) -> Answer {
  spec pick = checked.pick
  spec asked = pick.demands(@instrument)
  claim result.date == checked.date and result.checked_angles == asked.exposure.angles.size
  claim result.has_fields_for(pick)

  // Of the catalog's usable stars, it lists the current one and the best of the rest, in order, and
  // each of them once.
  claim @offers_only_usable(result.candidates, checked, asked)
  claim @offers_the_best(result.candidates, checked, asked)
  claim result.candidates.strictly_sorted((a, b) => a.precedes(b.mag.units, b.star, pick.current))
  claim result.candidates.all_distinct(candidate => candidate.star)
  claim result.candidates.size <= pick.limit

  // The operator is never moved off a star that's still usable, and is told whether it was kept.
  claim @keeps_usable_current(result, checked, asked)
  claim if pick.current is some(id) { result.kept == result.starts_with(id) }

  // A current star that isn't kept leaves no trace in the rest of the answer.
  claim if result.kept == false {
    @answer(checked.without_current()) == Answer { ..result, kept: none }
  }

  // Whatever the contrast, no candidate has an equally bright or brighter star beside it.
  claim @offers_only_outshining(result.candidates, checked, asked)

  // Each pose's x, y and extension are safe. Its swing is only tested.
  claim every candidate in result.candidates {
    clear_radius = @instrument.clearance + sky.to_mas(pick.target_radius)
    candidate.is_safe(@instrument.arm, pick.offsets_in_mas(), clear_radius)
      and candidate.mag.units <= @instrument.faintest
  }

  demands = checked.pick.demands(@instrument)
  field = Field.of(@patch(checked), @catalog, demands.confusion.radius)
  choice = picker.choose(field, demands, checked.pick.limit, checked.pick.current)
  answer = Answer.of(choice, demands, checked)
  proof chosen_are_usable(self, field, choice.candidates, answer.candidates, checked, demands)
  proof chosen_are_the_best(self, field, choice.candidates, answer.candidates, checked, demands)
  proof order_is_kept(choice.candidates, answer.candidates, demands, pick.current)
  proof only_kept_depends_on_current(self, field, checked, demands)
  answer
}

// Returns how many stars `answer` will hold for this pick, without taking the memory for them.
pub fn Observatory.count_stars(self, checked: CheckedPick) -> Size {
  field.size_of(@patch(checked), @catalog)
}

// Returns the part of the sky that a pick searches. An offset brings stars into the field, and one
// at its edge can have a neighbor outside it.
fn Observatory.patch(self, checked: CheckedPick) -> Patch {
  spread = exposure.spread_of(checked.pick.offsets_in_mas())
  Patch {
    view: View(checked.pick.ra, checked.pick.dec),
    radius: @instrument.arm.field_radius + spread + @instrument.confusion.radius,
    day: checked.day,
  }
}
