// What a console asks for, in its own units, and what that demands of a guide star.
import json { Json }
import time
import ./arm { Arm }
import ./exposure { Degrees, Exposure }
import ./instrument { Instrument, MarginInArcseconds }
import ./picker { Demands }
import ./plane { Offset, Point }
import ./sky { Day, Declination, RightAscension }
import ./star { RawMagnitude, StarId }

// With this many candidates and offsets, a reply is under 58,000 bytes, so it fits in one datagram.
type Limit = Int where 1 <= it <= 20

type Offsets = List<OffsetInArcseconds>
  where 1 <= it.size <= exposure.max_offsets, "must have 1 to 16 offsets"

// In arcseconds. No instrument has a wider field.
type Shift = F64 where -3600.0 <= it <= 3600.0

// Where the target is put, in the instrument's axes.
pub data OffsetInArcseconds { x: Shift, y: Shift }

pub data Pick is Json {
  ra: RightAscension,
  dec: Declination,
  angle: Degrees,
  rotation: Degrees,
  date: time.Date?,
  target_radius: MarginInArcseconds = 0.0,
  faintest: RawMagnitude?,
  limit: Limit = 5,
  offsets: Offsets? = none,
  current: StarId? = none,  // the star that the camera is locked on
}

// A pick that has passed `Pick.check`, so nothing more can refuse it.
pub type CheckedPick {
  pub readonly pick: Pick,
  pub readonly date: time.Date,
  pub readonly day: Day,
}
  claim sky.day_of_date(@date) == @day

pub data DateOutOfRange {}

pub data OffsetOutOfField { index: Int }

// The nanoarcsecond is for an offset that's exactly on the edge, but isn't exact as a float.
fn OffsetInArcseconds.is_in_field(self, arm: Arm) -> Bool {
  @x.hypot(@y) <= F64(arm.field_radius) / 1000.0 + 1e-9
}

// Checks what the types can't, and settles the date.
pub fn Pick.check(self, arm: Arm, today: time.Date) -> CheckedPick
    fails DateOutOfRange | OffsetOutOfField {
  // Every pick with its date in range and its offsets in the field is accepted, for that date.
  claim succeeds
    == (1950 <= (@date else today).year <= 2100
      and if @offsets is some(offsets) {
        offsets.all(offset => offset.is_in_field(arm))
      } else {
        true
      })

  claim if succeeds {
    identical(result.pick, self) and result.date == (@date else today)
  }

  if @offsets is some(offsets)
      and offsets.find_where(offset => not offset.is_in_field(arm)) is some(index) {
    fail OffsetOutOfField { index }
  }

  date = @date else today
  day = sky.day_of_date(date) else fail DateOutOfRange {}
  CheckedPick { pick: self, date, day }
}

pub spec fn CheckedPick.without_current(self) -> CheckedPick {
  CheckedPick { ..self, pick: Pick { ..@pick, current: none } }
}

fn OffsetInArcseconds.in_mas(self) -> Offset {
  claim result.x == sky.to_mas(@x) and result.y == sky.to_mas(@y)

  Point { x: sky.to_mas(@x), y: sky.to_mas(@y) }
}

pub fn Pick.offsets_in_mas(self) -> List<Offset> {
  claim match @offsets {
    some(offsets) => result.size == offsets.size
      and every at, offset in offsets { result[at] == offset.in_mas() }
    none => result == [plane.origin]
  }

  offsets = @offsets else return [plane.origin]
  offsets.map(offset => offset.in_mas())
}

pub fn Pick.demands(self, instrument: Instrument) -> Demands {
  claim result.arm == instrument.arm and result.confusion == instrument.confusion
  claim result.faintest == match @faintest {
    some(asked) => min(star.round_magnitude(asked), instrument.faintest)
    none => instrument.faintest
  }

  claim result.exposure.offsets == @offsets_in_mas()
  claim result.exposure.turns_through(@angle, @rotation)
  claim exposure.are_small_steps(
    result.exposure.angles.size - 1,
    @rotation,
    result.arm,
    result.exposure.clear_radius,
    result.exposure.spread,
  )
  claim result.exposure.clear_radius == instrument.clearance + sky.to_mas(@target_radius)

  clear_radius = instrument.clearance + sky.to_mas(@target_radius)

  // A console can ask for brighter stars, as under cloud, but not for any that the camera can't
  // see.
  faintest = @faintest.map(asked => min(star.round_magnitude(asked), instrument.faintest))
  Demands {
    arm: instrument.arm,
    exposure: Exposure(instrument.arm, @angle, @rotation, clear_radius, @offsets_in_mas()),
    faintest: faintest else instrument.faintest,
    confusion: instrument.confusion,
  }
}
