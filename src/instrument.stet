// The description of the arm and its camera, which the observatory supplies as a JSON file.
import json { Json }
import settings
import ./arm { Arm }
import ./field { Confusion }
import ./plane { Angle, Point }
import ./sky { Mas, to_mas }
import ./star { Magnitude, RawMagnitude }

// The clearance and a target's radius have to add up to an arm.Radius.
pub type Margin = Mas where 0 <= it <= 1_800_000
pub type MarginInArcseconds = F64 where 0.0 <= it <= 1800.0

// `clearance` is kept free of shadow beyond the edge of every target.
pub data Instrument { arm: Arm, clearance: Margin, faintest: Magnitude, confusion: Confusion }

type Position = F64 where -10_000.0 <= it <= 10_000.0
type Extension = F64 where 0.0 <= it <= 20_000.0
type Extent = F64 where 1.0 <= it <= 3600.0
type Separation = F64 where 0.0 <= it <= 3600.0
type SwingLimit = F64 where 0.0 < it <= 90.0
type Contrast = F64 where 0.0 <= it <= 70.0

// Lengths are in arcseconds of sky, and the swing is in degrees.
data Description is Json {
  field_radius: Extent,
  pivot_x: Position,
  pivot_y: Position,
  min_extension: Extension,
  max_extension: Extension,
  max_swing: SwingLimit,
  arm_width: Extent,
  head_radius: Extent,
  clearance: MarginInArcseconds,
  faintest: RawMagnitude,
  neighbor_radius: Separation,
  neighbor_contrast: Contrast,
}
  where min_extension <= max_extension, "min_extension can't be more than max_extension",
    pivot_x.hypot(pivot_y) > field_radius, "the pivot has to be outside the field"

fn Description.instrument(self) -> Instrument {
  // Each setting goes where it belongs, and is changed only by rounding.
  claim result.arm.pivot.x == to_mas(@pivot_x) and result.arm.pivot.y == to_mas(@pivot_y)
  claim result.arm.field_radius == to_mas(@field_radius)
    and result.arm.min_extension == to_mas(@min_extension)
    and result.arm.max_extension == to_mas(@max_extension)
    and result.arm.max_swing == Angle.from_degrees(@max_swing)
  claim result.faintest == star.round_magnitude(@faintest)
    and result.confusion.radius == to_mas(@neighbor_radius)
    and result.confusion.contrast == sky.nearest(@neighbor_contrast * 1000.0)

  // The shadow isn't made thinner than the file says, even by halving an odd width.
  claim to_mas(@arm_width) <= 2 * result.arm.half_width <= to_mas(@arm_width) + 1
  claim result.arm.head_radius == to_mas(@head_radius) and result.clearance == to_mas(@clearance)

  Instrument {
    arm: Arm {
      pivot: Point { x: to_mas(@pivot_x), y: to_mas(@pivot_y) },
      field_radius: to_mas(@field_radius),
      min_extension: to_mas(@min_extension),
      max_extension: to_mas(@max_extension),
      max_swing: Angle.from_degrees(@max_swing),
      half_width: to_mas(@arm_width).ceil_div(2),
      head_radius: to_mas(@head_radius),
    },
    clearance: to_mas(@clearance),
    faintest: star.round_magnitude(@faintest),
    confusion: Confusion {
      radius: to_mas(@neighbor_radius),
      contrast: sky.nearest(@neighbor_contrast * 1000.0),
    },
  }
}

pub fn read(path: Path) -> Instrument { settings.json_file<Description>(path).instrument() }
