import io
import system { FakeDisk }
import ./helpers { instrument_file, sample_instrument }

with Fs, Disk, FileInfo, FileControl = FakeDisk.new()

fn read_text(text: Str) -> Instrument {
  io.save("instrument.json", text)
  read("instrument.json")
}

fn complaint(right: Str, wrong: Str) -> Text {
  _ = read_text(instrument_file.replace(right, wrong)) catch e { return "{e}" }
  "none"
}

test "the sample file is read" { expect read_text(instrument_file) == sample_instrument() }

// No two of these values are the same, and none is the sample's.
test "each setting is read into its own place" {
  text = """
    \{"field_radius": 3000.5, "pivot_x": -4100.25, "pivot_y": 77.0004,
     "min_extension": 900.0006, "max_extension": 8000, "max_swing": 41.5,
     "arm_width": 7.001, "head_radius": 19, "clearance": 1750.5,
     "faintest": -1.25, "neighbor_radius": 33, "neighbor_contrast": 4.5}
    """
  expect read_text(text) == Instrument {
    arm: Arm {
      pivot: Point { x: -4_100_250, y: 77_000 },
      field_radius: 3_000_500,
      min_extension: 900_001,
      max_extension: 8_000_000,
      max_swing: Angle.from_degrees(41.5),
      half_width: 3501,
      head_radius: 19_000,
    },
    clearance: 1_750_500,
    faintest: -1250,
    confusion: Confusion { radius: 33_000, contrast: 4500 },
  }
}

test "an impossible arm is refused" {
  expect complaint("-400", "-240").contains("the pivot has to be outside the field")
  expect complaint("600", "199").contains("min_extension can't be more than max_extension")
  expect complaint("30", "91").contains("max_swing")
}

test "every setting is needed, and a misspelled one is refused" {
  expect complaint(`"clearance": 2,`, "").contains("clearance")
  expect complaint(`"clearance": 2,`, `"clearance": 2, "clearence": 9,`).contains("clearence")
}

test "any description that's accepted makes an instrument" (description: Description) {
  _ = description.instrument()
}
