import io
import system { FakeDisk }
import ./helpers { instrument_file, sample_instrument }

with Fs, Disk, FileInfo, FileControl = FakeDisk.new()

fn read_text(text: Str) -> Instrument {
  io.save("instrument.json", text)
  read("instrument.json")
}

fn complaint(right: Str, wrong: Str) -> Text {
  _ = read_text(instrument_file.replace(right, wrong)) catch e { return "{e}" }
  "none"
}

test "the sample file is read" { expect read_text(instrument_file) == sample_instrument() }

test "an impossible arm is refused" {
  expect complaint("-400", "-240").contains("the pivot has to be outside the field")
  expect complaint("600", "199").contains("min_extension can't be more than max_extension")
  expect complaint("30", "91").contains("max_swing")
}

test "every setting is needed, and a misspelled one is refused" {
  expect complaint(`"clearance": 2,`, "").contains("clearance")
  expect complaint(`"clearance": 2,`, `"clearance": 2, "clearence": 9,`).contains("clearence")
}

test "any description that's accepted makes an instrument" (description: Description) {
  _ = description.instrument()
}
