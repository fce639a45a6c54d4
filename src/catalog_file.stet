// Reads a catalog from a CSV file. One bad row refuses the whole file, since a star that was
// skipped could be the neighbor that confuses the camera.
import csv
import io
import streams
import ./catalog { Catalog }
import ./sky { Declination, ProperMotion, RightAscension, View }
import ./star { RawMagnitude, Star, StarId }

data Row is csv.Csv {
  id: StarId,
  ra: RightAscension,
  dec: Declination,
  pmra: ProperMotion?,
  pmdec: ProperMotion?,
  mag: RawMagnitude,
}

// Catalogs leave the proper motion blank where it hasn't been measured. Such a star stays put.
fn Row.star(self) -> Star {
  view = View(@ra, @dec)
  Star {
    id: @id,
    magnitude: star.round_magnitude(@mag),
    place: view.center(),
    velocity: view.velocity(@pmra else 0.0, @pmdec else 0.0),
  }
}

pub data NoStars {}

NoStars is Shown {
  fn text(self) -> LogLine { "there are no stars" }
}

pub data CutShort { line: Int }

CutShort is Shown {
  fn text(self) -> LogLine {
    "line {@line}: the file may be cut short, and needs a line ending"
  }
}

pub data Comment { line: Int }

Comment is Shown {
  fn text(self) -> LogLine { "line {@line}: comments aren't allowed" }
}

const indent = ascii_set(" \t")

fn is_comment(line: [u8]) -> Bool { line[line.skip(0, indent)..].starts_with("#") }

fn add_row(edit stars: List<Star>, rows: csv.LineReader, outcome: csv.LineResult) {
  match outcome {
    :row => stars.push(rows.decode<Row>(csv.RecordOptions { trim_cells: true }).star())
    :need_input => {}
    :invalid(kind) => fail csv.ParseError { line: rows.error_line(), kind }
  }
}

pub fn read(path: Path, epoch: sky.Epoch) -> Catalog {
  claim if succeeds { result.epoch == sky.day_of_epoch(epoch) }

  file = io.open(path)
  var lines = streams.LineReader.new(max_line_bytes: 1 << 20), rows = csv.named_line_reader(',')
  var stars = List<Star>()
  while file.next_line(edit lines) {
    // What's left of a line that was cut can still be a good row, as when 16.4 becomes 1.
    if not lines.line_with_ending().ends_with("\n") { fail CutShort { line: lines.number } }

    is_after_header = not rows.names.is_empty()
    if is_after_header and is_comment(lines.line()) { fail Comment { line: lines.number } }

    outcome = rows.add_line(lines.line_with_ending())
    add_row(edit stars, rows, outcome)

    // A row ends with its line, or a stray quote would take the next stars into its cell.
    ending = rows.end()
    add_row(edit stars, rows, ending)
  }

  if stars.is_empty() { fail NoStars {} }
  Catalog(stars, sky.day_of_epoch(epoch))
}
