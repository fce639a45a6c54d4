import system { FakeDisk }
import ./helpers { star_at }

with Fs, Disk, FileInfo, FileControl = FakeDisk.new()

const header = "id,ra,dec,pmra,pmdec,mag\n"

const sample: Str = embed "../sample/stars.csv"

fn read_text(text: Str) -> Catalog {
  io.save("stars.csv", text)
  read("stars.csv", 2016.0)
}

fn complaint(text: Str) -> Text {
  _ = read_text(text) catch e { return "{e}" }
  "none"
}

fn cut_short(line: Int) -> Text {
  "line {line}: the file may be cut short, and needs a line ending"
}

fn commented(line: Int) -> Text { "line {line}: comments aren't allowed" }

fn any_note() -> Str { each("", `"`, `"wide`, `3"`, `"a, ""b"""`, "\r", "#") }

// ---- Columns and rows ----

test "columns are found by name, and others are ignored" {
  found = read_text("mag,color,dec,ra,id,pmdec,pmra\r\n10.0002,red,-30,12.5, HD 1 ,-4,3\n")
  expect found.stars == [star_at("HD 1", View(12.5, -30.0), pmra: 3.0, pmdec: -4.0)]
  expect found.epoch == 5844
}

test "a cell can be quoted" {
  expect read_text(header + `"a, ""b""",1,2,0,0,"10"` + "\n").stars
    == [star_at(`a, "b"`, View(1.0, 2.0))]
}

test "a star with no measured proper motion stays put" {
  expect read_text("{header}a,1,2,,,10\n").stars == [star_at("a", View(1.0, 2.0))]
}

test "a bad row refuses the file, and is named by its line" {
  row = each(
    "b,361,2,0,0,10",
    "b,1,-90.1,0,0,10",
    "b,1,2,99999,0,10",
    "b,1,2,0,0,",
    "b,1,2,0,0,99.9",
    "b,NaN,2,0,0,10",
    ",1,2,0,0,10",
    "b,1,2,0,0",
    "\"b,1,2,0,0,10",
  )
  expect complaint("{header}a,1,2,0,0,10\n{row}\n").contains("line 3")
}

test "a file is refused if it lacks a column, has no stars or repeats an id" {
  expect complaint("id,ra,dec,pm_ra,pmdec,mag\na,1,2,0,0,10\n").contains("pmra")
  expect complaint(each("", header)) == "there are no stars"
  expect complaint("{header}a,1,2,0,0,10\na,3,4,0,0,11\n") == "two stars have the id a"
}

test "two ditto marks in a column that's ignored don't hide a star's neighbor" {
  rows = ["id,ra,dec,pmra,pmdec,mag,notes", `a,0.025,0,0,0,10,"`, `b,0.0251,0,0,0,10,"`]
  expect complaint(rows.join("\n")).contains("line 2")
}

test "a file that's accepted has a star for each line, whatever is in its other columns" {
  header_line = "id,ra,dec,pmra,pmdec,mag,{any_note()}\n"
  text = "{header_line}a,1,2,0,0,10,{any_note()}\nb,1,3,0,0,10,{any_note()}\n"
  found = read_text(text) catch _ { return }
  expect found.stars == [star_at("a", View(1.0, 2.0)), star_at("b", View(1.0, 3.0))]
}

// ---- A file that's cut short ----

test "the sample is refused without its last four bytes, or its last one" {
  expect complaint(sample[..sample.size - each(4, 1)]) == cut_short(9)
}

test "the whole sample loads, with either line ending and with empty lines after it" {
  text = (sample + each("", "\n", "\n\n")).replace("\n", each("\n", "\r\n"))
  expect read_text(text).stars.size == 8
}

test "wherever a file is cut, it's refused at that line, or has only true stars" {
  whole = sample.replace("\n", each("\n", "\r\n", ",ignored\n", ",\"quoted\"\n"))
  text = whole[..each(1..whole.size)]
  whole_lines = text.count("\n")
  if not text.ends_with("\n") {
    expect complaint(text) == cut_short(whole_lines + 1)
  } else if whole_lines > 1 {
    (found, real) = (read_text(text).stars, read_text(whole).stars)
    expect found.size == whole_lines - 1 and found.all(star => real.has(star))
  }
}

// ---- Comments ----

test "a row that's commented out refuses the file" {
  text = each(
    "{header}#a,10.03,0,0,0,10\nb,10.06,0,0,0,11\n",
    "{header}  #a,10.03,0,0,0,10\nb,10.06,0,0,0,11\n",
    "note,{header}#double,a,10.03,0,0,0,10\n",
  )
  expect complaint(text) == commented(2)
}

test "a # at the start of any line after the header is refused, whichever column is first" {
  (name, cell) = each(("", ""), ("note,", "double,"), ("note,", ","), ("#,", `"#1",`))
  blank_lines = each(0..2)
  var lines = List.filled(blank_lines, Text("\n"))
  lines.extend(["{name}{header}", "{cell}a,1,2,0,0,10\n", "\n", "{cell}b#2,1,3,0,0,10\r\n"])
  expect read_text(lines.join("")).stars
    == [star_at("a", View(1.0, 2.0)), star_at("b#2", View(1.0, 3.0))]

  at = blank_lines + each(1..4)
  lines[at] = each("", " ", "\t", " \t ") + each("#", "# ", "##") + lines[at]
  expect complaint(lines.join("")) == commented(at + 1)
}
