// Sheets and logs whose rows are split, joined or oddly written.

import system { FakeDisk }
import /src/steam { LinePressure }
import ./column_names { Spelling, respelled, sheet_columns }
import ./helpers {
  brief, continuous, names_and_labels, record, record_one_of_each, save_sheet, survey_of, surveyed,
}

with Fs, Disk, FileInfo, FileControl = FakeDisk.new()

fn pressures_from(sheet: Str) -> List<(Text, LinePressure?)> {
  survey_of(sheet, brief).map(report => (report.trap, report.pressure))
}

fn refusal_of(sheet: Str) -> Text {
  _ = pressures_from(sheet) catch error { return "{error}" }
  "it was accepted"
}

// One of the ways to write a sheet. Its columns are sorted by `order`, and it has the first
// `detail_count` of the details.
data Layout {
  order: [u8; 6],
  detail_count: u8,
  spelling: Spelling,
  is_quoted: Bool,
  has_byte_order_mark: Bool,
  ends_lines_in_cr: Bool,
}

// A sheet on which these traps are at 7 bar.
fn sheet_in(layout: Layout, between: Str, traps: [Text]) -> Text {
  columns = List.filled_by(2 + layout.detail_count % 5, at => at).sorted_by(at => layout.order[at])
  var rows: List<List<Text>> = [sheet_columns.map(name => respelled(name, layout.spelling))]
  for trap in traps { rows.push([trap, "7", "disc", "yes", "2", "3"]) }

  quote = if layout.is_quoted { "\"" } else { "" }
  var text: Text = if layout.has_byte_order_mark { "\u{feff}" } else { "" }
  for row in rows {
    text.add(columns.map(at => "{quote}{row[at]}{quote}").join(between))
    text.add(if layout.ends_lines_in_cr { "\r" } else { "\r\n" })
  }

  text
}

test "a decimal comma that splits a pressure doesn't give an orifice" {
  record("T1", continuous, 168, 165)
  found = survey_of("trap,pressure_barg,orifice_mm\nT1,7,5,")
  expect found[0].label == :unreadable(:pressure(:bad_pressure(2)))
  expect found[0].details.orifice is none
}

test "a decimal comma that splits a pressure doesn't turn a leak into blow-through" {
  record("A", "#####", 128, 112)
  save_sheet("trap,pressure_barg,note\nA,1.9,\n")
  expect names_and_labels(surveyed(brief)) == ["A leaking"]

  save_sheet("trap,pressure_barg,note\nA,1,9,\n")
  expect surveyed(brief).map(report => report.label) == [:unreadable(:pressure(:bad_pressure(2)))]
}

test "a row with no pressure doesn't fail the survey, whatever the other rows' notes say" {
  record("T2", "#.#.#", 169, 100)
  save_sheet("trap,pressure_barg,note\nT1\nT2,7,old; rusty\nT3,7,new; ok\n")
  expect names_and_labels(surveyed(brief)) == [
    "T1 unreadable: the pressure on line 2 isn't a number from -1.007 to 219.626 bar",
    "T2 cycling",
    "T3 unreadable: the recording is missing",
  ]
}

test "ditto marks don't give one trap another's pressure" {
  sheet = "trap,note,pressure_barg\nT1,\",7\nT2,\",2\n"
  expect pressures_from(sheet) fails :bad_sheet(:bad_line(2))
}

test "a sheet that's joined to another is refused, at its second header" {
  header = each(
    "trap,orifice_mm,pressure_barg",
    "trap,pressure_barg,orifice_mm",
    "Orifice mm,Trap,Pressure Barg",
    "\u{feff}trap,orifice_mm,pressure_barg",
  )
  expect refusal_of("trap,pressure_barg,orifice_mm\nT0,7,3\n{header}\nT1,3,7\n")
    == "the pressure sheet has a second header on line 3"
}

test "any sheet that can be read alone is refused when it follows another, however each is written" (
  first: Layout,
  second: Layout,
  trap_count: u8,
) {
  between = each(",", ";", "\t", "|")
  top = sheet_in(first, between, List.filled_by(trap_count % 4, at => "T{at}"))
  bottom = sheet_in(second, between, ["B"])
  expect pressures_from(top).size == trap_count % 4
  expect pressures_from(bottom) == [("B", 7)]
  expect refusal_of(top + bottom)
    == "the pressure sheet has a second header on line {trap_count % 4 + 2}"
}

test "a row with only one of the header's two names is a trap's" {
  expect pressures_from("trap,pressure_barg,orifice_mm\nT0,7,3\ntrap,7,3\nT1,3,7\n")
    == [("T0", 7), ("trap", 7), ("T1", 3)]
  expect pressures_from("trap,pressure_barg,note\nT0,7,pressure_barg\nT1,3,trap\n")
    == [("T0", 7), ("T1", 3)]
}

test "a quoted note may have a line break, or the separator" {
  sheet = "trap,note,pressure_barg\nT1,\"rusty\nreplace soon\",7\nT2,\"wet, loud\",2\n"
  expect pressures_from(sheet) == [("T1", 7), ("T2", 2)]
}

test "ditto marks in a log make just its trap unreadable" {
  record_one_of_each()
  Fs.write_file("day/C.csv", "seconds,note,upstream_c,downstream_c\n0,\",169,110\n1,\",169,165\n")
  unreadable = "C unreadable: the temperature log can't be read at line 2"
  expect names_and_labels(surveyed(brief))
    == ["D cycling", unreadable, "B blowing through", "A plugged"]
}

test "a lone carriage return doesn't lose a trap" {
  expect pressures_from("trap,pressure_barg\nT1,7\rT2,2\nT3,4\r\n")
    == [("T1", 7), ("T2", 2), ("T3", 4)]
}
