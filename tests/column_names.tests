// How the sheet's and the logs' columns are named.

import system { FakeDisk }
import /src/recorder
import /src/repairs { Repair }
import /src/reports { Report }
import /traps { SurveyError, repair_list }
import ./helpers { brief, continuous, hot_rows, record, report_with, save_files, silent, survey_of }

with Fs, Disk, FileInfo, FileControl = FakeDisk.new()

pub table Filler | text: Str {
  nothing        | ""
  space          | " "
  no_break_space | "\u{a0}"
  hyphen         | "-"
  underscore     | "_"
  several        | " -__ "
}

// What goes before each letter of a name, and after its last, and whether that letter is a capital.
pub type Spelling = [(Filler, Bool); 13]

pub fn respelled(name: Str, spelling: Spelling) -> Text {
  var text = ""
  for at, letter in name.replace("_", "").char_list() {
    (filler, is_capital) = spelling[at]
    text.add(filler.text + if is_capital { "{letter}".upper_ascii() } else { "{letter}" })
  }

  text + spelling[12].0.text
}

pub const sheet_columns: List<Text> = [
  "trap", "pressure_barg", "trap_type", "in_service", "return_barg", "orifice_mm",
]

const log_columns: List<Text> = ["seconds", "upstream_c", "downstream_c"]

// Surveys a trap that has every detail, under these headers.
fn survey_under(sheet_header: [Text], log_header: [Text], between: Str) -> List<Report> {
  log = "{log_header.join(",")}\n0,168,165"
  sheet = "{sheet_header.join(",")}\nA,7,disc,yes,2,3"
  save_files("A", recorder.sketched("#####"), log.replace(",", between))
  survey_of(sheet.replace(",", between), brief)
}

test "a sheet with two orifice columns fails the survey" {
  record("A", continuous, 168, 165)
  expect report_with("orifice_mm,orifice_mm", "7,3,3") fails :bad_sheet(
    :repeated_column("orifice_mm")
  )
}

test "a valved-off trap isn't plugged, however its column's name is spaced" {
  record("A", silent, 20, 20)
  found = report_with(each("In Service", "in-service", "InService"), "7,no")
  expect found.label == :unreadable(:out_of_service)
  expect repair_list([found]).repairs.is_empty()
  expect report_with("Service", "7,no").label == :plugged
}

test "a tab or a line break in a column's name is a space, but an en dash isn't a hyphen" {
  record("A", silent, 20, 20)
  expect report_with(each("In\tService", "\"In\nService\""), "7,no").label
    == :unreadable(:out_of_service)
  expect report_with("In–Service", "7,no").label == :plugged
}

test "two spellings of one column fail the survey" {
  record("A", silent, 20, 20)
  expect report_with("in_service,In Service", "7,no,no") fails SurveyError(error)
    and "{error}" == "the pressure sheet has more than one column in_service"
}

test "the sheet's and the log's columns may be named as a person would write them" {
  save_files("T1", recorder.sketched(continuous), "Seconds,Upstream C,downstream-c\n{hot_rows}")
  found = survey_of("Trap,Pressure Barg,Trap Type,Orifice mm\nT1,7,disc,3\n")
  expect found.map(report => report.details.trap_type) == [:disc]
  expect repair_list(found).repairs == [Repair { trap: "T1", label: :blowing_through, loss: 17.8 }]
}

test "no column's case, spaces, hyphens or underscores change a report" (spellings: [Spelling; 9]) {
  between = each(",", ";", "\t", "|")
  names = List.filled_by(9, at => respelled((sheet_columns + log_columns)[at], spellings[at]))
  expected = survey_under(sheet_columns, log_columns, between)
  expect expected.map(report => report.label) == [:blowing_through]
  expect survey_under(names[..6], names[6..], between) == expected
}

test "any other spelling of a column repeats it, and the message has its usual one" (
  spelling: Spelling,
) {
  name = each(sheet_columns + log_columns)
  other = respelled(name, spelling)
  if sheet_columns.has(name) {
    expect survey_under(sheet_columns + [other], log_columns, ",") fails :bad_sheet(fault)
      and fault == :repeated_column(name)
  } else {
    expect survey_under(sheet_columns, log_columns + [other], ",")[0].label
      == :unreadable(:log(:bad_csv(:repeated_column(name))))
  }
}

test "any other name is ignored, even if it's close or is repeated" {
  other = each("service", "in.service", "in service?", "not in service", "trap 2", "second", "-")
  expect survey_under(sheet_columns + [other, other], log_columns + [other, other], ",")
    == survey_under(sheet_columns, log_columns, ",")
}
