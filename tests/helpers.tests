// Saves sessions on the fake disk, and surveys them. A session's folder is "day" unless it's named.

import system { FakeDisk }
import tasks
import /src/recorder
import /src/reports { Report }
import /src/settings { Settings }
import /src/steam { Degrees, LinePressure }
import /traps

with Fs, Disk, FileInfo, FileControl = FakeDisk.new()

pub const usual = Settings { margin: 10 }

// These suit a sketch of a few seconds.
pub const brief = Settings { ..usual, min_length: 4 }

// Sketches of 20 s.
pub const continuous = "####################"
pub const silent = "...................."
pub const three_gaps = "##....##....##....##"

// The rows of a log that shows blow-through at 7 bar, at every second of those 20.
pub const hot_rows: Text = List.filled_by(21, at => "{at},168,165\n").join("")

pub fn log_of(rows: Str) -> Text { "seconds,upstream_c,downstream_c\n{rows}" }

// Saves a trap's two files, which are a second newer than any before them.
pub fn save_files(trap: Str, recording: [u8], log: Str, folder: Str = "day") {
  _ = tasks.sleep(1s)
  Fs.write_file("{folder}/{trap}.wav", recording)
  Fs.write_file("{folder}/{trap}.csv", log)
}

// Saves a trap with this sketch of its sound, and one reading.
pub fn record(trap: Str, sketch: Str, upstream: Degrees, downstream: Degrees, folder: Str = "day") {
  save_files(trap, recorder.sketched(sketch), log_of("0,{upstream},{downstream}\n"), folder)
}

// The sheet is kept among the recordings, where it mustn't be taken for a trap's log.
pub fn save_sheet(sheet: [u8], folder: Str = "day") { Fs.write_file("{folder}/sheet.csv", sheet) }

pub fn sheet_at(bar: LinePressure, names: [Str]) -> Text {
  "trap,pressure_barg\n{names.map(trap => "{trap},{bar}\n").join("")}"
}

// Saves a session whose labels are `one_of_each`, under the `brief` settings.
pub fn record_one_of_each() {
  record("D", "#.#.#", 169, 100)
  record("C", "#####", 169, 110)
  record("B", "#####", 169, 165)
  record("A", ".....", 40, 25)
  save_sheet(sheet_at(7, ["D", "C", "B", "A"]))
}

pub const one_of_each: List<Text> = ["D cycling", "C leaking", "B blowing through", "A plugged"]

// Surveys the session as it stands.
pub fn surveyed(settings: Settings = usual, folder: Str = "day") -> List<Report> {
  traps.survey(folder, "{folder}/sheet.csv", settings)
}

// Surveys whatever has been recorded, under this sheet.
pub fn survey_of(sheet: [u8], settings: Settings = usual) -> List<Report> {
  save_sheet(sheet)
  surveyed(settings)
}

// The same, for a session whose only trap is A. `cells` are its pressure and the named details.
pub fn report_with(columns: Str, cells: Str, settings: Settings = usual) -> Report {
  header = if columns.is_empty() { "trap,pressure_barg" } else { "trap,pressure_barg,{columns}" }
  [report] = survey_of("{header}\nA,{cells}\n", settings) else panic("there's one trap")
  report
}

// Saves trap A with this recording and these rows in its log, and surveys it at 7 bar.
pub fn report_on(recording: [u8], rows: Str = hot_rows, settings: Settings = usual) -> Report {
  save_files("A", recording, log_of(rows))
  report_with("", "7", settings)
}

pub fn names_and_labels(found: [Report]) -> List<Text> {
  found.map(report => "{report.trap} {report.label}")
}
