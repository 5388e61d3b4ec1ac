// Recordings that can't be believed: a dead probe, sound over full scale, or a damaged header.

import system { FakeDisk }
import /src/recorder
import /src/reports { Report }
import /src/settings { Lead, Settings }
import ./helpers {
  brief, continuous, hot_rows, names_and_labels, record, report_on, save_sheet, sheet_at, silent,
  surveyed, usual,
}

with Fs, Disk, FileInfo, FileControl = FakeDisk.new()

const no_signal = "unreadable: the probe gave no signal"
const over_full_scale = "unreadable: the recording is over full scale"

test "a dead probe doesn't make a cool trap plugged" {
  var file = recorder.sketched(silent)
  expect report_on(file, "0,155,150").label == :plugged

  recorder.flatten(edit file, 0, 200, level: each(0, 1000))
  expect "{report_on(file, "0,155,150").label}" == no_signal
}

test "two dropouts don't make a blowing trap cycling" {
  (windows, expected): (Size, Text) = each((4, "blowing through"), (5, no_signal))
  var file = recorder.sketched(continuous)
  for start in [50, 120] { recorder.flatten(edit file, start, start + windows) }
  expect "{report_on(file, "0,168,165").label}" == expected
}

test "floats that were saved on a scale of 32,768 don't make a cycling trap blow through" {
  peaks = List.filled_by(300, at => if at % 60 < 30 { 0.1 } else { 0.001 })
  expect report_on(recorder.with_float_peaks(peaks)).label == :cycling

  found = report_on(recorder.with_float_peaks(peaks.map(peak => peak * 32_768.0)))
  expect "{found.label}" == over_full_scale
  expect found == Report { trap: "A", label: found.label, pressure: 7, saturation: 170.5 }
}

test "a recording may be at full scale throughout, but not over it" {
  (peak, expected): (F64, Text) =
    each((1.0, "blowing through"), (1.000_001, over_full_scale), (1.1, over_full_scale))
  expect "{report_on(recorder.with_float_peaks([peak; 200])).label}" == expected
}

test "a knock may be over full scale unless it takes the mean there, even during a lead" {
  (dbfs, expected): (F64, Text) = each((10.0, "blowing through"), (30.0, over_full_scale))
  (window, lead_in, lead_out): (Size, Lead, Lead) = each((0, 0, 0), (0, 1, 0), (199, 0, 1))
  var peaks = List.filled(200, 0.1)
  peaks[window] = F64(10).pow(dbfs / 20.0)
  settings = Settings { ..usual, lead_in, lead_out }
  expect "{report_on(recorder.with_float_peaks(peaks), hot_rows, settings).label}" == expected
}

test "a recording that's over full scale has that reason, even if its probe also went dead" {
  file = recorder.with_float_peaks(List.filled(100, 0.0) + List.filled(100, 2.0))
  expect "{report_on(file).label}" == over_full_scale
}

test "a trap isn't judged on the part that a recorder's stale header covers" {
  record("A", "#####.#.#", 169, 165)
  save_sheet(sheet_at(7, ["A"]))
  expect names_and_labels(surveyed(brief)) == ["A cycling"]

  header = recorder.sketched("#####")[..44]
  Fs.write_file("day/A.wav", concat([header, recorder.sketched("#####.#.#")[44..]]))
  expect names_and_labels(surveyed(brief))
    == ["A unreadable: the recording is longer than its header says"]
}

test "a damaged sample rate doesn't stretch one discharge into continuous sound" {
  record("A", "###", 169, 165)
  save_sheet(sheet_at(7, ["A"]))
  expect names_and_labels(surveyed(brief)) == ["A unreadable: the recording is too short to judge"]

  var file = recorder.sketched("###")
  file[24] = 20  // It was 40 samples a second.
  Fs.write_file("day/A.wav", file)
  expect names_and_labels(surveyed(brief)) == ["A unreadable: the recording is damaged"]
}
