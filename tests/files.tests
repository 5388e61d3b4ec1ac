// Finding each trap's files in the folder.

import system { FakeDisk }
import /src/recorder
import /src/repairs { RepairList }
import /traps { repair_list }
import ./helpers {
  brief, continuous, hot_rows, log_of, names_and_labels, record, record_one_of_each, save_sheet,
  sheet_at, survey_of, surveyed,
}

with Fs, Disk, FileInfo, FileControl = FakeDisk.new()

test "a trap that's only on the sheet, or only recorded, is still reported" {
  record("unlisted", "#####", 169, 165)
  save_sheet(sheet_at(7, ["skipped", "skipped"]))
  expect names_and_labels(surveyed(brief)) == [
    "skipped unreadable: the recording is missing",
    "unlisted unreadable: the pressure isn't on the sheet",
  ]
}

test "recordings that aren't on the sheet follow in the order of their names, and a log alone is no trap" {
  for trap in ["T9", "T2", "a1", "T10"] { record(trap, continuous, 168, 165) }
  Fs.write_file("day/T5.csv", log_of(hot_rows))
  found = survey_of(sheet_at(7, ["T9"]))
  expect found.map(report => report.trap) == ["T9", "T10", "T2", "a1"]

  listed = repair_list(found)
  expect listed.repairs.map(repair => repair.trap) == ["T9"] and listed.unreadable_count == 3

  Fs.write_file("day/T9.CSV", log_of(hot_rows))
  expect "{surveyed()[0].label}"
    == "unreadable: the temperature log is there twice, under names that differ only in case"
}

test "a folder that only has a sheet with no rows has no traps" {
  found = survey_of("trap,pressure_barg\n")
  expect found.is_empty()
  expect repair_list(found)
    == RepairList { repairs: [], total_loss: 0, unestimated_count: 0, unreadable_count: 0 }
}

test "one trap's bad file doesn't spoil the others" {
  record_one_of_each()
  (name, contents, reason) = each(
    ("C.wav", "noise", "the recording isn't a WAV file"),
    ("C.WAV", "", "the recording is there twice, under names that differ only in case"),
    ("C.csv", "", "the temperature log has no column seconds"),
  )
  Fs.write_file("day/{name}", contents)
  expect names_and_labels(surveyed(brief))
    == ["D cycling", "C unreadable: {reason}", "B blowing through", "A plugged"]
}

test "traps whose names differ only in bytes that aren't UTF-8 are kept apart" {
  // These are Ö1 and Ü1 in Windows-1252.
  first = concat([[0xd6], "1"])
  second = concat([[0xdc], "1"])
  save_sheet(concat(["trap,pressure_barg\n", first, ",7\n", second, ",7\n"]))
  expect surveyed(brief).size == 2

  record(system.decode_file_name(second), "#.#.#", 169, 100)
  expect surveyed(brief).map(report => report.label)
    == [:unreadable(:recording_file(:missing)), :cycling]
}

test "a file that may not be read makes its trap unreadable" {
  record_one_of_each()
  Fs.denied = ["day/C.wav", "day/B.csv"]
  found = surveyed(brief)
  expect found[1].label is :unreadable(:recording_file(:failed(_)))
  expect found[2].label is :unreadable(:log_file(:failed(_)))
  expect found[3].label == :plugged
}

test "extensions may be in capitals, and other files are ignored" {
  Fs.write_file("day/ST 1.2.WAV", recorder.sketched("#.#.#"))
  Fs.write_file("day/ST 1.2.Csv", log_of("0,169,100\n"))
  for name in ["._ST 1.2.WAV", "photo.jpg", "wav"] { Fs.write_file("day/{name}", "other") }
  save_sheet(sheet_at(7, ["ST 1.2"]))
  expect names_and_labels(surveyed(brief)) == ["ST 1.2 cycling"]
}

test "a trap's name can't lead out of the folder" {
  Fs.write_file("outside.wav", recorder.sketched("#.#.#"))
  save_sheet(sheet_at(7, ["../outside"]))
  expect names_and_labels(surveyed(brief)) == ["../outside unreadable: the recording is missing"]
}
