// Finding each trap's files in the folder.

import system { FakeDisk }
import /src/recorder
import ./helpers {
  brief, log_of, names_and_labels, record, record_one_of_each, save_sheet, sheet_at, surveyed,
}

with Fs, Disk, FileInfo, FileControl = FakeDisk.new()

test "a trap that's only on the sheet, or only recorded, is still reported" {
  record("unlisted", "#####", 169, 165)
  save_sheet(sheet_at(7, ["skipped", "skipped"]))
  expect names_and_labels(surveyed(brief)) == [
    "skipped unreadable: the recording is missing",
    "unlisted unreadable: the pressure isn't on the sheet",
  ]
}

test "one trap's bad file doesn't spoil the others" {
  record_one_of_each()
  (name, contents, reason) = each(
    ("C.wav", "noise", "the recording isn't a WAV file"),
    ("C.WAV", "", "the recording is there twice, under names that differ only in case"),
    ("C.csv", "", "the temperature log has no column seconds"),
  )
  Fs.write_file("day/{name}", contents)
  expect names_and_labels(surveyed(brief))
    == ["D cycling", "C unreadable: {reason}", "B blowing through", "A plugged"]
}

test "traps whose names differ only in bytes that aren't UTF-8 are kept apart" {
  // These are Ö1 and Ü1 in Windows-1252.
  first = concat([[0xd6], "1"])
  second = concat([[0xdc], "1"])
  save_sheet(concat(["trap,pressure_barg\n", first, ",7\n", second, ",7\n"]))
  expect surveyed(brief).size == 2

  record(system.decode_file_name(second), "#.#.#", 169, 100)
  expect surveyed(brief).map(report => report.label)
    == [:unreadable(:recording_file(:missing)), :cycling]
}

test "a file that may not be read makes its trap unreadable" {
  record_one_of_each()
  Fs.denied = ["day/C.wav", "day/B.csv"]
  found = surveyed(brief)
  expect found[1].label is :unreadable(:recording_file(:failed(_)))
  expect found[2].label is :unreadable(:log_file(:failed(_)))
  expect found[3].label == :plugged
}

test "extensions may be in capitals, and other files are ignored" {
  Fs.write_file("day/ST 1.2.WAV", recorder.sketched("#.#.#"))
  Fs.write_file("day/ST 1.2.Csv", log_of("0,169,100\n"))
  for name in ["._ST 1.2.WAV", "photo.jpg", "wav"] { Fs.write_file("day/{name}", "other") }
  save_sheet(sheet_at(7, ["ST 1.2"]))
  expect names_and_labels(surveyed(brief)) == ["ST 1.2 cycling"]
}

test "a trap's name can't lead out of the folder" {
  Fs.write_file("outside.wav", recorder.sketched("#.#.#"))
  save_sheet(sheet_at(7, ["../outside"]))
  expect names_and_labels(surveyed(brief)) == ["../outside unreadable: the recording is missing"]
}
