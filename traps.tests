// A survey as a whole. Each of its other subjects has a file in tests/.

import system { FakeDisk }
import ./src/disks { EventfulDisk }
import ./src/duty
import ./src/recorder
import ./src/reports { Lead }
import ./tests/helpers {
  brief, continuous, hot_rows, log_of, names_and_labels, one_of_each, record, record_one_of_each,
  report_on, report_with, save_files, save_sheet, sheet_at, silent, surveyed, three_gaps, usual,
}

with Fs, Disk, FileInfo, FileControl = FakeDisk.new()

test "each trap is labeled, in the sheet's order" {
  record_one_of_each()
  expect names_and_labels(surveyed(brief)) == one_of_each
}

test "each report has its own trap's evidence, under the caller's settings" {
  record("A", "#.#.#", 169, 100)
  record("B", "####", 183, 150)
  Fs.write_file("sheet.csv", "trap,pressure_barg\nB,10\nA,7\n")
  found = survey("day", "sheet.csv", Settings { ..brief, min_stretch: 1.1 })
  expect found.map(report => (report.trap, report.pressure, report.saturation))
    == [("B", 10, 184.1), ("A", 7, 170.5)]
  expect found.map(report => report.temperatures?.downstream) == [150, 100]
  expect found.map(report => (report.duty?.length, report.duty?.pattern))
    == [(4, :continuous), (5, :irregular)]
}

fn label_of(sketch: Str, rows: Str) -> Text { "{report_on(recorder.sketched(sketch), rows).label}" }

const not_steady = "unreadable: its temperatures weren't steady"

test "two wild readings don't turn a leak into blow-through" {
  rows = List.filled_by(21, at => "{at},168,{if at is 9 | 10 { 650 } else { 110 }}\n").join("")
  found = report_on(recorder.sketched(continuous), rows)
  expect found.temperatures?.downstream == 164
  expect found.temperatures?.downstream_extremes == readings.Extremes { lowest: 110, highest: 650 }
  expect "{found.label}" == not_steady
}

test "a reading that no window takes can make a trap unsteady" {
  expect label_of(continuous, "0,168,110\n0,168,110\n0,168,165") == not_steady
}

test "a side may spread by 20 °C during the recording, and by any amount after it" {
  expect label_of(continuous, "0,168,155\n20,168,175") == "blowing through"
  expect label_of(continuous, "0,168,165\n25,168,20") == "blowing through"
  expect label_of(continuous, "0,168,155\n20,168,175.1") == not_steady
}

test "the largest spread is a setting, and is of readings that were each rounded" {
  (rows, max_spread, expected): (Str, Degrees, Text) = each(
    ("0,168,155\n20,168,175.1", 25, "blowing through"),
    ("0,168,154.96\n20,168,175.04", 20, "blowing through"),
    ("0,168,155.04\n20,168,175.06", 20, not_steady),
    ("0,168,165\n20,168.04,165", 0, "blowing through"),
    ("0,168,165\n20,168.1,165", 0, not_steady),
  )
  settings = Settings { ..usual, max_spread }
  expect "{report_on(recorder.sketched(continuous), rows, settings).label}" == expected
}

test "a log that's cut in its last number doesn't make a good trap plugged" {
  expect label_of(silent, "0,169,100\n10,169,100\n20,16,100") == not_steady
}

test "a cycling trap's temperatures may swing" {
  expect label_of(three_gaps, "0,168,90\n20,168,130") == "cycling"
}

test "a trap that drains boiling condensate isn't blowing through, if a thermometer reads high" {
  (downstream, expected) = each(
    ("100.1", labels.Label.unreadable(:no_hotter_than_condensate)),
    ("105.0", labels.Label.unreadable(:no_hotter_than_condensate)),
    ("105.1", labels.Label.blowing_through),
  )
  save_files("A", recorder.sketched(continuous), log_of("0,107,{downstream}"))
  found = report_with("", "0.3")
  expect found.saturation == 107.4
  expect found.label == expected
}

const no_signal = "unreadable: the probe gave no signal"

test "a dead probe doesn't make a cool trap plugged" {
  var file = recorder.sketched(silent)
  expect report_on(file, "0,155,150").label == :plugged

  recorder.flatten(edit file, 0, 200, level: each(0, 1000))
  expect "{report_on(file, "0,155,150").label}" == no_signal
}

test "two dropouts don't make a blowing trap cycling" {
  (windows, expected): (Size, Text) = each((4, "blowing through"), (5, no_signal))
  var file = recorder.sketched(continuous)
  for start in [50, 120] { recorder.flatten(edit file, start, start + windows) }
  expect "{report_on(file, "0,168,165").label}" == expected
}

// Surveys one trap with these leads. By default, its log shows blow-through at every second.
fn report_between(lead_in: Lead, lead_out: Lead, recording: [u8], rows: Str = hot_rows) -> Report {
  report_on(recording, rows, Settings { ..usual, lead_in, lead_out })
}

// Twenty seconds that are loud, apart from the windows from `start` up to `end`.
fn quiet_for(start: Size, end: Size) -> List<u8> {
  recorder.with_peaks(List.filled_by(200, at => if start <= at < end {
    recorder.quiet
  } else {
    recorder.loud
  }))
}

fn sound_of(found: Report) -> Text {
  heard = found.duty else return "none"
  gaps = heard.gaps.map(gap => ", gap {gap.start}-{gap.end}")
  "{heard.loud_time} of {heard.length}{gaps.join("")}"
}

test "a pause only counts for as much of it as comes after the lead-in" {
  (lead_in, label, sound): (Lead, labels.Label, Text) = each(
    (0, :unreadable(:irregular_sound), "19.4 of 20.0"),
    (0.1, :unreadable(:irregular_sound), "19.4 of 19.9"),
    (0.2, :blowing_through, "19.4 of 19.8"),
    (1, :blowing_through, "19.0 of 19.0"),
  )
  found = report_between(lead_in, 0, quiet_for(0, 6))
  expect (found.label, sound_of(found)) == (label, sound)
}

test "a probe that's lifted early takes a lead-out" {
  expect report_between(1, 0, quiet_for(194, 200)).label == :unreadable(:irregular_sound)
  expect report_between(0, 0.1, quiet_for(194, 200)).label == :unreadable(:irregular_sound)
  expect report_between(0, each(0.2, 1), quiet_for(194, 200)).label == :blowing_through
}

test "a probe that scrapes during the lead-in doesn't make a blowing trap cycling" {
  file = recorder.sketched("#.#.################")
  expect report_between(0, 0, file).label == :cycling

  found = report_between(4, 0, file)
  expect (found.label, sound_of(found)) == (:blowing_through, "16.0 of 16.0")
}

test "gaps are timed from the recording's start, and a burst only counts for what's judged of it" {
  (lead_in, lead_out, label, sound): (Lead, Lead, labels.Label, Text) = each(
    (2, 0, :cycling, "8.0 of 18.0, gap 5.0-10.0, gap 13.0-18.0"),
    (4.5, 0, :cycling, "5.5 of 15.5, gap 5.0-10.0, gap 13.0-18.0"),
    (4.6, 0, :unreadable(:irregular_sound), "5.4 of 15.4, gap 13.0-18.0"),
    (2, 1.5, :cycling, "6.5 of 16.5, gap 5.0-10.0, gap 13.0-18.0"),
    (2, 1.6, :unreadable(:irregular_sound), "6.4 of 16.4, gap 5.0-10.0"),
  )
  file = recorder.sketched("#####.....###.....##")
  found = report_between(lead_in, lead_out, file, hot_rows.replace("165", "100"))
  expect (found.label, sound_of(found)) == (label, sound)
}

test "thermometers may warm up during the lead-in" {
  file = recorder.sketched(continuous)
  rows = "0,60,55\n2,140,135\n4,166,163\n20,168,165"
  expect report_between(each(0, 2), 0, file, rows).label == :unreadable(:not_steady)

  warm = report_between(4, 0, file, rows)
  expect warm.label == :blowing_through
  expect warm.temperatures == readings.Temperatures {
    upstream: 167,
    downstream: 164,
    upstream_extremes: readings.Extremes { lowest: 166, highest: 168 },
    downstream_extremes: readings.Extremes { lowest: 163, highest: 165 },
  }

  expect report_between(4.1, 0, file, rows).temperatures == readings.constant(168, 165)

  unlogged = report_between(4.1, 0.1, file, rows)
  expect unlogged.label == :unreadable(:log(:none_during_recording))
  expect unlogged.duty?.pattern == :continuous and unlogged.temperatures is none
}

test "it's the judged part that has to be long enough" {
  expect report_between(4, 1, recorder.sketched(continuous)).label == :blowing_through

  found = report_between(4, 1.1, recorder.sketched(continuous))
  expect (found.label, sound_of(found)) == (:unreadable(:too_short), "14.9 of 14.9")
}

test "a trap with nothing left to judge is too short, with or without a log" {
  Fs.write_file("day/A.wav", recorder.sketched(continuous))
  if each(true, false) { Fs.write_file("day/A.csv", log_of(hot_rows)) }
  save_sheet(sheet_at(7, ["A"]))
  most: Lead = duty.Seconds.units(Int.max_value())
  (lead_in, lead_out): (Lead, Lead) = each((15, 5), (60, 0), (0, 20), (most, most))
  found = surveyed(Settings { ..usual, lead_in, lead_out })
  expect found
    == [Report { trap: "A", label: :unreadable(:too_short), pressure: 7, saturation: 170.5 }]
  expect repair_list(found)
    == RepairList { repairs: [], total_loss: 0, unestimated_count: 0, unreadable_count: 1 }
}

test "a bang during the lead-in doesn't keep a plugged trap off the list" {
  // These peaks are at -3 and -60 dBFS.
  file = recorder.with_peaks(List.filled(10, i16(23_198)) + List.filled(190, i16(33)))
  rows = hot_rows.replace("168,165", "20,20")
  whole = report_between(0, 0, file, rows)
  expect whole.label == :unreadable(:cold_but_sounding)
  expect whole.sound_dbfs.map(level => level.round()) == -16.0

  found = report_between(1, 0, file, rows)
  expect found.sound_dbfs.map(level => level.round()) == -60.0
  expect repair_list([found]).repairs == [repairs.Repair { trap: "A", label: :plugged }]
}

const over_full_scale = "unreadable: the recording is over full scale"

test "floats that were saved on a scale of 32,768 don't make a cycling trap blow through" {
  peaks = List.filled_by(300, at => if at % 60 < 30 { 0.1 } else { 0.001 })
  expect report_on(recorder.with_float_peaks(peaks)).label == :cycling

  found = report_on(recorder.with_float_peaks(peaks.map(peak => peak * 32_768.0)))
  expect "{found.label}" == over_full_scale
  expect found == Report { trap: "A", label: found.label, pressure: 7, saturation: 170.5 }
}

test "a recording may be at full scale throughout, but not over it" {
  (peak, expected): (F64, Text) =
    each((1.0, "blowing through"), (1.000_001, over_full_scale), (1.1, over_full_scale))
  expect "{report_on(recorder.with_float_peaks([peak; 200])).label}" == expected
}

test "a knock may be over full scale unless it takes the mean there, even during a lead" {
  (dbfs, expected): (F64, Text) = each((10.0, "blowing through"), (30.0, over_full_scale))
  (window, lead_in, lead_out): (Size, Lead, Lead) = each((0, 0, 0), (0, 1, 0), (199, 0, 1))
  var peaks = List.filled(200, 0.1)
  peaks[window] = F64(10).pow(dbfs / 20.0)
  expect "{report_between(lead_in, lead_out, recorder.with_float_peaks(peaks)).label}" == expected
}

test "a recording that's over full scale has that reason, even if its probe also went dead" {
  file = recorder.with_float_peaks(List.filled(100, 0.0) + List.filled(100, 2.0))
  expect "{report_on(file).label}" == over_full_scale
}

test "a cold pipe with continuous sound loses no steam, whatever its type, and keeps its evidence" {
  (upstream, downstream): (Degrees, Degrees) = each((20, 20), (99.9, 95))
  record("A", continuous, upstream, downstream)
  found = report_with("orifice_mm,trap_type", "7,5,{each("", "float", "thermostatic")}")
  expect "{found.label}" == "unreadable: it's cold upstream, yet there's sound"
  expect found.duty?.pattern == :continuous and found.sound_dbfs is not none
  expect found.temperatures == readings.constant(upstream, downstream)
  expect repair_list([found]).repairs.is_empty()
}

test "a cold pipe with continuous sound has that reason even if it isn't steady" {
  expect report_on(recorder.sketched(continuous), "0,20,20\n20,60,20").label
    == :unreadable(:cold_but_sounding)
}

test "a trap that's at 100 °C upstream can still be leaking" {
  record("A", continuous, 100, 95)
  expect repair_list([report_with("orifice_mm", "7,5")]).repairs
    == [repairs.Repair { trap: "A", label: :leaking, loss: 12.4 }]
}

test "a pipe under 100 °C is only cold if it's also below saturation by more than the margin" {
  (bar, upstream, downstream, expected): (LinePressure, Degrees, Degrees, labels.Label) = each(
    (0.3, 97.4, 80, :leaking),
    (0.3, 97.3, 80, :unreadable(:cold_but_sounding)),
    (-0.5, 80, 40, :leaking),
  )
  record("A", continuous, upstream, downstream)
  expect report_with("trap_type", "{bar},{each("", "thermostatic")}").label == expected
}

test "a trap that's only on the sheet, or only recorded, is still reported" {
  record("unlisted", "#####", 169, 165)
  save_sheet(sheet_at(7, ["skipped", "skipped"]))
  expect names_and_labels(surveyed(brief)) == [
    "skipped unreadable: the recording is missing",
    "unlisted unreadable: the pressure isn't on the sheet",
  ]
}

test "one trap's bad file doesn't spoil the others" {
  record_one_of_each()
  (name, contents, reason) = each(
    ("C.wav", "noise", "the recording isn't a WAV file"),
    ("C.WAV", "", "the recording is there twice, under names that differ only in case"),
    ("C.csv", "", "the temperature log has no column seconds"),
  )
  Fs.write_file("day/{name}", contents)
  expect names_and_labels(surveyed(brief))
    == ["D cycling", "C unreadable: {reason}", "B blowing through", "A plugged"]
}

test "a trap isn't judged on the part that a recorder's stale header covers" {
  record("A", "#####.#.#", 169, 165)
  save_sheet(sheet_at(7, ["A"]))
  expect names_and_labels(surveyed(brief)) == ["A cycling"]

  header = recorder.sketched("#####")[..44]
  Fs.write_file("day/A.wav", concat([header, recorder.sketched("#####.#.#")[44..]]))
  expect names_and_labels(surveyed(brief))
    == ["A unreadable: the recording is longer than its header says"]
}

test "a damaged sample rate doesn't stretch one discharge into continuous sound" {
  record("A", "###", 169, 165)
  save_sheet(sheet_at(7, ["A"]))
  expect names_and_labels(surveyed(brief)) == ["A unreadable: the recording is too short to judge"]

  var file = recorder.sketched("###")
  file[24] = 20  // It was 40 samples a second.
  Fs.write_file("day/A.wav", file)
  expect names_and_labels(surveyed(brief)) == ["A unreadable: the recording is damaged"]
}

test "traps whose names differ only in bytes that aren't UTF-8 are kept apart" {
  // These are Ö1 and Ü1 in Windows-1252.
  first = concat([[0xd6], "1"])
  second = concat([[0xdc], "1"])
  save_sheet(concat(["trap,pressure_barg\n", first, ",7\n", second, ",7\n"]))
  expect surveyed(brief).size == 2

  record(system.decode_file_name(second), "#.#.#", 169, 100)
  expect surveyed(brief).map(report => report.label)
    == [:unreadable(:recording_file(:missing)), :cycling]
}

test "a file that may not be read makes its trap unreadable" {
  record_one_of_each()
  Fs.denied = ["day/C.wav", "day/B.csv"]
  found = surveyed(brief)
  expect found[1].label is :unreadable(:recording_file(:failed(_)))
  expect found[2].label is :unreadable(:log_file(:failed(_)))
  expect found[3].label == :plugged
}

test "extensions may be in capitals, and other files are ignored" {
  Fs.write_file("day/ST 1.2.WAV", recorder.sketched("#.#.#"))
  Fs.write_file("day/ST 1.2.Csv", log_of("0,169,100\n"))
  for name in ["._ST 1.2.WAV", "photo.jpg", "wav"] { Fs.write_file("day/{name}", "other") }
  save_sheet(sheet_at(7, ["ST 1.2"]))
  expect names_and_labels(surveyed(brief)) == ["ST 1.2 cycling"]
}

test "a trap's name can't lead out of the folder" {
  Fs.write_file("outside.wav", recorder.sketched("#.#.#"))
  save_sheet(sheet_at(7, ["../outside"]))
  expect names_and_labels(surveyed(brief)) == ["../outside unreadable: the recording is missing"]
}

test "a survey with no folder or no usable sheet fails" {
  record_one_of_each()
  expect survey("night", "day/sheet.csv", brief) fails :folder_unreadable(_)
  expect survey("day", "other.csv", brief) fails :sheet_unreadable(_)
  expect survey("day", "day/A.csv", brief) fails :bad_sheet(:missing_column("trap"))
}

test "a survey that's out of time says so, and blames no trap" {
  record_one_of_each()
  expect tasks.limit_waits(0s, () => surveyed(brief)) fails :canceled
}

test "a survey that runs out of time at any read of a trap's files says so, and blames no trap" {
  record("A", "#", 169, 165)
  record("B", ".", 40, 25)
  save_sheet(sheet_at(7, ["A", "B"]))
  expect surveyed(brief).size == 2

  with Disk = EventfulDisk { event: :delay(1m), turn: each(1..=Disk.read_at_yielding.calls.size) } {
    expect tasks.limit_waits(10s, () => surveyed(brief)) fails :canceled
  }
}

test "whatever the disk does, a trap gets its own label or is unreadable for that reason" {
  record_one_of_each()
  simulate(() => {
    found = surveyed(brief) catch e {
      expect e is not :bad_sheet(_)
      return
    }

    expect found.map(report => report.trap) == ["D", "C", "B", "A"]
    for at, report in found {
      expect "{report.trap} {report.label}" == one_of_each[at]
        or report.label is :unreadable(:recording_file(:failed(_)) | :log_file(:failed(_)))
    }
  })
}
