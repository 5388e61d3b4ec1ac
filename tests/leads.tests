// The time that's allowed for placing and lifting the probe.

import system { FakeDisk }
import /src/labels { Label }
import /src/readings { Extremes, Temperatures }
import /src/recorder
import /src/repairs { Repair, RepairList }
import /src/reports { Report }
import /src/settings { Lead, Settings }
import /src/windows { Seconds }
import /traps { repair_list }
import ./helpers { continuous, hot_rows, log_of, report_on, save_sheet, sheet_at, surveyed, usual }

with Fs, Disk, FileInfo, FileControl = FakeDisk.new()

// Surveys one trap with these leads. By default, its log shows blow-through at every second.
fn report_between(lead_in: Lead, lead_out: Lead, recording: [u8], rows: Str = hot_rows) -> Report {
  report_on(recording, rows, Settings { ..usual, lead_in, lead_out })
}

// Twenty seconds that are loud, apart from the windows from `start` up to `end`.
fn quiet_for(start: Size, end: Size) -> List<u8> {
  recorder.with_peaks(List.filled_by(200, at => if start <= at < end {
    recorder.quiet
  } else {
    recorder.loud
  }))
}

fn sound_of(found: Report) -> Text {
  heard = found.duty else return "none"
  gaps = heard.gaps.map(gap => ", gap {gap.start}-{gap.end}")
  "{heard.loud_time} of {heard.length}{gaps.join("")}"
}

test "a pause only counts for as much of it as comes after the lead-in" {
  (lead_in, label, sound): (Lead, Label, Text) = each(
    (0, :unreadable(:irregular_sound), "19.4 of 20.0"),
    (0.1, :unreadable(:irregular_sound), "19.4 of 19.9"),
    (0.2, :blowing_through, "19.4 of 19.8"),
    (1, :blowing_through, "19.0 of 19.0"),
  )
  found = report_between(lead_in, 0, quiet_for(0, 6))
  expect (found.label, sound_of(found)) == (label, sound)
}

test "a probe that's lifted early takes a lead-out" {
  expect report_between(1, 0, quiet_for(194, 200)).label == :unreadable(:irregular_sound)
  expect report_between(0, 0.1, quiet_for(194, 200)).label == :unreadable(:irregular_sound)
  expect report_between(0, each(0.2, 1), quiet_for(194, 200)).label == :blowing_through
}

test "a probe that scrapes during the lead-in doesn't make a blowing trap cycling" {
  file = recorder.sketched("#.#.################")
  expect report_between(0, 0, file).label == :cycling

  found = report_between(4, 0, file)
  expect (found.label, sound_of(found)) == (:blowing_through, "16.0 of 16.0")
}

test "gaps are timed from the recording's start, and a burst only counts for what's judged of it" {
  (lead_in, lead_out, label, sound): (Lead, Lead, Label, Text) = each(
    (2, 0, :cycling, "8.0 of 18.0, gap 5.0-10.0, gap 13.0-18.0"),
    (4.5, 0, :cycling, "5.5 of 15.5, gap 5.0-10.0, gap 13.0-18.0"),
    (4.6, 0, :unreadable(:irregular_sound), "5.4 of 15.4, gap 13.0-18.0"),
    (2, 1.5, :cycling, "6.5 of 16.5, gap 5.0-10.0, gap 13.0-18.0"),
    (2, 1.6, :unreadable(:irregular_sound), "6.4 of 16.4, gap 5.0-10.0"),
  )
  file = recorder.sketched("#####.....###.....##")
  found = report_between(lead_in, lead_out, file, hot_rows.replace("165", "100"))
  expect (found.label, sound_of(found)) == (label, sound)
}

test "thermometers may warm up during the lead-in" {
  file = recorder.sketched(continuous)
  rows = "0,60,55\n2,140,135\n4,166,163\n20,168,165"
  expect report_between(each(0, 2), 0, file, rows).label == :unreadable(:not_steady)

  warm = report_between(4, 0, file, rows)
  expect warm.label == :blowing_through
  expect warm.temperatures == Temperatures {
    upstream: 167,
    downstream: 164,
    upstream_extremes: Extremes { lowest: 166, highest: 168 },
    downstream_extremes: Extremes { lowest: 163, highest: 165 },
  }

  expect report_between(4.1, 0, file, rows).temperatures == readings.constant(168, 165)

  unlogged = report_between(4.1, 0.1, file, rows)
  expect unlogged.label == :unreadable(:log(:none_during_recording))
  expect unlogged.duty?.pattern == :continuous and unlogged.temperatures is none
}

test "it's the judged part that has to be long enough" {
  expect report_between(4, 1, recorder.sketched(continuous)).label == :blowing_through

  found = report_between(4, 1.1, recorder.sketched(continuous))
  expect (found.label, sound_of(found)) == (:unreadable(:too_short), "14.9 of 14.9")
}

test "a trap with nothing left to judge is too short, with or without a log" {
  Fs.write_file("day/A.wav", recorder.sketched(continuous))
  if each(true, false) { Fs.write_file("day/A.csv", log_of(hot_rows)) }
  save_sheet(sheet_at(7, ["A"]))
  most: Lead = Seconds.units(Int.max_value())
  (lead_in, lead_out): (Lead, Lead) = each((15, 5), (60, 0), (0, 20), (most, most))
  found = surveyed(Settings { ..usual, lead_in, lead_out })
  expect found
    == [Report { trap: "A", label: :unreadable(:too_short), pressure: 7, saturation: 170.5 }]
  expect repair_list(found)
    == RepairList { repairs: [], total_loss: 0, unestimated_count: 0, unreadable_count: 1 }
}

test "a bang during the lead-in doesn't keep a plugged trap off the list" {
  // These peaks are at -3 and -60 dBFS.
  file = recorder.with_peaks(List.filled(10, i16(23_198)) + List.filled(190, i16(33)))
  rows = hot_rows.replace("168,165", "20,20")
  whole = report_between(0, 0, file, rows)
  expect whole.label == :unreadable(:cold_but_sounding)
  expect whole.sound_dbfs.map(level => level.round()) == -16.0

  found = report_between(1, 0, file, rows)
  expect found.sound_dbfs.map(level => level.round()) == -60.0
  expect repair_list([found]).repairs == [Repair { trap: "A", label: :plugged }]
}
