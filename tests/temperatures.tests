// Temperatures that aren't steady, or are too low to be steam's.

import system { FakeDisk }
import /src/labels { Label }
import /src/readings { Extremes }
import /src/recorder
import /src/repairs { Repair }
import /src/settings { Settings }
import /src/steam { Degrees, LinePressure }
import /traps { repair_list }
import ./helpers {
  continuous, log_of, record, report_on, report_with, save_files, silent, three_gaps, usual,
}

with Fs, Disk, FileInfo, FileControl = FakeDisk.new()

fn label_of(sketch: Str, rows: Str) -> Text { "{report_on(recorder.sketched(sketch), rows).label}" }

const not_steady = "unreadable: its temperatures weren't steady"

test "two wild readings don't turn a leak into blow-through" {
  rows = List.filled_by(21, at => "{at},168,{if at is 9 | 10 { 650 } else { 110 }}\n").join("")
  found = report_on(recorder.sketched(continuous), rows)
  expect found.temperatures?.downstream == 164
  expect found.temperatures?.downstream_extremes == Extremes { lowest: 110, highest: 650 }
  expect "{found.label}" == not_steady
}

test "a reading that no window takes can make a trap unsteady" {
  expect label_of(continuous, "0,168,110\n0,168,110\n0,168,165") == not_steady
}

test "of readings with the same time, earlier windows take the first and later ones the last" {
  found = report_on(recorder.sketched(continuous), "5,168,160\n5,168,150\n5,168,170")
  expect found.label == :blowing_through and found.temperatures?.downstream == 167.5
}

test "a reading from during a last part of a window is ignored" {
  // This is 20.05 s, at 40 samples a second.
  samples = List.filled_by(802, at => if at % 2 == 0 { recorder.loud } else { -recorder.loud })
  file = recorder.wav_file(recorder.format(rate: 40), recorder.pcm16(samples))
  found = report_on(file, "0,168,165\n20.03,20,20")
  expect found.label == :blowing_through and found.temperatures == readings.constant(168, 165)
  expect "{report_on(file, "20.03,168,165").label}"
    == "unreadable: the temperature log has no reading from during the recording"
}

test "a side may spread by 20 °C during the recording, and by any amount after it" {
  expect label_of(continuous, "0,168,155\n20,168,175") == "blowing through"
  expect label_of(continuous, "0,168,165\n25,168,20") == "blowing through"
  expect label_of(continuous, "0,168,155\n20,168,175.1") == not_steady
}

test "the largest spread is a setting, and is of readings that were each rounded" {
  (rows, max_spread, expected): (Str, Degrees, Text) = each(
    ("0,168,155\n20,168,175.1", 25, "blowing through"),
    ("0,168,154.96\n20,168,175.04", 20, "blowing through"),
    ("0,168,155.04\n20,168,175.06", 20, not_steady),
    ("0,168,165\n20,168.04,165", 0, "blowing through"),
    ("0,168,165\n20,168.1,165", 0, not_steady),
  )
  settings = Settings { ..usual, max_spread }
  expect "{report_on(recorder.sketched(continuous), rows, settings).label}" == expected
}

test "a log that's cut in its last number doesn't make a good trap plugged" {
  expect label_of(silent, "0,169,100\n10,169,100\n20,16,100") == not_steady
}

test "a cycling trap's temperatures may swing" {
  expect label_of(three_gaps, "0,168,90\n20,168,130") == "cycling"
}

test "a trap that drains boiling condensate isn't blowing through, if a thermometer reads high" {
  (downstream, expected) = each(
    ("100.1", Label.unreadable(:no_hotter_than_condensate)),
    ("105.0", Label.unreadable(:no_hotter_than_condensate)),
    ("105.1", Label.blowing_through),
  )
  save_files("A", recorder.sketched(continuous), log_of("0,107,{downstream}"))
  found = report_with("", "0.3")
  expect found.saturation == 107.4
  expect found.label == expected
}

test "a cold pipe with continuous sound loses no steam, whatever its type, and keeps its evidence" {
  (upstream, downstream): (Degrees, Degrees) = each((20, 20), (99.9, 95))
  record("A", continuous, upstream, downstream)
  found = report_with("orifice_mm,trap_type", "7,5,{each("", "float", "thermostatic")}")
  expect "{found.label}" == "unreadable: it's cold upstream, yet there's sound"
  expect found.duty?.pattern == :continuous and found.sound_dbfs is not none
  expect found.temperatures == readings.constant(upstream, downstream)
  expect repair_list([found]).repairs.is_empty()
}

test "a cold pipe with continuous sound has that reason even if it isn't steady" {
  expect report_on(recorder.sketched(continuous), "0,20,20\n20,60,20").label
    == :unreadable(:cold_but_sounding)
}

test "a trap that's at 100 °C upstream can still be leaking" {
  record("A", continuous, 100, 95)
  expect repair_list([report_with("orifice_mm", "7,5")]).repairs
    == [Repair { trap: "A", label: :leaking, loss: 12.4 }]
}

test "a pipe under 100 °C is only cold if it's also below saturation by more than the margin" {
  (bar, upstream, downstream, expected): (LinePressure, Degrees, Degrees, Label) = each(
    (0.3, 97.4, 80, :leaking),
    (0.3, 97.3, 80, :unreadable(:cold_but_sounding)),
    (-0.5, 80, 40, :leaking),
  )
  record("A", continuous, upstream, downstream)
  expect report_with("trap_type", "{bar},{each("", "thermostatic")}").label == expected
}
