import ./readings { Logged }
import ./windows { Seconds, Span }

const usual = Settings { margin: 10 }
const at_7_bar = Entry { pressure: :known(7) }
const unlisted = Entry { pressure: :unknown(:not_listed) }

// Twenty seconds at one level.
fn steady(power: F64) -> Recording { :loaded(List.filled(200, power)) }

fn log_of(downstream: F64, seconds: F64 = 1.0) -> Log {
  :loaded([Logged { seconds, upstream: 169.0, downstream }])
}

test "a label comes with all of its evidence" {
  expect report("T1", at_7_bar, steady(1.0), log_of(165.0), usual) == Report {
    trap: "T1",
    label: :blowing_through,
    pressure: 7,
    saturation: 170.5,
    duty: Duty { pattern: :continuous, length: 20, loud_time: 20, gaps: [] },
    temperatures: readings.constant(169, 165),
    sound_dbfs: 0.0,
  }
}

test "each setting is obeyed" {
  var powers = List.filled(200, 0.001)
  for window in 100..104 { powers[window] = 1e-9 }
  (settings, expected) = each(
    (usual, Label.blowing_through),
    (Settings { margin: 5 }, Label.leaking),
    (Settings { ..usual, quiet_below_dbfs: -31 }, Label.blowing_through),
    (Settings { ..usual, quiet_below_dbfs: -29 }, Label.unreadable(:silent_but_hot)),
    (Settings { ..usual, min_stretch: 0.4 }, Label.unreadable(:irregular_sound)),
    (Settings { ..usual, min_length: 20 }, Label.blowing_through),
    (Settings { ..usual, min_length: 20.1 }, Label.unreadable(:too_short)),
  )
  expect report("T1", at_7_bar, :loaded(powers), log_of(165.0), settings).label == expected
}

test "with no pressure, the sound and the temperatures are still reported" {
  found = report("T1", unlisted, steady(1.0), log_of(165.0), usual)
  expect "{found.label}" == "unreadable: the pressure isn't on the sheet"
  expect found.saturation is none and found.duty is not none and found.temperatures is not none
}

test "with no usable log, the sound and saturation are still reported" {
  missing = report("T1", at_7_bar, steady(1.0), :bad_file(:missing), usual)
  late = report("T1", at_7_bar, steady(1.0), log_of(165.0, seconds: 21.0), usual)
  expect missing.label == :unreadable(:log_file(:missing))
  expect late.label == :unreadable(:log(:none_during_recording))
  for found in [missing, late] {
    expect found.saturation == 170.5 and found.duty is not none and found.temperatures is none
  }
}

test "with no recording, only saturation is reported" {
  expect report("T1", at_7_bar, :bad_contents(:cut_short), log_of(165.0), usual) == Report {
    trap: "T1",
    label: :unreadable(:recording(:cut_short)),
    pressure: 7,
    saturation: 170.5,
  }
}

test "flat windows are a dead probe if they last as long as a pause, anywhere, and otherwise quiet" {
  min_stretch: Span = each(0.1, 0.5, 1.2)
  flat_count = min_stretch.units - each(0, 1)
  start = each(0, 77, 200 - flat_count)
  powers = List.filled_by(200, at => if start <= at < start + flat_count { 0.0 } else { 1.0 })
  found = report("T1", at_7_bar, :loaded(powers), log_of(165.0), Settings { ..usual, min_stretch })
  if flat_count == min_stretch.units {
    expect found.label == :unreadable(:no_signal)
  } else {
    expect found.label == :blowing_through
    expect found.duty?.loud_time == Seconds.units(200 - flat_count)
  }
}

test "a dead probe ranks after the pressure and before the log, and leaves only saturation" {
  log = each(log_of(165.0), log_of(165.0, seconds: 21.0), :bad_file(:missing))
  expect report("T1", at_7_bar, steady(0.0), log, usual)
    == Report { trap: "T1", label: :unreadable(:no_signal), pressure: 7, saturation: 170.5 }
  expect report("T1", unlisted, steady(0.0), log, usual)
    == Report { trap: "T1", label: :unreadable(:pressure(:not_listed)) }
}

test "a bad detail ranks after the pressure and before the files, and the evidence is kept" {
  details = Details { return_pressure: 6, orifice: 3 }
  entry = Entry { ..at_7_bar, details, fault: :bad_cell(:trap_type, 2) }
  (recording, log) = (each(steady(1.0), steady(0.0)), each(log_of(165.0), :bad_file(:missing)))
  expect report("T1", entry, recording, log, usual) == Report {
    ..report("T1", at_7_bar, recording, log, usual),
    label: :unreadable(:detail(:bad_cell(:trap_type, 2))),
    details,
    return_saturation: 165,
  }

  expect report(
    "T1",
    Entry { ..entry, pressure: :unknown(:conflicting(9)) },
    recording,
    log,
    usual,
  ).label == :unreadable(:pressure(:conflicting(9)))
}

test "nothing to judge ranks after the sheet and the recording, and before the log" {
  settings = Settings { ..usual, lead_in: 20 }
  log = each(log_of(165.0), :bad_file(:missing), :bad_contents(:bad_reading(2)))
  (entry, recording, reason): (Entry, Recording, Reason) = each(
    (Entry { ..at_7_bar, details: Details { in_service: false } }, steady(1.0), :out_of_service),
    (unlisted, steady(1.0), :pressure(:not_listed)),
    (Entry { ..at_7_bar, details: Details { return_pressure: 7 } }, steady(1.0), :cannot_drain),
    (at_7_bar, :bad_contents(:cut_short), :recording(:cut_short)),
    (at_7_bar, steady(0.0), :no_signal),
    (at_7_bar, steady(1.0), :too_short),
  )
  found = report("T1", entry, recording, log, settings)
  expect found.label == :unreadable(reason)
  expect found.duty is none and found.temperatures is none and found.sound_dbfs is none
}

test "one window is something to judge, so a log's fault comes first" {
  settings = Settings { ..usual, lead_in: 15, lead_out: 4.9 }
  found = report("T1", at_7_bar, steady(1.0), :bad_file(:missing), settings)
  expect found.label == :unreadable(:log_file(:missing))
  expect found.duty?.length == 0.1
}

test "a probe that's dead during a lead, or across its edge, still makes its trap unreadable" {
  start = each(0, 18, 178, 195)
  powers = List.filled_by(200, at => if start <= at < start + 5 { 0.0 } else { 1.0 })
  settings = Settings { ..usual, lead_in: 2, lead_out: 2 }
  expect report("T1", at_7_bar, :loaded(powers), log_of(165.0, seconds: 10.0), settings)
    == Report { trap: "T1", label: :unreadable(:no_signal), pressure: 7, saturation: 170.5 }
}

// Runs of up to five loud or quiet windows.
fn powers_of(runs: [(Bool, u8)]) -> List<F64> {
  runs.flat_map(((is_loud, size)) => List.filled(size % 6, if is_loud { 0.1 } else { 1e-6 }))
}

test "a trap is reported as if its leads had never been recorded, apart from its gaps' times" (
  runs: List<(Bool, u8)>,
  placing: List<(Bool, u8)>,
  lifting: List<(Bool, u8)>,
  heats: List<(u8, u8, u8)>,
) {
  (before, judged, after) = (powers_of(placing), powers_of(runs), powers_of(lifting))
  if judged.is_empty() { return }

  // No reading is at a window's edge, and no window's middle is halfway between two.
  var log = List<Logged>(), log_alone = List<Logged>(), tenths = -2
  for (wait, upstream, downstream) in heats {
    tenths += 1 + Int(wait) % 8
    logged = Logged {
      seconds: (F64(tenths) + 0.1) / 10.0,
      upstream: F64(upstream),
      downstream: F64(downstream),
    }

    log.push(logged)
    if before.size <= tenths < before.size + judged.size {
      log_alone.push(Logged { ..logged, seconds: (F64(tenths - before.size) + 0.1) / 10.0 })
    }
  }

  no_leads = Settings { margin: 60, min_stretch: 0.2, min_length: 0.4, max_spread: 200 }
  (lead_in, lead_out) = (Seconds.units(before.size), Seconds.units(after.size))
  var expected = report("T1", at_7_bar, :loaded(judged), :loaded(log_alone), no_leads)
  if edit expected.duty is some(heard) {
    for edit gap in heard.gaps {
      gap = duty.Gap { start: gap.start + lead_in, end: gap.end + lead_in }
    }
  }

  settings = Settings { ..no_leads, lead_in, lead_out }
  expect report("T1", at_7_bar, :loaded(before + judged + after), :loaded(log), settings)
    == expected
}
