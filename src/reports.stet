// Puts one trap's evidence together, and labels it.

import ./details { Details }
import ./duty { Duty }
import ./labels { Evidence, Label, Reason }
import ./leads { JudgedPart }
import ./probe
import ./readings { Means, Temperatures }
import ./session { Log, Recording }
import ./settings { Settings }
import ./sheets { Entry }
import ./steam { Degrees, LinePressure }

// A trap's label and its evidence. An unreadable trap has as much evidence as could be read, and
// any other has all of it. The sound and the temperatures are those of the judged part.
pub data Report {
  trap: Text,
  label: Label,
  // The line's pressure from the sheet, in bar gauge.
  pressure: LinePressure? = none,
  // The saturation temperature at that pressure, in °C.
  saturation: Degrees? = none,
  details: Details = Details {},
  // The saturation temperature at the return line's pressure, in °C.
  return_saturation: Degrees? = none,
  duty: Duty? = none,
  temperatures: Temperatures? = none,
  // The mean level of the sound. It's minus infinity if there was none at all.
  sound_dbfs: F64? = none,
}

// If several things are wrong, the label names the first: what the sheet says, then the recording,
// then that none of it is left to judge, and then the log.
pub fn report(
  trap: Str,
  entry: Entry,
  recording: Recording,
  log: Log,
  settings: Settings,
) -> Report {
  claim result.trap == trap
  claim is_justified(result, settings)
  claim has_entry(result, entry)
  claim has_duty_of(result, recording, settings)
  claim has_means_of(result, recording, log, settings)
  claim is_from_judged_part(result, recording, log, settings)
  claim is_steady_if_faulty(result.label, recording, log, settings)
  claim is_unreadable_if_dead(result.label, recording, settings)
  claim names_first_fault(result.label, entry, recording, log, settings)

  pressure: LinePressure? = if entry.pressure is :known(bar) { bar } else { none }
  saturation = pressure.map(bar => steam.saturation(bar))
  return_saturation = entry.details.return_pressure.map(bar => steam.saturation(bar))
  observed = observe(recording, log, settings)
  label: Label = match (entry.pressure, entry.fault, observed) {
    _ if entry.details.in_service == false => :unreadable(:out_of_service)
    (:unknown(fault), _, _) => :unreadable(:pressure(fault))
    (_, some(fault), _) => :unreadable(:detail(fault))
    (:known(bar), _, _) if not can_drain(bar, entry.details) => :unreadable(:cannot_drain)
    (_, _, :partly(_, reason)) => :unreadable(reason)
    (:known(bar), none, :fully(heard, means)) => {
      evidence = Evidence {
        duty: heard,
        temperatures: means.temperatures,
        saturation: steam.saturation(bar),
        return_saturation,
        trap_type: entry.details.trap_type,
      }

      labels.decide(evidence, settings)
    }
  }

  listed = Report { trap, label, pressure, saturation, details: entry.details, return_saturation }
  match observed {
    :partly(heard, _) => Report { ..listed, duty: heard }
    :fully(heard, Means { temperatures, sound_dbfs }) => Report {
      ..listed,
      duty: heard,
      temperatures,
      sound_dbfs,
    }
  }
}

fn can_drain(line: LinePressure, details: Details) -> Bool {
  if details.return_pressure is some(back) { back < line } else { true }
}

// How much a trap's two files showed.
type Observed = fully(Duty, Means) | partly(Duty?, Reason)

fn observe(recording: Recording, log: Log, settings: Settings) -> Observed {
  match recording {
    :bad_file(fault) => :partly(none, :recording_file(fault))
    :bad_contents(fault) => :partly(none, :recording(fault))
    :loaded(powers) if probe.has_dropout(powers, settings.min_stretch) => :partly(none, :no_signal)
    :loaded(powers) => observe_judged_part(powers, log, settings)
  }
}

fn observe_judged_part(powers: [F64], log: Log, settings: Settings) -> Observed {
  part = leads.trim(powers, settings) else return :partly(none, :too_short)
  heard = duty.measure(part, settings)
  match log {
    :bad_file(fault) => :partly(heard, :log_file(fault))
    :bad_contents(fault) => :partly(heard, :log(fault))
    :loaded(rows) => {
      means = readings.means(part, rows) catch fault { return :partly(heard, :log(fault)) }

      :fully(heard, means)
    }
  }
}

// **Rules 6, 12 and 13.** A trap is unreadable as out of service exactly when its details say so.
// If it can drain, has no bad detail and has all of its evidence, its label meets rules 1 to 4 by
// that evidence, and is the one that the table gives. Any other trap is unreadable.
pub spec fn is_justified(found: Report, settings: Settings) -> Bool {
  if found.details.in_service == false { return found.label is :unreadable(:out_of_service) }
  if found.label is :unreadable(:out_of_service) { return false }
  if found.pressure is some(bar)
      and not is_backed_up(bar, found.details)
      and found.duty is some(heard)
      and found.temperatures is some(temperatures)
      and found.label is not :unreadable(:detail(_)) {
    saturation = found.saturation else return false
    evidence = Evidence {
      duty: heard,
      temperatures,
      saturation,
      return_saturation: found.return_saturation,
      trap_type: found.details.trap_type,
    }

    saturation == steam.saturation(bar)
      and labels.is_supported(found.label, evidence, settings)
      and labels.follows_table(found.label, evidence, settings)
      and labels.is_faulty_without_details(found.label, evidence, settings)
  } else {
    found.label is :unreadable(_)
  }
}

spec fn is_backed_up(line: LinePressure, details: Details) -> Bool {
  details.return_pressure is some(back) and back >= line
}

// **Rule 6.** The report has the entry's pressure and details, and saturation at each pressure that
// it has. A fault in the details makes the trap unreadable, and none is made up.
pub spec fn has_entry(found: Report, entry: Entry) -> Bool {
  opaque

  has_pressure = match entry.pressure {
    :known(bar) => found.pressure == bar and found.saturation == steam.saturation(bar)
    :unknown(_) => found.pressure is none and found.saturation is none
  }

  has_pressure
    and found.details == entry.details
    and found.return_saturation == entry.details.return_pressure.map(bar => steam.saturation(bar))
    and (entry.fault is none or found.label is :unreadable(_))
    and if found.label is :unreadable(:detail(fault)) { entry.fault == fault } else { true }
}

// The windows that are left once both leads are taken off, if there are any.
spec fn judged_part(powers: [F64], settings: Settings) -> [F64] {
  if (settings.lead_in + settings.lead_out).units >= powers.size { return powers[..0] }
  powers[settings.lead_in.units..powers.size - settings.lead_out.units]
}

// **Rule 6.** The report has the judged part's duty pattern under these settings, if it was usable.
pub spec fn has_duty_of(found: Report, recording: Recording, settings: Settings) -> Bool {
  :loaded(powers) = recording else return found.duty is none
  judged = judged_part(powers, settings)
  if is_dead(recording, settings) or judged.is_empty() { return found.duty is none }
  part = JudgedPart { start: settings.lead_in.units, powers: judged }
  found.duty is some(heard) and duty.is_duty_of(heard, part, settings)
}

// **Rule 6.** The report has the means of this judged part and this log, if there are any.
pub spec fn has_means_of(
  found: Report,
  recording: Recording,
  log: Log,
  settings: Settings,
) -> Bool {
  if recording is :loaded(powers)
      and not is_dead(recording, settings)
      and not judged_part(powers, settings).is_empty()
      and log is :loaded(rows)
      and readings.means(
        JudgedPart { start: settings.lead_in.units, powers: judged_part(powers, settings) },
        rows,
      ) returns means {
    found.temperatures == means.temperatures
      and found.sound_dbfs is some(level)
      and identical(level, means.sound_dbfs)
  } else {
    found.temperatures is none and found.sound_dbfs is none
  }
}

// **Rule 14.** No gap reaches into a lead, and no lowest or highest was logged in one.
pub spec fn is_from_judged_part(
  found: Report,
  recording: Recording,
  log: Log,
  settings: Settings,
) -> Bool {
  :loaded(powers) = recording else return found.duty is none and found.temperatures is none
  start = settings.lead_in.units
  end = powers.size - settings.lead_out.units
  has_gaps_inside = if found.duty is some(heard) {
    every gap in heard.gaps { start < gap.start.units < gap.end.units < end }
  } else {
    true
  }

  has_gaps_inside
    and if found.temperatures is some(temperatures) {
      log is :loaded(rows) and readings.has_extremes_of(temperatures, rows, start, end)
    } else {
      true
    }
}

// **Rule 8.** No fitter is sent on readings that disagree. This goes by the log, and not by what
// the report says of it.
pub spec fn is_steady_if_faulty(
  label: Label,
  recording: Recording,
  log: Log,
  settings: Settings,
) -> Bool {
  if label is not :leaking | :blowing_through | :plugged { return true }
  recording is :loaded(powers)
    and log is :loaded(rows)
    and readings.agree_within(
      rows,
      settings.lead_in.units,
      powers.size - settings.lead_out.units,
      settings.max_spread,
    )
}

// **Rule 9.** Nothing is concluded from a probe that went dead, wherever in the recording it did.
pub spec fn is_unreadable_if_dead(label: Label, recording: Recording, settings: Settings) -> Bool {
  label is :unreadable(_) or not is_dead(recording, settings)
}

// Whether the recording has flat windows in a row for as long as the shortest pause.
spec fn is_dead(recording: Recording, settings: Settings) -> Bool {
  recording is :loaded(powers) and probe.has_flat_stretch(powers, settings.min_stretch.units)
}

// A trap is unreadable for the first thing that's wrong with it, in this order.
spec fn names_first_fault(
  label: Label,
  entry: Entry,
  recording: Recording,
  log: Log,
  settings: Settings,
) -> Bool {
  match (entry.pressure, recording, log) {
    _ if entry.details.in_service == false => label == :unreadable(:out_of_service)
    (:unknown(fault), _, _) => label == :unreadable(:pressure(fault))
    _ if entry.fault is some(fault) => label == :unreadable(:detail(fault))
    (:known(bar), _, _) if is_backed_up(bar, entry.details) => label == :unreadable(:cannot_drain)
    _ if is_dead(recording, settings) => label == :unreadable(:no_signal)
    (_, :loaded(powers), _) if judged_part(powers, settings).is_empty() =>
      label == :unreadable(:too_short)
    (_, :bad_file(fault), _) => label == :unreadable(:recording_file(fault))
    (_, :bad_contents(fault), _) => label == :unreadable(:recording(fault))
    (_, _, :bad_file(fault)) => label == :unreadable(:log_file(fault))
    (_, _, :bad_contents(fault)) => label == :unreadable(:log(fault))
    else => label is not :unreadable(:no_signal | :cannot_drain)
  }
}
