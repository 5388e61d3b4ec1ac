// Labels steam traps from a survey's ultrasonic recordings, pipe temperatures and line pressures.

import io
import system
import tasks
import ./src/csv_files { SheetFault }
import ./src/labels
import ./src/readings
import ./src/repairs { RepairList }
import ./src/reports { Report }
import ./src/session { Session }
import ./src/settings { Settings }
import ./src/sheets { Entry }
import ./src/steam { Degrees, LinePressure }
import ./src/wav

// Why a survey gave no reports. A problem with one trap only makes that trap unreadable.
pub type SurveyError =
  // The folder couldn't be listed. This has the system's message.
  | folder_unreadable(Text)
  // The sheet couldn't be read. This has the system's message.
  | sheet_unreadable(Text)
  | bad_sheet(SheetFault)
  | canceled

pub SurveyError is Shown {
  fn text(self) -> Text {
    match self {
      :folder_unreadable(message) => "the session's folder couldn't be read ({message})"
      :sheet_unreadable(message) => "the pressure sheet couldn't be read ({message})"
      :bad_sheet(fault) => "the pressure sheet {fault}"
      :canceled => "the survey was canceled"
    }
  }
}

// A recording's samples are only ever read while its file is watched for changes.
claim before wav.window_powers(_) inside io.File.fail_if_changed { true }

// Labels the traps of one session. `folder` has a TRAP.wav and a TRAP.csv for each, and `sheet` is
// the path of a CSV file with the columns trap and pressure_barg. It may also have trap_type,
// in_service, return_barg and orifice_mm.
//
// Returns a report for each trap on the sheet, in its order, and then one for each recording that
// isn't on it.
export fn survey(folder: Str, sheet: Str, settings: Settings) waits -> List<Report>
    fails SurveyError {
  claim if succeeds {
    every report in result { reports.is_justified(report, settings) }
  }

  // **Rule 7.** No trap is listed twice.
  claim if succeeds {
    every i in 0..result.size {
      every j in 0..i { result[i].trap != result[j].trap }
    }
  }

  // **Rules 6 and 7.** No trap is left out or made up, and each has its own pressure and details.
  claim if succeeds {
    any io.read(sheet_path, _) returned bytes {
      sheet_path == system.any_path(sheet)
        and sheets.parse(bytes) returns listed
        and follows_sheet(result, listed)
        and any io.list_names(folder_path) returned names {
          folder_path == system.any_path(folder) and has_just_the_traps(result, listed, names)
        }
    }
  }

  // **Rules 6, 8, 9 and 14.** Each report's evidence is from that trap's files, under the caller's
  // settings.
  claim if succeeds {
    any session.open(path) returned files {
      path == system.any_path(folder)
        and every report in result { has_own_evidence(report, files, settings) }
    }
  }

  // **Rule 15.** Every file is first seen before the sheet or any trap is read, so that a folder
  // that's swapped later can't pair one session's sheet with another's files.
  claim session.open.calls.size <= 1
  claim before io.read(_, _) { session.open returned _ }

  // **Rule 7.** Only the folder, the sheet or a cancel can fail the survey, and no trap's file can.
  claim if fails {
    io.list_names(system.any_path(folder)) failed _
      or io.read(system.any_path(sheet)) failed _
      or (any io.read(sheet_path, _) returned bytes {
        sheet_path == system.any_path(sheet) and sheets.parse(bytes) fails _
      })
      or (fails :canceled and may_go_on returned false)
  }

  // **Rule 7.** A panic over one trap's file would lose every trap's report.
  claim never panics except [readings.rounded]

  files = session.open(system.any_path(folder)) catch e {
    fail if e.reason is :canceled { :canceled } else { :folder_unreadable("{e}") }
  }

  bytes = io.read(system.any_path(sheet)) catch e {
    fail if e.reason is :canceled { :canceled } else { :sheet_unreadable("{e}") }
  }

  var entries = sheets.parse(bytes) catch fault { fail :bad_sheet(fault) }
  spec on_sheet = entries
  recorded = files.recorded_traps()
  for done, trap in recorded {
    invariant on_sheet.entry_list().is_prefix_of(entries.entry_list())
    invariant every at in on_sheet.size..entries.size {
      entries.entry_list()[at].value.pressure is :unknown(:not_listed)
        and recorded.has(entries.entry_list()[at].key)
    }

    invariant every at in 0..done { entries.has(recorded[at]) }

    if not entries.has(trap) { entries[trap] = Entry { pressure: :unknown(:not_listed) } }
  }

  // The entries are now those of the sheet and of the recordings.
  prove every trap: Text {
    entries.has(trap) == (on_sheet.has(trap) or recorded.has(trap))
  }

  var found = List<Report>()
  for trap, entry in entries {
    invariant found.size + _rest.size() == entries.size
    invariant every at, report in found {
      report.trap == entries.entry_list()[at].key
        and reports.has_entry(report, entries.entry_list()[at].value)
    }

    (recording, log) = files.load(trap)
    found.push(reports.report(trap, entry, recording, log, settings))

    // A cancel makes reads fail, which mustn't be reported as the trap's fault.
    if not may_go_on() { fail :canceled }
  }

  // Each entry became a report. Without this step, the search for rule 7's proof is long.
  prove every trap: Text {
    found.any(report => report.trap == trap) == entries.has(trap)
  }

  prove has_just_the_traps(found, on_sheet, files.names)

  found
}

// Lets other tasks run, and returns false if the survey was canceled or is out of time.
fn may_go_on() -> Bool { tasks.yield_now() }

// Turns a survey's reports into a list of its leaking, blowing through and plugged traps.
//
// Plugged traps come first, and then those with an estimated loss, largest first. The rest follow,
// blowing through before leaking. Ties keep the reports' order.
export fn repair_list(found: [Report]) -> RepairList {
  // **Rule 11.**
  claim repairs.is_list_of(result, found)

  // **Rule 13.** Whichever settings the survey had, no fitter is sent to a trap that's valved off.
  claim every settings: Settings {
    if every report in found { reports.is_justified(report, settings) } {
      every repair in result.repairs {
        any report in found {
          report.trap == repair.trap and report.details.in_service != false
        }
      }
    }
  }

  // **Rule 17.** Nor is a cold pipe said to lose steam.
  claim every settings: Settings {
    if every report in found { reports.is_justified(report, settings) } {
      every repair in result.repairs {
        (repair.label is :plugged and repair.loss is none) or any report in found {
          report.trap == repair.trap
            and report.temperatures is some(temperatures)
            and report.saturation is some(saturation)
            and labels.may_hold_steam(temperatures.upstream, saturation, settings.margin)
        }
      }
    }
  }

  repairs.list(found)
}

// Returns the temperature of saturated steam in °C, at a pressure in bar gauge.
export fn saturation_at(pressure: LinePressure) -> Degrees {
  // It's the one in the reports, so **rule 5** holds of it.
  claim result == steam.saturation(pressure)

  steam.saturation(pressure)
}

// Whether the reports begin with the sheet's traps and their entries, and any others have no
// pressure.
spec fn follows_sheet(found: [Report], listed: Map<Text, Entry>) -> Bool {
  found.size >= listed.size
    and (every at, entry in listed.entry_list() {
      found[at].trap == entry.key and reports.has_entry(found[at], entry.value)
    })
    and every at in listed.size..found.size { found[at].pressure is none }
}

// Whether a trap has a report exactly when it's on the sheet or has a recording among `names`.
spec fn has_just_the_traps(found: [Report], listed: Map<Text, Entry>, names: [Text]) -> Bool {
  every trap: Text {
    found.any(report => report.trap == trap)
      == (listed.has(trap) or names.any(name => session.is_file_of(name, trap, :recording)))
  }
}

// Whether the report's sound and temperatures are from what was read for its own trap, and that was
// fit to give its label.
spec fn has_own_evidence(report: Report, files: Session, settings: Settings) -> Bool {
  any Session.load(loaded_from, trap) returned loaded {
    (recording, log) = loaded
    identical(loaded_from, files)
      and trap == report.trap
      and reports.has_duty_of(report, recording, settings)
      and reports.is_unreadable_if_dead(report.label, recording, settings)
      and reports.has_means_of(report, recording, log, settings)
      and reports.is_from_judged_part(report, recording, log, settings)
      and reports.is_steady_if_faulty(report.label, recording, log, settings)
  }
}
