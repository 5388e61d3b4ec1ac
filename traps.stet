// Labels steam traps from a survey's ultrasonic recordings, pipe temperatures and line pressures.

import io
import system
import tasks
import ./src/pressures
import ./src/reports { Report, Settings }
import ./src/session
import ./src/sheet { SheetFault }
import ./src/steam { Degrees, LinePressure }
import ./src/wav

// Why a survey gave no reports. A problem with one trap only makes that trap unreadable.
pub type SurveyError =
  // The folder couldn't be listed. This has the system's message.
  | folder_unreadable(Text)
  // The sheet couldn't be read. This has the system's message.
  | sheet_unreadable(Text)
  | bad_sheet(SheetFault)
  | canceled

pub SurveyError is Shown {
  fn text(self) -> Text {
    match self {
      :folder_unreadable(message) => "the session's folder couldn't be read ({message})"
      :sheet_unreadable(message) => "the pressure sheet couldn't be read ({message})"
      :bad_sheet(fault) => "the pressure sheet {fault}"
      :canceled => "the survey was canceled"
    }
  }
}

// A recording's samples are only ever read while its file is watched for changes.
claim before wav.window_powers(_) inside io.File.fail_if_changed { true }

// Labels the traps of one session. `folder` has a TRAP.wav and a TRAP.csv for each, and `sheet` is
// the path of a CSV file with the columns trap and pressure_barg.
//
// Returns a report for each trap on the sheet, in its order, and then one for each recording that
// isn't on it.
export fn survey(folder: Str, sheet: Str, settings: Settings) waits -> List<Report>
    fails SurveyError {
  claim if succeeds {
    every report in result { reports.is_justified(report, settings.margin) }
  }

  // **Rule 7.** No trap is listed twice.
  claim if succeeds {
    every i in 0..result.size {
      every j in 0..i { result[i].trap != result[j].trap }
    }
  }

  files = session.open(system.any_path(folder)) catch e {
    fail if e.reason is :canceled { :canceled } else { :folder_unreadable("{e}") }
  }

  bytes = io.read(system.any_path(sheet)) catch e {
    fail if e.reason is :canceled { :canceled } else { :sheet_unreadable("{e}") }
  }

  var entries = pressures.parse(bytes) catch fault { fail :bad_sheet(fault) }
  for trap in files.recorded_traps() {
    if not entries.has(trap) { entries[trap] = :unknown(:not_listed) }
  }

  var found = List<Report>()
  for trap, entry in entries {
    found.push(reports.report(trap, entry, files.recording(trap), files.log(trap), settings))

    // A cancel makes reads fail, which mustn't be reported as the trap's fault.
    if not tasks.yield_now() { fail :canceled }
  }

  found
}

// Returns the temperature of saturated steam in °C, at a pressure in bar gauge.
export fn saturation_at(pressure: LinePressure) -> Degrees { steam.saturation(pressure) }
