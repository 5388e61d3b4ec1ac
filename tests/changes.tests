// Files that change while a survey runs.

import file_details
import io
import system { FakeDisk }
import tasks
import /src/disks { EventfulDisk }
import /src/labels { Label }
import /src/recorder
import /src/reports { Report }
import /src/settings { Settings }
import /src/steam { Degrees, LinePressure }
import ./helpers {
  continuous, hot_rows, log_of, names_and_labels, record, save_files, save_sheet, sheet_at,
  surveyed, usual,
}

with Fs, Disk, FileInfo, FileControl = FakeDisk.new()

// Surveys the folder on a disk whose reads take a second each. `meddle` runs meanwhile, from
// halfway through the first read.
fn survey_while(folder: Str, settings: Settings, meddle: fn() fails io.Error) -> List<Report> {
  (_, found) = tasks.all(
    () => {
      _ = tasks.sleep(500ms)
      meddle()
    },
    () => with Disk = EventfulDisk { event: :delay(1s) } { surveyed(settings, folder) },
  )
  found
}

// The reports of a survey that's meddled with partway through its first recording's samples.
fn reports_while(folder: Str, meddle: fn() fails io.Error) -> List<Report> {
  survey_while(folder, usual, () => {
    _ = tasks.sleep(100s)
    meddle()
  })
}

fn labels_while(folder: Str, meddle: fn() fails io.Error) -> List<Text> {
  reports_while(folder, meddle).map(report => "{report.label}")
}

const recording_changed = "unreadable: the recording changed during the survey"
const log_changed = "unreadable: the temperature log changed during the survey"

test "a file that's removed has changed, and its trap keeps its sound if that's the log" {
  for trap in ["T1", "T2"] { record(trap, continuous, 168, 165) }
  save_sheet(sheet_at(7, ["T1", "T2"]))
  (name, expected) = each(("T2.wav", recording_changed), ("T2.csv", log_changed))
  found = reports_while("day", () => io.remove("day/{name}"))
  expect names_and_labels(found) == ["T1 blowing through", "T2 {expected}"]
  expect found[1].duty == if name == "T2.csv" { found[0].duty } else { none }
}

test "a recording that's added isn't seen" {
  for trap in ["T1", "T2"] { record(trap, continuous, 168, 165) }
  io.remove("day/T2.wav")
  save_sheet(sheet_at(7, ["T1", "T2"]))
  found = reports_while("day", () => {
    for trap in ["T2", "T3"] {
      Fs.write_file("day/{trap}.wav", recorder.sketched(continuous))
    }
  })

  expect names_and_labels(found)
    == ["T1 blowing through", "T2 unreadable: the recording is missing"]
}

test "a change ranks as its file does, ahead of that file's other faults" {
  record("T1", continuous, 168, 165)
  save_files("T2", "noise", log_of(hot_rows))
  (in_service, name, expected): (Str, Str, Str) = each(
    ("", "T2.csv", "unreadable: the recording isn't a WAV file"),
    ("", "T2.wav", recording_changed),
    ("no", "T2.wav", "unreadable: it's out of service"),
  )
  save_sheet("trap,pressure_barg,in_service\nT1,7,\nT2,7,{in_service}\n")
  expect labels_while("day", () => Fs.write_file("day/{name}", "other words"))
    == ["blowing through", expected]
}

type Retake = both_renamed | recording_renamed | log_renamed | log_rewritten | notes_added

test "a trap isn't judged on one take's sound and another's temperatures" {
  record("T1", continuous.repeat(3), 168, 110)
  record("T2", continuous, 168, 110)
  record("T1", "###...".repeat(5), 168, 165, folder: "new")
  save_sheet(sheet_at(7, ["T1", "T2"]))
  (retake, expected): (Retake, Text) = each(
    (:both_renamed, recording_changed),
    (:recording_renamed, recording_changed),
    (:log_renamed, log_changed),
    (:log_rewritten, log_changed),
    (:notes_added, "leaking"),
  )
  found = labels_while("day", () => {
    if retake is :both_renamed | :recording_renamed { io.rename("new/T1.wav", "day/T1.wav") }
    if retake is :both_renamed | :log_renamed { io.rename("new/T1.csv", "day/T1.csv") }
    if retake is :log_rewritten { Fs.write_file("day/T1.csv", log_of("0,168.0,165.0\n")) }
    if retake is :notes_added { Fs.write_file("day/notes.txt", "T1 was repaired") }
  })

  expect found == [expected, "leaking"]
}

// What a session has for one trap, and the label that it gives if it's left alone.
data Take { sketch: Text, bar: LinePressure, upstream: Degrees, downstream: Degrees, label: Label }

type Trap = first | last

// Saves the folders "old" and "new", each with a take of both traps, and makes "day" a link to
// "old". Returns the reports of a survey of it that's left alone, and how many reads that took.
fn save_two_sessions(
  old_takes: [Take; 2],
  new_takes: [Take; 2],
  settings: Settings,
) -> (List<Report>, Size) {
  for (folder, takes) in [("old", old_takes), ("new", new_takes)] {
    var sheet = "trap,pressure_barg\n"
    for trap in Trap.all {
      Take { sketch, bar, upstream, downstream, .. } = takes[Int(trap)]
      record(trap.name, sketch, upstream, downstream, folder)
      sheet.add("{trap.name},{bar}\n")
    }

    save_sheet(sheet, folder)
    expect surveyed(settings, folder).map(report => report.label) == takes.map(saved => saved.label)
  }

  point_link("day", "old")
  earlier_reads = Disk.read_at_yielding.calls.size
  left_alone = survey_while("day", settings, () => {})
  expect left_alone.map(report => report.label) == old_takes.map(saved => saved.label)
  (left_alone, Disk.read_at_yielding.calls.size - earlier_reads)
}

fn point_link(link: Path, target: Path) {
  file_details.make_symlink(target, "new link")
  io.rename("new link", link)
}

const leak = Take { sketch: continuous, bar: 7, upstream: 168, downstream: 100, label: :leaking }

// The last trap leaks in both sessions, but its new files would blow through at its old pressure.
const at_low_pressure = [leak, Take { ..leak, bar: 1, upstream: 118 }]
const at_high_pressure = [leak, Take { ..leak, bar: 10, upstream: 125, downstream: 118 }]

test "a link that's pointed at another session doesn't give its files this one's pressures" {
  _ = save_two_sessions(at_low_pressure, at_high_pressure, usual)
  expect labels_while("day", () => point_link("day", "new"))
    == [recording_changed, recording_changed]
}

test "a folder that's swapped for another doesn't give its files this one's pressures" {
  _ = save_two_sessions(at_low_pressure, at_high_pressure, usual)
  expect labels_while("old", () => { _ = io.swap("old", "new") })
    == [recording_changed, recording_changed]
}

test "a log that's replaced before its trap's turn makes just that trap unreadable" {
  _ = save_two_sessions(at_low_pressure, at_high_pressure, usual)
  expect labels_while("old", () => io.rename("new/last.csv", "old/last.csv"))
    == ["leaking", log_changed]
}

type TrapFile = recording | log

type Change =
  | rewrite(Trap, TrapFile)
  | cut(Trap, TrapFile)
  | rename_over(Trap, TrapFile)
  | exchange(Trap, TrapFile)
  | swap_folders
  | repoint_link

// These are short, so that a change can be tried at every read. No mix of the two takes has
// either's evidence.
const short_leaks = [Take { ..leak, sketch: "#", downstream: 110 }; 2]
const short_plugs = [Take { sketch: ".", bar: 7, upstream: 40, downstream: 25, label: :plugged }; 2]
const one_second = Settings { ..usual, min_length: 1 }

fn name_of(trap: Trap, file: TrapFile) -> Text {
  "{trap.name}.{if file == :recording { "wav" } else { "csv" }}"
}

// Each of the last three is undone by making it again, which brings the old times back.
fn make(change: Change) {
  match change {
    :rewrite(trap, file) =>
      Fs.write_file("old/{name_of(trap, file)}", io.read("new/{name_of(trap, file)}"))
    :cut(trap, file) => io.open_to_write("old/{name_of(trap, file)}").resize(20)
    :rename_over(trap, file) =>
      io.save("old/{name_of(trap, file)}", io.read("new/{name_of(trap, file)}"))
    :exchange(trap, file) => {
      _ = io.swap("old/{name_of(trap, file)}", "new/{name_of(trap, file)}")
    }
    :swap_folders => { _ = io.swap("old", "new") }
    :repoint_link => point_link("day", if io.is_same_file("day", "old") { "new" } else { "old" })
  }
}

fn Change.touches(self, trap: Trap, file: TrapFile) -> Bool {
  match self {
    :rewrite(its_trap, its_file)
      | :cut(its_trap, its_file)
      | :rename_over(its_trap, its_file)
      | :exchange(its_trap, its_file) => (its_trap, its_file) == (trap, file)
    :swap_folders | :repoint_link => true
  }
}

test "a change at any read spoils just the traps that it touches and that aren't yet read" {
  (left_alone, read_count) = save_two_sessions(short_leaks, short_plugs, one_second)
  reads_done = each(0..read_count)
  target = (each(Trap.all), each(TrapFile.all))
  change: Change = each(
    :rewrite(target.0, target.1),
    :cut(target.0, target.1),
    :rename_over(target.0, target.1),
    :swap_folders,
    :repoint_link,
  )
  found = survey_while("day", one_second, () => {
    _ = tasks.sleep(1s * reads_done)
    make(change)
  })

  for at, trap in Trap.all {
    is_read = reads_done >= read_count / 2 * (at + 1)
    if not is_read and change.touches(trap, :recording) {
      expect "{found[at].label}" == recording_changed and found[at].duty is none
    } else if not is_read and change.touches(trap, :log) {
      expect "{found[at].label}" == log_changed and found[at].temperatures is none
    } else {
      expect found[at] == left_alone[at]
    }
  }
}

test "whatever is changed or put back, a trap is only judged on the files that it began with" (
  changes: List<(u8, Change)>,
) {
  (left_alone, _) = save_two_sessions(short_leaks, short_plugs, one_second)
  found = survey_while("day", one_second, () => {
    for (wait, change) in changes {
      _ = tasks.sleep(1s * (wait % 16))
      make(change)
    }
  })

  for at, trap in Trap.all {
    expect found[at] == left_alone[at]
      or ("{found[at].label}" == recording_changed
        and changes.any(((_, change)) => change.touches(trap, :recording)))
      or ("{found[at].label}" == log_changed
        and changes.any(((_, change)) => change.touches(trap, :log)))
  }
}

test "another take isn't used, even if it's only in place while its file is opened" {
  (left_alone, read_count) = save_two_sessions(short_leaks, short_plugs, one_second)
  change: Change = each(:exchange(:last, each(TrapFile.all)), :repoint_link)
  reads_done = each(0..read_count - 1)
  found = survey_while("day", one_second, () => {
    _ = tasks.sleep(1s * reads_done)
    make(change)
    _ = tasks.sleep(1s)
    make(change)
  })

  for at, report in found {
    expect report == left_alone[at] or [recording_changed, log_changed].has("{report.label}")
  }
}
