// Finds each trap's files in a session's folder, and reads them.

import io
import ./labels { FileFault }
import ./readings { Logged }
import ./reports { Loaded }
import ./wav { AudioFault, Powers }

// The names of a folder's recordings and logs, by trap. A file is only ever opened by a name from
// the folder's listing, so a trap's name on the sheet can't lead out of the folder.
pub type Session { folder: Path, recordings: Map<Text, List<Text>>, logs: Map<Text, List<Text>> }

pub fn open(folder: Path) -> Session {
  names = io.list_names(folder)
  Session { folder, recordings: by_trap(names, "wav"), logs: by_trap(names, "csv") }
}

fn by_trap(names: [Text], extension: Str) -> Map<Text, List<Text>> {
  var found = Map<Text, List<Text>>()

  // A Mac leaves a ._T1.wav beside each file on a recorder's card.
  for name in names.filter(name => not name.starts_with("._")) {
    if name.cut_last('.') is (trap, some(ending)) and ending.equals_no_case_ascii(extension) {
      found.get_or_insert(trap, []).push(name)
    }
  }

  found
}

// Returns the traps that have a recording, sorted by their files' names.
pub fn Session.recorded_traps(self) -> List<Text> { @recordings.keys() }

pub fn Session.recording(self, trap: Str) -> Loaded<Powers> {
  path = @path_of(trap, @recordings) catch fault { return :failed(:recording_file(fault)) }
  {
    file = io.open(path)
    :loaded(file.fail_if_changed(() => wav.window_powers(file)))
  } catch e {
    match e {
      AudioFault(fault) => :failed(:recording(fault))
      io.Error(error) => :failed(:recording_file(:failed("{error}")))
    }
  }
}

pub fn Session.log(self, trap: Str) -> Loaded<List<Logged>> {
  path = @path_of(trap, @logs) catch fault { return :failed(:log_file(fault)) }
  bytes = read_regular_file(path) catch error { return :failed(:log_file(:failed("{error}"))) }
  :loaded(readings.parse_log(bytes) catch fault { return :failed(:log(fault)) })
}

fn Session.path_of(self, trap: Str, files: Map<Text, List<Text>>) -> Path {
  names = files.get(trap) else fail FileFault.missing
  [name] = names else fail FileFault.ambiguous
  "{@folder}/{name}"
}

// Unlike `io.read`, this refuses a pipe, which could hold up the whole survey.
fn read_regular_file(path: Path) -> List<u8> {
  file = io.open(path)
  file.fail_if_changed(() => file.read_all())
}
