// Finds each trap's files in a session's folder, and reads them.

import io
import ./labels { FileFault }
import ./readings { Logged }
import ./reports { Loaded }
import ./wav { AudioFault, Powers }

// The names of a folder's recordings and logs, by trap. A file is only ever opened by a name from
// the folder's listing, so a trap's name on the sheet can't lead out of the folder.
pub type Session {
  pub readonly folder: Path,
  pub readonly names: ProofOnly<List<Text>>,
  recordings: Map<Text, List<Text>>,
  logs: Map<Text, List<Text>>,
}
  claim is_index_of(@recordings, @names, "wav") and is_index_of(@logs, @names, "csv")

pub fn open(folder: Path) -> Session {
  claim if succeeds {
    result.folder == folder
      and any io.list_names(listed) returned names { listed == folder and names == result.names }
  }

  names = io.list_names(folder)
  Session {
    folder,
    names: proof_only(names),
    recordings: by_trap(names, "wav"),
    logs: by_trap(names, "csv"),
  }
}

fn by_trap(names: [Text], extension: Str) -> Map<Text, List<Text>> {
  proved require extension == "wav" or extension == "csv"

  claim is_index_of(result, names, extension)

  var found = Map<Text, List<Text>>()
  for at, name in names {
    invariant is_index_of(found, names[..at], extension)

    if trap_of(name, extension) is some(trap) { found.get_or_insert(trap, []).push(name) }
  }

  found
}

fn trap_of(name: Str, extension: Str) -> Str? {
  proved require extension == "wav" or extension == "csv"

  claim every trap: Text { (result == trap) == is_file_of(name, trap, extension) }

  // A Mac leaves a ._T1.wav beside each file on a recorder's card.
  if name.starts_with("._") { return none }
  (trap, ending) = name.cut_last('.')
  if (try ending).equals_no_case_ascii(extension) { trap } else { none }
}

// Returns the traps that have a recording, sorted by their files' names.
pub fn Session.recorded_traps(self) -> List<Text> {
  claim every trap: Text {
    result.has(trap) == any name in @names { is_file_of(name, trap, "wav") }
  }

  @recordings.keys()
}

pub fn Session.recording(self, trap: Str) -> Loaded<Powers> {
  // **Rule 6.** The sound is from the trap's own file, and is only used if that didn't change.
  claim if result is :loaded(powers) {
    @was_unchanged(trap, "wav") and any wav.window_powers(file) returned measured {
      identical(measured, powers) and @is_own_file(file.name, trap, "wav")
    }
  }

  // **Rule 7.** It's only refused for a fault of its own.
  claim if result is :failed(_) {
    not @has_one_file(trap, "wav") or io.open failed _ or io.File.fail_if_changed failed _
  }

  path = @path_of(trap, @recordings) catch fault { return :failed(:recording_file(fault)) }
  {
    file = io.open(path)
    :loaded(file.fail_if_changed(() => wav.window_powers(file)))
  } catch e {
    match e {
      AudioFault(fault) => :failed(:recording(fault))
      io.Error(error) => :failed(:recording_file(:failed("{error}")))
    }
  }
}

pub fn Session.log(self, trap: Str) -> Loaded<List<Logged>> {
  // **Rule 6.** The readings are from the trap's own file, and are only used if that didn't change.
  claim if result is :loaded(rows) {
    @was_unchanged(trap, "csv") and any io.File.read_all(file, _) returned bytes {
      readings.parse_log(bytes) returns parsed
        and identical(parsed, rows)
        and @is_own_file(file.name, trap, "csv")
    }
  }

  // **Rule 7.** It's only refused for a fault of its own.
  claim if result is :failed(_) {
    not @has_one_file(trap, "csv")
      or io.open failed _
      or io.File.fail_if_changed failed _
      or readings.parse_log failed _
  }

  path = @path_of(trap, @logs) catch fault { return :failed(:log_file(fault)) }
  bytes = read_regular_file(path) catch error { return :failed(:log_file(:failed("{error}"))) }
  :loaded(readings.parse_log(bytes) catch fault { return :failed(:log(fault)) })
}

fn Session.path_of(self, trap: Str, files: Map<Text, List<Text>>) -> Path {
  names = files.get(trap) else fail FileFault.missing
  [name] = names else fail FileFault.ambiguous
  @path_to(name)
}

fn Session.path_to(self, name: Str) -> Path { "{@folder}/{name}" }

// Unlike `io.read`, this refuses a pipe, which could hold up the whole survey.
fn read_regular_file(path: Path) -> List<u8> {
  file = io.open(path)
  file.fail_if_changed(() => file.read_all())
}

// Whether `name` is TRAP.EXTENSION, with its extension in any case, and isn't a Mac's ._ file.
pub spec fn is_file_of(name: [u8], trap: [u8], extension: [u8]) -> Bool {
  name.size == trap.size + 1 + extension.size
    and name[..trap.size] == trap
    and name[trap.size] == '.'
    and name[trap.size + 1..].equals_no_case_ascii(extension)
    and not name.starts_with("._")
}

spec fn Session.has_one_file(self, trap: Str, extension: Str) -> Bool {
  @names.count(name => is_file_of(name, trap, extension)) == 1
}

// Whether `path` is that of the trap's only file with this extension.
spec fn Session.is_own_file(self, path: Str, trap: Str, extension: Str) -> Bool {
  @has_one_file(trap, extension) and any name in @names {
    is_file_of(name, trap, extension) and path == @path_to(name).display()
  }
}

// Whether the trap's file was watched for changes, and none was seen.
spec fn Session.was_unchanged(self, trap: Str, extension: Str) -> Bool {
  io.File.fail_if_changed never failed
    and any io.File.fail_if_changed(file, _) returned _ { @is_own_file(file.name, trap, extension) }
}

// Whether `files` has just the names with this extension, each under its own trap.
spec fn is_index_of(files: Map<Text, List<Text>>, names: [Text], extension: Str) -> Bool {
  every trap: Text {
    own = names.filter(name => is_file_of(name, trap, extension))
    if files.get(trap) is some(listed) { listed == own and own.size > 0 } else { own.size == 0 }
  }
}
