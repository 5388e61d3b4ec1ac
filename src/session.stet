// Finds each trap's files in a session's folder, and reads them.

import io
import system { FileTime }
import ./labels { FileFault }
import ./readings { Logged }
import ./reports { Loaded }
import ./wav { AudioFault, Powers }

// The names of a folder's recordings and logs, by trap. A file is only ever opened by a name from
// the folder's listing, so a trap's name on the sheet can't lead out of the folder.
pub type Session {
  pub readonly folder: Path,
  pub readonly names: ProofOnly<List<Text>>,
  recordings: Map<Text, List<Text>>,
  logs: Map<Text, List<Text>>,
  // What each of those names led to when the session was opened.
  first_seen: Map<Text, Sighting>,
}
  claim is_index_of(@recordings, @names, "wav") and is_index_of(@logs, @names, "csv")

// A file's size and modification time, or the system's message if it couldn't be looked up. Its
// inode is left out, since on a recorder's FAT card that can change while the file stays the same.
type Sighting = file(Int, FileTime) | nothing | failed(Text)

fn sighting(found: io.Stat?) -> Sighting {
  if found is some(stat) { :file(stat.size, stat.modified) } else { :nothing }
}

fn look_up(path: Path) -> Sighting {
  sighting(io.stat(path) catch e { return :failed("{e}") })
}

pub fn open(folder: Path) -> Session {
  claim if succeeds {
    result.folder == folder
      and any io.list_names(listed) returned names { listed == folder and names == result.names }
  }

  // **Rule 15.** What each file is later compared with is from a look-up of that file.
  claim if succeeds {
    every name, seen in result.first_seen {
      seen is :failed(_) or was_found(path_in(folder, name), seen)
    }
  }

  names = io.list_names(folder)
  var first_seen = Map<Text, Sighting>()
  for name in names {
    invariant every earlier, seen in first_seen {
      seen is :failed(_) or was_found(path_in(folder, earlier), seen)
    }

    if trap_of(name, "wav") is none and trap_of(name, "csv") is none { continue }
    first_seen[name] = look_up(path_in(folder, name))
  }

  Session {
    folder,
    names: proof_only(names),
    recordings: by_trap(names, "wav"),
    logs: by_trap(names, "csv"),
    first_seen,
  }
}

fn by_trap(names: [Text], extension: Str) -> Map<Text, List<Text>> {
  proved require extension == "wav" or extension == "csv"

  claim is_index_of(result, names, extension)

  var found = Map<Text, List<Text>>()
  for at, name in names {
    invariant is_index_of(found, names[..at], extension)

    if trap_of(name, extension) is some(trap) { found.get_or_insert(trap, []).push(name) }
  }

  found
}

fn trap_of(name: Str, extension: Str) -> Str? {
  proved require extension == "wav" or extension == "csv"

  claim every trap: Text { (result == trap) == is_file_of(name, trap, extension) }

  // A Mac leaves a ._T1.wav beside each file on a recorder's card.
  if name.starts_with("._") { return none }
  (trap, ending) = name.cut_last('.')
  if (try ending).equals_no_case_ascii(extension) { trap } else { none }
}

// Returns the traps that have a recording, sorted by their files' names.
pub fn Session.recorded_traps(self) -> List<Text> {
  claim every trap: Text {
    result.has(trap) == any name in @names { is_file_of(name, trap, "wav") }
  }

  @recordings.keys()
}

// Returns the trap's recording and its log. Each is refused if it has changed since the session was
// opened.
pub fn Session.load(self, trap: Str) -> (Loaded<Powers>, Loaded<List<Logged>>) {
  // **Rule 15.** A file is only used if it's as it was at first, when it's looked up after both
  // were read.
  claim before look_up(_) { Session.recording returned _ and Session.log returned _ }
  claim if result.0 is :loaded(_) { @is_as_first_seen(trap, "wav") }
  claim if result.1 is :loaded(_) { @is_as_first_seen(trap, "csv") }

  // **Rules 6 and 7.** Each is what was read for this trap, unless its own recheck refused it.
  claim any Session.recording(files, heard) returned recording {
    identical(files, self)
      and heard == trap
      and (identical(result.0, recording)
        or (result.0 is :failed(_) and Session.recheck(_, trap, "wav") returned some(_)))
  }

  claim any Session.log(files, logged) returned log {
    identical(files, self)
      and logged == trap
      and (identical(result.1, log)
        or (result.1 is :failed(_) and Session.recheck(_, trap, "csv") returned some(_)))
  }

  var recording = @recording(trap), log = @log(trap)

  // This waits until both are read, since either may be replaced while the other is open. A change
  // outranks a file's other faults, which it may have caused.
  if @recheck(trap, "wav") is some(fault) { recording = :failed(:recording_file(fault)) }
  if @recheck(trap, "csv") is some(fault) { log = :failed(:log_file(fault)) }
  (recording, log)
}

fn Session.recording(self, trap: Str) -> Loaded<Powers> {
  // **Rule 6.** The sound is from the trap's own file, and is only used if that didn't change.
  claim if result is :loaded(_) { @has_one_file(trap, "wav") }
  claim if result is :loaded(powers) {
    @was_unchanged(trap, "wav") and any wav.window_powers(file) returned measured {
      identical(measured, powers) and @is_own_file(file.name, trap, "wav")
    }
  }

  // **Rule 7.** It's only refused for a fault of its own.
  claim if result is :failed(_) {
    @is_refused_at_opening(trap, "wav") or io.File.fail_if_changed failed _
  }

  file = @open_file(trap, @recordings) catch fault { return :failed(:recording_file(fault)) }
  {
    :loaded(file.fail_if_changed(() => wav.window_powers(file)))
  } catch e {
    match e {
      AudioFault(fault) => :failed(:recording(fault))
      io.Error(error) => :failed(:recording_file(fault_of(error)))
    }
  }
}

fn Session.log(self, trap: Str) -> Loaded<List<Logged>> {
  // **Rule 6.** The readings are from the trap's own file, and are only used if that didn't change.
  claim if result is :loaded(_) { @has_one_file(trap, "csv") }
  claim if result is :loaded(rows) {
    @was_unchanged(trap, "csv") and any io.File.read_all(file, _) returned bytes {
      readings.parse_log(bytes) returns parsed
        and identical(parsed, rows)
        and @is_own_file(file.name, trap, "csv")
    }
  }

  // **Rule 7.** It's only refused for a fault of its own.
  claim if result is :failed(_) {
    @is_refused_at_opening(trap, "csv")
      or io.File.fail_if_changed failed _
      or readings.parse_log failed _
  }

  file = @open_file(trap, @logs) catch fault { return :failed(:log_file(fault)) }

  // Unlike `io.read`, this refuses a pipe, which could hold up the whole survey.
  bytes = file.fail_if_changed(() => file.read_all()) catch error {
    return :failed(:log_file(fault_of(error)))
  }

  :loaded(readings.parse_log(bytes) catch fault { return :failed(:log(fault)) })
}

fn Session.open_file(self, trap: Str, files: Map<Text, List<Text>>) -> io.File fails FileFault {
  names = files.get(trap) else fail :missing
  [name] = names else fail :ambiguous
  file = io.open(path_in(@folder, name)) catch error { fail fault_of(error) }

  // The name may lead to another file now, and back to the first by the time that it's rechecked.
  stat = file.stat() catch error { fail fault_of(error) }
  if @compare(name, sighting(stat)) is some(fault) { fail fault }
  file
}

// Looks the trap's file up again, if it has just one.
fn Session.recheck(self, trap: Str, extension: Str) -> FileFault? {
  proved require extension == "wav" or extension == "csv"

  claim (result is none)
    == (not @has_one_file(trap, extension) or @is_as_first_seen(trap, extension))

  files = if extension == "wav" { @recordings } else { @logs }
  [name] = try files.get(trap) else return none
  @compare(name, look_up(path_in(@folder, name)))
}

// Returns none if the name leads to what it did when the session was opened.
fn Session.compare(self, name: Str, now: Sighting) -> FileFault? {
  match (@first_seen.get(name), now) {
    (some(:failed(message)), _) | (_, :failed(message)) => :failed(message)
    (first, _) => if first == now { none } else { :changed }
  }
}

fn fault_of(error: io.Error) -> FileFault {
  if error.reason is :changed { :changed } else { :failed("{error}") }
}

fn path_in(folder: Path, name: Str) -> Path { "{folder}/{name}" }

// Whether `name` is TRAP.EXTENSION, with its extension in any case, and isn't a Mac's ._ file.
pub spec fn is_file_of(name: [u8], trap: [u8], extension: [u8]) -> Bool {
  name.size == trap.size + 1 + extension.size
    and name[..trap.size] == trap
    and name[trap.size] == '.'
    and name[trap.size + 1..].equals_no_case_ascii(extension)
    and not name.starts_with("._")
}

spec fn Session.has_one_file(self, trap: Str, extension: Str) -> Bool {
  @names.count(name => is_file_of(name, trap, extension)) == 1
}

// Whether `path` is that of the trap's only file with this extension.
spec fn Session.is_own_file(self, path: Str, trap: Str, extension: Str) -> Bool {
  @has_one_file(trap, extension) and any name in @names {
    is_file_of(name, trap, extension) and path == path_in(@folder, name).display()
  }
}

// Whether the file that was opened for the trap was as first seen, and no change was seen while it
// was read.
spec fn Session.was_unchanged(self, trap: Str, extension: Str) -> Bool {
  io.File.fail_if_changed never failed
    and any io.File.fail_if_changed(file, _) returned _ { @is_own_file(file.name, trap, extension) }
    and @opened_as_first_seen(trap, extension)
}

spec fn Session.opened_as_first_seen(self, trap: Str, extension: Str) -> Bool {
  any name in @names {
    is_file_of(name, trap, extension) and any io.File.stat(file) returned stat {
      file.name == path_in(@folder, name).display()
        and @first_seen.get(name) == some(Sighting.file(stat.size, stat.modified))
    }
  }
}

spec fn Session.is_refused_at_opening(self, trap: Str, extension: Str) -> Bool {
  not @has_one_file(trap, extension)
    or io.open failed _
    or not @opened_as_first_seen(trap, extension)
}

spec fn Session.is_as_first_seen(self, trap: Str, extension: Str) -> Bool {
  any name in @names {
    is_file_of(name, trap, extension)
      and @first_seen.get(name) is some(first)
      and was_found(path_in(@folder, name), first)
  }
}

// Whether a look-up of `path` found what `seen` says.
spec fn was_found(path: Path, seen: Sighting) -> Bool {
  any io.stat(looked_up) returned found {
    looked_up == path and match seen {
      :file(size, modified) =>
        found is some(stat) and stat.size == size and stat.modified == modified
      :nothing => found is none
      :failed(_) => false
    }
  }
}

// Whether `files` has just the names with this extension, each under its own trap.
spec fn is_index_of(files: Map<Text, List<Text>>, names: [Text], extension: Str) -> Bool {
  every trap: Text {
    own = names.filter(name => is_file_of(name, trap, extension))
    if files.get(trap) is some(listed) { listed == own and own.size > 0 } else { own.size == 0 }
  }
}
