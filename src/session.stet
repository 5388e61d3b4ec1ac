// Finds each trap's files in a session's folder, and reads them.
//
// **Rule 15.** Each file's size and modification time are noted when the session is opened. A
// change is then looked for at three moments, since each catches one that the other two would miss:
//
// 1. When the file is opened. Its name may lead to another take just then, and back to the first
//    one afterward. See `open_file` and `matched_when_opened`.
// 2. Across its reads. The open file may be written to, and no look-up will show that if its name
//    then goes to an untouched copy. See `fail_if_changed` and `held_still_while_read`.
// 3. Once both of the trap's files are read. An open file doesn't show that its name now leads to
//    another, and either may be replaced while the other is open. See `recheck` and
//    `matched_after_both_reads`.

import io
import system { FileTime }
import ./readings { LogFault, Logged }
import ./wav { AudioFault, Powers }

// The two files that a trap has.
pub table FileKind | extension: Str {
  recording        | "wav"
  log              | "csv"
}

// Why one of a trap's files wasn't used. `failed` has the system's message.
pub type FileFault = missing | ambiguous | failed(Text) | changed

pub FileFault is Shown {
  fn text(self) -> Text {
    match self {
      :missing => "is missing"
      :ambiguous => "is there twice, under names that differ only in case"
      :failed(message) => "couldn't be read ({message})"
      :changed => "changed during the survey"
    }
  }
}

// What came of reading one of a trap's files. `Fault` is what can be wrong with its contents.
pub type Loaded<T, Fault> = loaded(T) | bad_file(FileFault) | bad_contents(Fault)

pub type Recording = Loaded<Powers, AudioFault>
pub type Log = Loaded<List<Logged>, LogFault>

// The names of a folder's recordings and logs, by trap. A file is only ever opened by a name from
// the folder's listing, so a trap's name on the sheet can't lead out of the folder.
pub type Session {
  pub readonly folder: Path,
  pub readonly names: ProofOnly<List<Text>>,
  index: Index,
  // What each of those names led to when the session was opened.
  first_seen: Map<Text, Sighting>,
}
  claim is_index_of(@index, @names)

// The names of each trap's files of each kind. It has two of a kind if their extensions differ in
// case.
type Index = Map<(Text, FileKind), List<Text>>

// A file's size and modification time, or the system's message if it couldn't be looked up. Its
// inode is left out, since on a recorder's FAT card that can change while the file stays the same.
type Sighting = file(Int, FileTime) | nothing | failed(Text)

fn sighting(found: io.Stat?) -> Sighting {
  if found is some(stat) { :file(stat.size, stat.modified) } else { :nothing }
}

fn look_up(path: Path) -> Sighting {
  sighting(io.stat(path) catch e { return :failed("{e}") })
}

pub fn open(folder: Path) -> Session {
  claim if succeeds {
    result.folder == folder
      and any io.list_names(listed) returned names { listed == folder and names == result.names }
  }

  // **Rule 15.** What each file is later compared with is from a look-up of that file.
  claim if succeeds {
    every name, seen in result.first_seen {
      seen is :failed(_) or was_found(path_in(folder, name), seen)
    }
  }

  names = io.list_names(folder)
  var first_seen = Map<Text, Sighting>()
  for name in names {
    if trap_and_kind(name) is none { continue }
    first_seen[name] = look_up(path_in(folder, name))
  }

  Session { folder, names: proof_only(names), index: index_of(names), first_seen }
}

fn index_of(names: [Text]) -> Index {
  claim is_index_of(result, names)

  var index: Index = Map()
  for at, name in names {
    invariant is_index_of(index, names[..at])

    if trap_and_kind(name) is some(key) { index.get_or_insert(key, []).push(name) }
  }

  index
}

fn trap_and_kind(name: Str) -> (Text, FileKind)? {
  claim every trap: Text {
    every kind: FileKind { (result == (trap, kind)) == is_file_of(name, trap, kind) }
  }

  // A Mac leaves a ._T1.wav beside each file on a recorder's card.
  if name.starts_with("._") { return none }
  (trap, after_dot) = name.cut_last('.')
  ending = try after_dot
  (trap, try FileKind.all.first_where(kind => ending.equals_no_case_ascii(kind.extension)))
}

// Returns the traps that have a recording, sorted by their files' names.
pub fn Session.recorded_traps(self) -> List<Text> {
  claim every trap: Text {
    result.has(trap) == any name in @names { is_file_of(name, trap, :recording) }
  }

  @index.keys().filter_map(((trap, kind)) => if kind == :recording { some(trap) } else { none })
}

// Returns the trap's recording and its log. Each is refused if it has changed since the session was
// opened.
pub fn Session.load(self, trap: Str) -> (Recording, Log) {
  // **Rule 15.** A file is only used if it's as it was at first, when it's looked up after both
  // were read.
  claim before look_up(_) { Session.recording returned _ and Session.log returned _ }
  claim if result.0 is :loaded(_) { @matched_after_both_reads(trap, :recording) }
  claim if result.1 is :loaded(_) { @matched_after_both_reads(trap, :log) }

  // **Rules 6 and 7.** Each is what was read for this trap, unless its own recheck refused it.
  claim any Session.recording(files, heard) returned recording {
    identical(files, self)
      and heard == trap
      and (identical(result.0, recording)
        or (result.0 is :bad_file(_) and Session.recheck(_, trap, :recording) returned some(_)))
  }

  claim any Session.log(files, logged) returned log {
    identical(files, self)
      and logged == trap
      and (identical(result.1, log)
        or (result.1 is :bad_file(_) and Session.recheck(_, trap, :log) returned some(_)))
  }

  var recording = @recording(trap), log = @log(trap)

  // A change outranks a file's other faults, which it may have caused.
  if @recheck(trap, :recording) is some(fault) { recording = :bad_file(fault) }
  if @recheck(trap, :log) is some(fault) { log = :bad_file(fault) }
  (recording, log)
}

fn Session.recording(self, trap: Str) -> Recording {
  // **Rule 6.** The sound is from the trap's own file, and is only used if that didn't change.
  claim if result is :loaded(_) { @has_one_file(trap, :recording) }
  claim if result is :loaded(_) {
    @matched_when_opened(trap, :recording) and @held_still_while_read(trap, :recording)
  }

  claim if result is :loaded(powers) {
    any wav.window_powers(file) returned measured {
      identical(measured, powers) and @is_own_file(file.name, trap, :recording)
    }
  }

  // **Rule 7.** It's only refused for a fault of its own.
  claim if result is not :loaded(_) {
    @is_refused_at_opening(trap, :recording) or io.File.fail_if_changed failed _
  }

  file = @open_file(trap, :recording) catch fault { return :bad_file(fault) }
  {
    :loaded(file.fail_if_changed(() => wav.window_powers(file)))
  } catch e {
    match e {
      AudioFault(fault) => :bad_contents(fault)
      io.Error(error) => :bad_file(fault_of(error))
    }
  }
}

fn Session.log(self, trap: Str) -> Log {
  // **Rule 6.** The readings are from the trap's own file, and are only used if that didn't change.
  claim if result is :loaded(_) { @has_one_file(trap, :log) }
  claim if result is :loaded(_) {
    @matched_when_opened(trap, :log) and @held_still_while_read(trap, :log)
  }

  claim if result is :loaded(rows) {
    any io.File.read_all(file, _) returned bytes {
      readings.parse_log(bytes) returns parsed
        and identical(parsed, rows)
        and @is_own_file(file.name, trap, :log)
    }
  }

  // **Rule 7.** It's only refused for a fault of its own.
  claim if result is not :loaded(_) {
    @is_refused_at_opening(trap, :log)
      or io.File.fail_if_changed failed _
      or readings.parse_log failed _
  }

  file = @open_file(trap, :log) catch fault { return :bad_file(fault) }

  // Unlike `io.read`, this refuses a pipe, which could hold up the whole survey.
  bytes = file.fail_if_changed(() => file.read_all()) catch error {
    return :bad_file(fault_of(error))
  }

  :loaded(readings.parse_log(bytes) catch fault { return :bad_contents(fault) })
}

// Returns the name of the trap's only file of this kind.
fn Session.only_name(self, trap: Str, kind: FileKind) -> Str fails FileFault {
  claim succeeds == @has_one_file(trap, kind)
  claim if succeeds {
    any name in @names { name == result and is_file_of(name, trap, kind) }
  }

  names = @index.get((trap, kind)) else fail :missing
  [name] = names else fail :ambiguous
  name
}

fn Session.open_file(self, trap: Str, kind: FileKind) -> io.File fails FileFault {
  name = @only_name(trap, kind)
  file = io.open(path_in(@folder, name)) catch error { fail fault_of(error) }
  stat = file.stat() catch error { fail fault_of(error) }
  if @compare(name, sighting(stat)) is some(fault) { fail fault }
  file
}

// Looks the trap's file up again, if it has just one.
fn Session.recheck(self, trap: Str, kind: FileKind) -> FileFault? {
  claim (result is none) == (not @has_one_file(trap, kind) or @matched_after_both_reads(trap, kind))

  name = @only_name(trap, kind) catch _ { return none }
  @compare(name, look_up(path_in(@folder, name)))
}

// Returns none if the name leads to what it did when the session was opened.
fn Session.compare(self, name: Str, now: Sighting) -> FileFault? {
  match (@first_seen.get(name), now) {
    (some(:failed(message)), _) | (_, :failed(message)) => :failed(message)
    (first, _) => if first == now { none } else { :changed }
  }
}

fn fault_of(error: io.Error) -> FileFault {
  if error.reason is :changed { :changed } else { :failed("{error}") }
}

fn path_in(folder: Path, name: Str) -> Path { "{folder}/{name}" }

// Whether `name` is TRAP.wav or TRAP.csv, as `kind` says, with its extension in any case, and isn't
// a Mac's ._ file.
pub spec fn is_file_of(name: [u8], trap: [u8], kind: FileKind) -> Bool {
  extension = if kind == :recording { "wav" } else { "csv" }
  name.size == trap.size + 1 + extension.size
    and name[..trap.size] == trap
    and name[trap.size] == '.'
    and name[trap.size + 1..].equals_no_case_ascii(extension)
    and not name.starts_with("._")
}

spec fn Session.has_one_file(self, trap: Str, kind: FileKind) -> Bool {
  @names.count(name => is_file_of(name, trap, kind)) == 1
}

// Whether `path` is that of the trap's only file of this kind.
spec fn Session.is_own_file(self, path: Str, trap: Str, kind: FileKind) -> Bool {
  @has_one_file(trap, kind) and any name in @names {
    is_file_of(name, trap, kind) and path == path_in(@folder, name).display()
  }
}

spec fn Session.is_refused_at_opening(self, trap: Str, kind: FileKind) -> Bool {
  not @has_one_file(trap, kind) or io.open failed _ or not @matched_when_opened(trap, kind)
}

// Whether the file that was opened for the trap was as first seen.
spec fn Session.matched_when_opened(self, trap: Str, kind: FileKind) -> Bool {
  any name in @names {
    is_file_of(name, trap, kind) and any io.File.stat(file) returned stat {
      file.name == path_in(@folder, name).display()
        and @first_seen.get(name) == some(Sighting.file(stat.size, stat.modified))
    }
  }
}

// Whether the trap's file was watched while it was read, and no change was seen.
spec fn Session.held_still_while_read(self, trap: Str, kind: FileKind) -> Bool {
  io.File.fail_if_changed never failed
    and any io.File.fail_if_changed(file, _) returned _ { @is_own_file(file.name, trap, kind) }
}

// Whether a look-up of the trap's file found it as first seen. `load` claims when that's made.
spec fn Session.matched_after_both_reads(self, trap: Str, kind: FileKind) -> Bool {
  any name in @names {
    is_file_of(name, trap, kind)
      and @first_seen.get(name) is some(first)
      and was_found(path_in(@folder, name), first)
  }
}

// Whether a look-up of `path` found what `seen` says.
spec fn was_found(path: Path, seen: Sighting) -> Bool {
  any io.stat(looked_up) returned found {
    looked_up == path and match seen {
      :file(size, modified) =>
        found is some(stat) and stat.size == size and stat.modified == modified
      :nothing => found is none
      :failed(_) => false
    }
  }
}

// Whether `index` has just the names of traps' files, each under its own trap and kind.
spec fn is_index_of(index: Index, names: [Text]) -> Bool {
  every trap: Text {
    every kind: FileKind {
      own = names.filter(name => is_file_of(name, trap, kind))
      if index.get((trap, kind)) is some(listed) {
        listed == own and own.size > 0
      } else {
        own.size == 0
      }
    }
  }
}
