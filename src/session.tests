import file_details
import system { FakeDisk }
import tasks
import ./disks { EventfulDisk }
import ./recorder

with Fs, Disk, FileInfo, FileControl = FakeDisk.new()

// Saves a file and lets a second pass, so that the next write has a later time.
fn session_with(path: Str, contents: [u8]) -> Session {
  Fs.write_file(path, contents)
  _ = tasks.sleep(1s)
  open("day")
}

test "a recording that's rewritten or added to after any of its windows is refused" {
  files = session_with("day/T1.wav", recorder.sketched("##"))
  expect files.recording("T1") is :loaded(_)

  turn = each(1..=Disk.read_at_yielding.calls.size)
  contents = recorder.sketched(each("..", "###"))
  with Disk = EventfulDisk { event: :rewrite("day/T1.wav", contents), turn } {
    expect files.recording("T1") is :bad_file(:changed)
  }
}

test "a recording that's cut with windows still to read is refused" {
  files = session_with("day/T1.wav", recorder.sketched("##"))
  contents = recorder.sketched("#")
  with Disk = EventfulDisk { event: :rewrite("day/T1.wav", contents), turn: each(1..20) } {
    expect files.recording("T1") is :bad_contents(:cut_short)
  }
}

test "a log that's rewritten, added to or cut after any of its reads is refused" {
  header = "seconds,upstream_c,downstream_c\n"
  files = session_with("day/T1.csv", "{header}0,169,100\n")
  expect files.log("T1") is :loaded(_)

  turn = each(1..=Disk.read_at_yielding.calls.size)
  contents = concat([header, each("0,169,165\n", "0,169,100\n1,169,165\n", "0,169,10")])
  with Disk = EventfulDisk { event: :rewrite("day/T1.csv", contents), turn } {
    expect files.log("T1") is :bad_file(:changed)
  }
}

test "a trap's name has to match exactly, and subfolders aren't searched" {
  Fs.write_file("day/old/T2.wav", recorder.sketched("#"))
  files = session_with("day/T1.wav", recorder.sketched("#"))
  expect files.recorded_traps() == ["T1"]
  trap = each("t1", "T", "T1 ", "T1.wav", "T2", "old/T2")
  expect files.recording(trap) is :bad_file(:missing)
}

test "a link is followed inside the folder, and refused if it leads out" {
  for path in ["day/inside", "outside"] {
    Fs.write_file("{path}.sound", recorder.sketched("#"))
    Fs.write_file("{path}.log", "seconds,upstream_c,downstream_c\n0,169,100\n")
  }

  file_details.make_symlink("inside.sound", "day/T1.wav")
  file_details.make_symlink("inside.log", "day/T1.csv")
  file_details.make_symlink("../outside.sound", "day/T2.wav")
  file_details.make_symlink("../outside.log", "day/T2.csv")
  files = open("day")
  expect files.recording("T1") is :loaded(_) and files.log("T1") is :loaded(_)
  expect files.recording("T2") is :bad_file(:failed(_))
  expect files.log("T2") is :bad_file(:failed(_))
}
