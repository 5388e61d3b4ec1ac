// A disk for the tests, on which something happens as a trap's files are read.

import system { FakeDisk, OpenFile }
import tasks

with Fs, Disk, FileInfo, FileControl = FakeDisk.new()

pub type Event =
  // The disk hangs for this long before the read.
  | delay(Duration)
  // A recorder that's still at work writes this path and these contents just after the read.
  | rewrite(Text, List<u8>)

// The event happens at the read that's numbered `turn`, counted from 1, or else at every read.
pub data EventfulDisk { event: Event, turn: Int? = none, reads: Int = 0 }

pub EventfulDisk is Disk {
  fn read_at_yielding(edit self, f: OpenFile, at: Int, edit into: [u8]) -> Disk.read_at_yielding {
    @reads += 1
    is_due = @turn is none or @turn == @reads
    if is_due and @event is :delay(time) { _ = tasks.sleep(time) }
    answer = Disk.read_at_yielding(f, at, edit into)
    if is_due and @event is :rewrite(path, contents) { Fs.write_file(path, contents) }
    answer
  }

  forward open, open_like, open_to_change, open_above, save_target, draft, draft_in_turn, draft_like
  forward create_to_replace, publish, copy_range, read_at, write_at, sync, sync_yielding
  forward resize, reserve, truncate_and_reopen, size, stat_file, lock, is_locked, sync_parent
  forward unlink, keep_open, free_space, close, real_path
}
