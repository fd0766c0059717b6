// Notices a write into a file that's read in several parts, so that all of them come from one
// version of it. This goes by the file's stat, and so misses a write that keeps its size and time.
must not panic

import io

// An open file, with its `stat` from before any of it was read.
pub type WatchedFile { pub readonly file: io.File, stat: io.Stat }

pub fn WatchedFile.open(path: Path) -> WatchedFile {
  file = io.open(path)
  stat = file.stat()
  WatchedFile { file, stat }
}

// Reads bytes that the file had when it was opened, so if it ends sooner, it has changed.
pub fn WatchedFile.read_exact(self, from: Size, size: Size) -> List<u8> {
  bytes = @file.read_exact(from, size) else fail @file.error(:changed)
  @check_unchanged()
  bytes
}

// Runs `read`, which reads `file` in its own way. A change is reported even if that fails.
pub inline fn WatchedFile.unless_changed<T>(self, read: fn() -> T fails io.Error) -> T {
  found = read() catch error {
    @check_unchanged()
    fail error
  }

  @check_unchanged()
  found
}

fn WatchedFile.check_unchanged(self) {
  if @file.stat() != @stat { fail @file.error(:changed) }
}
