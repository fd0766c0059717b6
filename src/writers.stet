// Asks the system whether a program has a file open for writing. This is the one module that may
// use system.any_path, so it does nothing else.
must not panic

import io
import system

// False if the system can't tell.
pub fn has_writer(path: Path) -> Bool {
  claim never uses files except [io.is_open_for_writing, io.real_path, io.stat_no_follow]

  answer = io.is_open_for_writing(own_name(path)) catch error {
    // A file that can be read may have no name left, or none that this user can ask about.
    if error.reason is :missing | :not_folder | :denied | :invalid { none } else { fail error }
  }

  answer == some(true)
}

// The system can't be asked about a file by way of a link, such as /dev/stdin.
fn own_name(path: Path) -> Path {
  if io.stat_no_follow(path)?.kind == some(:file) { return path }
  system.any_path(io.real_path(path))
}
