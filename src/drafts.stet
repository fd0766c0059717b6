// Removes the drafts that interrupted packs have left beside a table.
//
// A save only clears the first of a table's drafts, and file_changes.remove_temps would also try
// other files' drafts, which the limits deny.
//
// So `in_use_byte` and `is_draft_of` copy how Stet's library locks and names a draft, which it
// doesn't promise to keep. If either changes, "a pack removes every abandoned draft of its table,
// and nothing else" in commands/drafts.tests fails. test/drafts.py tries both on the real system,
// though not with a name that has capitals.
must not panic

import file_details
import file_trees
import fnv
import io
import system { Disk }
import unix { FileControl, FileInfo }

// The library's save locks this byte of its draft until that has the table's name. If it locked
// another, a running pack's draft would look abandoned.
const in_use_byte = 1 << 62

// What can't be removed is left, since it's no reason not to pack.
pub fn remove_abandoned(output: Path) {
  claim never uses files except [files.read, remove_if_abandoned]

  remove_beside(file_details.resolve_link(output)) catch _ {}
}

fn remove_beside(table: Path) {
  if io.stat_no_follow(table) is some(found) and found.kind is not :file { return }
  name = table.name() else return
  folder = io.Folder.open_to_read(table.parent() else ".")

  // The names come in batches, so a crowded folder takes no more memory.
  while FileInfo.read_names(folder.handle, false) is :ok(entries) and not entries.is_empty() {
    for entry in entries {
      if is_draft_of(entry.name, name.bytes) { remove_if_abandoned(table, entry.name) }
    }
  }
}

// A draft is called .TABLE.HASH.saving~ or .TABLE.HASH-N.saving~, with a long TABLE cut short.
// The library makes HASH from the table's whole name in lowercase. If it made it another way, no
// draft would be found.
fn is_draft_of(name: [u8], table: [u8]) -> Bool {
  rest = name.strip_prefix(".")?.strip_suffix(".saving~") else return false
  (start, some(mark)) = rest.cut_last('.') else return false
  file_trees.is_unfinished(name)
    and table.starts_with(start)
    and mark.starts_with(fnv.hash_64(table.lower_ascii()).hex(16))
}

fn remove_if_abandoned(table: Path, name: [u8]) {
  claim never uses files except [
    files.read,
    Disk.open_to_change,
    Disk.open,
    Disk.lock,
    FileControl.remove_in,
  ]
  claim before FileControl.remove_in(_, removed) {
    removed == name and Disk.lock(_, in_use_byte, _, :exclusive) returned :done
  }

  // This handle can change only the table and its drafts.
  :ok(folder) = Disk.open_to_change(:path(table)) else return
  :ok(draft) = Disk.open(folder.entry(name), :write, :default) else return
  if Disk.lock(draft, in_use_byte, 1, :exclusive) is not :done { return }

  // Its pack may have finished before that lock, and left the name to another.
  :ok(locked) = FileInfo.stat_of(draft) else return
  :ok(named) = FileInfo.stat(folder.entry(name), false) else return
  if named.is_same_file(locked) { _ = FileControl.remove_in(folder, name) }
}
