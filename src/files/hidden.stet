// A save writes to a hidden file, .NAME.HASH.saving~, and then renames it. If it's killed, the next
// save of NAME removes that file. But a save that runs beside another adds a number to the hash,
// and std never removes a numbered one.
import file_trees
import fnv
import io
import system

// The path mustn't have any links in it.
pub fn is_hidden_file(real_path: Str) -> Bool {
  real_path.cut_last('/').1 is some(name) and file_trees.is_unfinished(name)
}

// Removes the numbered hidden files that killed saves of this name left, as far as it can.
// `file_changes.remove_temps` would remove other names' files too.
pub fn remove_numbered(folder: Path, saved_name: Str) {
  claim never uses files except [files.read, io.open_to_write, Disk.lock, Disk.unlink]

  for name in io.list_names(folder) catch _ { return } {
    if not is_numbered(name, saved_name) { continue }
    path = folder.inside(name) else panic("a listed name is a valid one")
    remove_unless_in_use(path) catch _ {}
  }
}

// std doesn't promise this form, so the match is exact, and a change could only leave files behind.
fn is_numbered(name: Str, saved_name: Str) -> Bool {
  claim if result { file_trees.is_unfinished(name) }

  if not file_trees.is_unfinished(name) { return false }
  hash = fnv.hash_64(system.raw_name_bytes(saved_name).lower_ascii()).hex(16)
  name.strip_prefix(".{saved_name}.{hash}-")?.strip_suffix(".saving~")?.to_u64() is not none
}

fn remove_unless_in_use(path: Path) {
  if io.stat_no_follow(path)?.kind is not some(:file) { return }
  file = io.open_to_write(path, create: false)

  // A running save holds this lock. `unlink` does nothing if the name has gone to another file.
  if Disk.lock(file.handle, system.in_use_byte, 1, :exclusive) is :done {
    _ = Disk.unlink(file.handle)
  }
}
