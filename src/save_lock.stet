// The lock that keeps other games out of a save. It's a part of save_file, which is the only module
// that may use files.
part of save_file

// `locked_path` is the save's own file, and not a link to it, so that all its names share a lock.
type SaveLock { locked_path: Path, held: io.Lock }

// Each save replaces its file with a new one, so the lock has to be on another file beside it.
fn lock_file_for(locked_path: Path) -> Path { "{locked_path}.lock" }

fn take_lock(locked_path: Path) -> SaveLock {
  make_folder_for(locked_path)
  held = io.lock(lock_file_for(locked_path), 0s) catch e {
    fail if e.reason is :busy { Trouble.in_use } else { Trouble.unwritable(e.reason) }
  }

  SaveLock { locked_path, held }
}

// A lock keeps nobody out once its file has been removed, as it is along with its folder.
fn SaveLock.take_again_if_lost(edit self) {
  is_in_place = @is_in_place() catch e { fail Trouble.unwritable(e.reason) }
  if not is_in_place { self = take_lock(@locked_path) }
}

fn SaveLock.is_in_place(self) -> Bool {
  held = file_details.metadata_of(@held.file)
  io.stat(lock_file_for(@locked_path)) is some(there)
    and (there.device, there.inode) == (held.device, held.inode)
}
