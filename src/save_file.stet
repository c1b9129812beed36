// The file that holds the player's progress, and the lock that keeps other games out of it.
import file_details
import io
import settings
import ./app { App }
import ./save

// A save puts a new file at `path`, so the lock is on another file beside it.
pub type SaveFile { pub readonly path: Path, lock: io.Lock, pub readonly has_failed: Bool = false }

// Why a file can't be used.
pub data Trouble { reason: LogLine }

// Returns none if the player has no home folder.
pub fn usual_path() -> Path? {
  settings.path("XDG_STATE_HOME/same-clips/save")
    else settings.path("HOME/.local/state/same-clips/save")
}

// Takes the file for this game, and returns the game that it holds, or a new one if it's missing.
pub fn open(named: Path, seed: Int) -> (SaveFile, App) {
  // Nothing is written without the lock, or unless it has been accepted as a save.
  claim before io.save(target, written, _) {
    take_lock(target) returned _ and decode(written, _) returned _
  }

  // This first look is so that no lock is left beside a file that has nothing to do with the game.
  if read(named) is some(found) { _ = decode(found, seed) }

  // A link and the file that it leads to have to share a lock.
  path = file_details.resolve_link(named) catch e { fail unwritable(e) }
  lock = take_lock(path)
  contents = read(path) else save.encode(App.new(seed)).into_bytes()
  game = decode(contents, seed)

  // Only a save shows that saves work here. It writes the same bytes, in case it fails halfway.
  io.save(path, contents) catch e { fail unwritable(e) }
  (SaveFile { path, lock }, game)
}

// Saves the game, unless the file already holds it.
pub fn SaveFile.keep(edit self, game: App) {
  claim before io.save(_, written, _) { last save.encode returned whole and written == whole.bytes }
  claim fails == @has_failed

  contents = save.encode(game)
  if not @has_failed and @holds(contents) { return }

  @has_failed = true
  if not @is_locked() { @lock = take_lock(@path) }
  io.save(@path, contents) catch e { fail unwritable(e) }
  @has_failed = false
}

fn SaveFile.holds(self, contents: [u8]) -> Bool {
  (read(@path) catch _ { none }) is some(found) and found == contents
}

// The lock keeps nobody out once its file has been removed, as it is along with its folder.
fn SaveFile.is_locked(self) -> Bool {
  {
    held = file_details.metadata_of(@lock.file)
    io.stat("{@path}.lock") is some(there)
      and (there.device, there.inode) == (held.device, held.inode)
  } catch e {
    fail unwritable(e)
  }
}

fn take_lock(path: Path) -> io.Lock {
  if path.parent() is some(folder) {
    io.make_folders(folder) catch e { fail unwritable(e) }
  }

  io.lock("{path}.lock", 0s) catch e {
    fail if e.reason is :busy {
      Trouble { reason: "another game is using it" }
    } else {
      unwritable(e)
    }
  }
}

// Returns none if there's no such file.
fn read(path: Path) -> List<u8>? {
  {
    found = try io.stat(path)

    // Reading a pipe or a device might never end.
    if found.kind is not :file | :folder { fail io.error(path, :not_file) }
    io.read(path)
  } catch e {
    fail Trouble { reason: "it can't be read ({e.reason})" }
  }
}

fn decode(contents: [u8], seed: Int) -> App {
  save.decode(contents, seed) catch flaw { fail Trouble { reason: "{flaw}" } }
}

fn unwritable(e: io.Error) -> Trouble { Trouble { reason: "it can't be written ({e.reason})" } }
