// Reads and writes the file that holds the player's progress.
part save_lock

import file_changes { Snapshot }
import file_details
import io
import system
import ./app { App }
import ./own_contents { OwnContents }
import ./save
import ./save_trouble { Trouble }

// The lock only keeps out other games, and only while it's there, so each save also looks at what
// it would replace.
pub type SaveFile {
  given_path: Path,  // as the player gave it, so it may be a link
  lock: SaveLock,    // on the file that `given_path` led to at the start
  own: OwnContents,
}

// Takes the file for this game, and returns the game that it holds, or a new one if it's missing.
pub fn open(given_path: Path, seed: Int) -> (SaveFile, App) {
  // Nothing is written without the lock, or unless it has been accepted as a save.
  claim before Snapshot.replace_if_unchanged(_, path, written) {
    take_lock(path) returned _ and decode(written, _) returned _
  }

  // It only writes a file's own bytes over it, and then only those count as the game's.
  claim before Snapshot.replace_if_unchanged(expected, _, written) {
    expected.bytes is none or expected.bytes == written
  }

  claim if succeeds {
    result.0.own.unconfirmed is none
      and Snapshot.replace_if_unchanged(data: result.0.own.known) returned _
  }

  // This first look is so that no lock is left beside a file that has nothing to do with the game.
  if read(given_path) is some(found) { _ = decode(found, seed) }

  destination = follow_link(given_path)
  lock = take_lock(destination)
  contents = read(destination) else save.encode(App.new(seed)).into_bytes()
  game = decode(contents, seed)

  // Only a save shows that saves work here. It writes the same bytes, in case it fails halfway.
  own = OwnContents.only(contents)
  write(destination, read_own(destination, own), own.known)
  (SaveFile { given_path, lock, own }, game)
}

// Names the file that a link led to at the start, unless it has stopped leading there.
pub fn SaveFile.name(self) -> Text {
  if (io.is_same_file(@given_path, @lock.locked_path) catch _ { false }) {
    @lock.locked_path.display()
  } else {
    @given_path.display()
  }
}

// Saves the game, unless it's saved already. A retry always writes, since a failed save can leave
// the right bytes in the file without their having reached the disk.
pub fn SaveFile.keep(edit self, game: App, is_retry: Bool) {
  claim before Snapshot.replace_if_unchanged(_, _, written) {
    last save.encode returned whole and written == whole.bytes
  }

  claim if succeeds {
    last save.encode returned whole and @own.known == whole.bytes
  }

  // It writes over only what's the game's own, and only its own saves come to count as that.
  claim before Snapshot.replace_if_unchanged(expected, _, _) {
    expected.bytes is none or (old self).is_own(expected.bytes)
  }

  claim (old self).is_own(@own.known) or Snapshot.replace_if_unchanged(data: @own.known) returned _
  claim if @own.unconfirmed is some(bytes) {
    (old self).is_own(bytes) or Snapshot.replace_if_unchanged(data: bytes) called
  }

  contents = save.encode(game)
  if not is_retry and @already_holds(contents) { return }

  @lock.take_again_if_lost()

  // The next start goes by the name, so the save goes wherever that leads by now.
  destination = follow_link(@given_path)
  found = read_own(destination, @own)

  // What's there now settles whether a failed save got through.
  if found.bytes is some(bytes) { @own = OwnContents.only(bytes) }
  write(destination, found, contents) catch trouble {
    if trouble is :unconfirmed(_) { @own.allow_unconfirmed(contents.into_bytes()) }
    fail trouble
  }

  @own = OwnContents.only(contents.into_bytes())
}

fn SaveFile.already_holds(self, contents: [u8]) -> Bool {
  @own.known == contents
    and (read_at_most(@given_path, contents.size) catch _ { none }) == @own.known
}

spec fn SaveFile.is_own(self, bytes: List<u8>?) -> Bool {
  bytes == @own.known or bytes == @own.unconfirmed
}

// Returns what a save would replace, and fails unless that's nothing or the game's own.
fn read_own(path: Path, own: OwnContents) -> Snapshot {
  found = read_at_most(path, own.max_size()) catch e {
    if e.reason is :too_large | :is_folder | :not_file { fail Trouble.changed }
    fail Trouble.unreadable(e.reason)
  }

  if found is some(bytes) and not own.has(bytes) { fail Trouble.changed }
  Snapshot { bytes: found }
}

// Writes the file, if it's still as it was found once the new contents are on the disk.
fn write(path: Path, found: Snapshot, contents: [u8]) {
  if found.bytes is none { make_folder_for(path) }
  check_folder_is_writable(path)
  found.replace_if_unchanged(path, contents) catch e {
    fail match e.reason {
      :changed => Trouble.changed
      // After any failure but this one, the file is as it was.
      :other => Trouble.unconfirmed(e.reason)
      else => Trouble.unwritable(e.reason)
    }
  }
}

fn follow_link(path: Path) -> Path {
  file_details.resolve_link(path) catch e { fail Trouble.unwritable(e.reason) }
}

fn make_folder_for(path: Path) {
  if path.parent() is some(folder) {
    io.make_folders(folder) catch e { fail Trouble.unwritable(e.reason) }
  }
}

// If a save were left to find this out, Stet's runtime would print a line of its own about it.
fn check_folder_is_writable(path: Path) {
  if FileInfo.check_access(path.parent() else ".", :write) is :failed(reason) {
    fail Trouble.unwritable(reason)
  }
}

// Returns none if there's no such file.
fn read(path: Path) -> List<u8>? {
  read_at_most(path, system.no_limit) catch e { fail Trouble.unreadable(e.reason) }
}

fn read_at_most(path: Path, max_bytes: Int) -> List<u8>? {
  found = try io.stat(path)

  // Reading a pipe or a device might never end.
  if found.kind is not :file | :folder { fail io.error(path, :not_file) }
  io.read(path, max_bytes)
}

fn decode(contents: [u8], seed: Int) -> App {
  save.decode(contents, seed) catch flaw { fail Trouble.flawed(flaw) }
}
