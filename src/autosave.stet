// Saves the game as it's played. That's a task of its own, so that no key waits for the disk.
import tasks
import ./app { App }
import ./save_file { SaveFile }

// A key that's held down mustn't write the file 30 times a second, but a kill may lose only a
// second of a running game, on a disk that keeps up.
const time_between_saves = 200ms

const changed = tasks.Notify.new()

// Wakes the view when a save has ended.
pub const tried = tasks.Notify.new()

pub shared port Autosave = Outbox { offer, close, has_failed, is_due, is_closed, collect, report }

// What the view has left to be saved, and how the last save went.
pub type Outbox { latest: App, due: Bool = false, closed: Bool = false, failed: Bool = false }

pub fn Outbox.new(saved: App) -> Outbox { Outbox { latest: saved } }

// Call this after every event, whether or not the game has changed.
fn Outbox.offer(edit self, game: App) {
  if game.current == @latest.current and game.rounds == @latest.rounds { return }
  (@latest, @due) = (game, true)
  changed.wake_all()
}

fn Outbox.close(edit self) {
  @closed = true
  changed.wake_all()
}

fn Outbox.has_failed(self) -> Bool { @failed }

fn Outbox.is_due(self) -> Bool { @due }

fn Outbox.is_closed(self) -> Bool { @closed }

fn Outbox.collect(edit self) -> App {
  @due = false
  @latest
}

fn Outbox.report(edit self, has_failed: Bool) {
  @failed = has_failed
  tried.wake_all()
}

// Saves each change until the outbox is closed, or a signal comes. Call `finish` after this.
pub fn run(edit file: SaveFile) {
  loop {
    _ = changed.wait_until(() => Autosave.is_due() or Autosave.is_closed())
    if Autosave.is_closed() or tasks.is_canceled() { return }

    // The player is told why only if the last save fails too.
    save_and_report(edit file, Autosave.collect()) catch _ {}
    _ = changed.wait_until(time_between_saves, () => Autosave.is_closed())
  }
}

// Makes the last save, even if a signal has canceled the game.
pub fn finish(edit file: SaveFile, game: App) { as_cleanup(() => save_and_report(edit file, game)) }

fn save_and_report(edit file: SaveFile, game: App) {
  // The outbox hears that a save has failed exactly when it has.
  claim fails == (SaveFile.keep failed)
  claim last Autosave.report(has_failed) returned _ and has_failed == fails

  file.keep(game, is_retry: Autosave.has_failed()) catch trouble {
    Autosave.report(has_failed: true)
    fail trouble
  }

  Autosave.report(has_failed: false)
}
