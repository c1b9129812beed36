// same-clips
//
// Runs the game on the terminal until the player quits.
must only panic explicitly

import cli
import file_changes { Snapshot }
import io
import screen_io { ScreenIo }
import tasks
import terminal
import extra/term_ui as ui
import ./app { App }
import ./autosave { Autosave, Outbox }
import ./save_file { SaveFile }
import ./save_place { NoHome }
import ./view

// No file is replaced or removed except by `open` and `keep`, whose claims say when it may be.
claim never uses files except [files.read, io.make_folders, io.lock, Snapshot.replace_if_unchanged]
claim never uses Snapshot.replace_if_unchanged except [save_file.open, SaveFile.keep]

// A puzzle about reordering video clips, so that each viewer believes what you want.
data Options {
  save: cli.File?,  // keep progress in FILE, and not in the usual place
  no_save: Bool,    // play a new game, and touch no file
} where save is none or not no_save, "--save and --no-save can't be given together"

Options is cli.Cli { save as "--save FILE" }

// How long the program has to finish after a signal such as SIGTERM.
const time_to_stop = 5s

// Takes over the terminal, runs the view until it ends, and then puts the terminal back. Returns
// the exit code.
fn play(game: App, take save_to: SaveFile?) -> u8 {
  var file = save_to
  (code, received) = terminal.full_screen(time_to_stop, screen => with Autosave = Outbox.new(game) {
    (_, (ending, last)) = tasks.all(
      () => if edit file is some(opened) { autosave.run(edit opened) },
      () => with ScreenIo = screen.io() { run_view(game) },
    )

    // Signals are only held off until the screen is left, so the last save comes before that.
    if edit file is some(opened) {
      autosave.finish(edit opened, last) catch trouble {
        // This is shown once the terminal is back.
        Log.line("same-clips: your progress wasn't saved in {opened.name()}: {trouble}")
        return exit_code(ending, is_lost: true)
      }
    }

    exit_code(ending, is_lost: false)
  }) catch e {
    return io.report(1, "same-clips: can't use the terminal: {e}")
  }

  // If a signal stopped the program, it exits by that signal once main has returned.
  if received is some(signal) { Signals.exit_with_signal(signal) }
  code
}

// Returns how the view ended, and the game as it was left.
fn run_view(take game: App) -> (ui.Ending, App) {
  var app = game
  options = ui.Options { redraw_on: autosave.tried }
  ending = ui.run(edit app, options, (edit draft, edit provider) => with ui.View = edit provider {
    view.show(edit draft, is_unsaved: Autosave.has_failed())
    Autosave.offer(draft)
  })

  Autosave.close()
  (ending, app)
}

fn exit_code(ending: ui.Ending, is_lost: Bool) -> u8 {
  match ending {
    :quit => if is_lost { 1 } else { 0 }
    :interrupted => 130  // as a shell reports Ctrl-C
  }
}

fn refuse(file: Str, reason: LogLine) -> u8 {
  io.report(1, "same-clips: can't use {file}: {reason}. To play without saving, use --no-save.")
}

pub fn main() -> u8 {
  options = cli.read<Options>("same-clips") catch e { return cli.report(e) }
  seed = Random.below(Int.max_value())
  if options.no_save { return play(App.new(seed), none) }

  path = options.save?.path()
    else (save_place.usual_path() catch NoHome(e) { return refuse(e.file, e.reason) })
  (file, game) = save_file.open(path, seed) catch e { return refuse(path.display(), e.text()) }
  play(game, file)
}
