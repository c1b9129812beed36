// Helpers for the tests that run the view with no terminal. One Enter screens the video, and a
// second skips to the comments.
import extra/term_ui as ui
import ./app { App }
import ./view

// Levels are numbered as on the screen. This one has the most clips and viewers that a level can.
pub const largest_level = 12

// A test of any level takes the campaign's twelve, and the first two random ones.
pub const levels_to_try = 14

// Turns a generated number into one of those levels.
pub fn any_level(choice: u8) -> Int { 1 + choice % levels_to_try }

// The smallest terminal that README.md allows.
pub const min_columns = 30
pub const min_rows = 10

pub type Columns = Int where min_columns <= it < 80

// No level has to scroll in a terminal this tall.
pub const tall_rows = 130

pub const page_down = "\x1b[6~"

pub data Player { app: App, session: ui.Session, is_unsaved: Bool = false }

pub fn Player.at_menu(size: (Int, Int) = (80, 24), seed: Int = 0) -> Player {
  Player { app: App.new(seed), session: ui.Session.new(size) }
}

pub fn Player.on_level(number: Int, size: (Int, Int) = (80, 24), seed: Int = 0) -> Player {
  var player = Player.at_menu(size, seed)
  _ = player.press("\r" + keys_to_level(number))
  player
}

// Types the keys, and returns the text on the screen.
pub fn Player.press(edit self, keys: Str) -> Text {
  @session.send_keys(keys)
  is_unsaved = @is_unsaved
  edit app = @app
  @session
    .render((edit provider) => with ui.View = edit provider { view.show(edit app, is_unsaved) })
    .text()
}

pub fn Player.wait(edit self, time: Duration) -> Text {
  @session.advance(time)
  @press("")
}

// Returns the start of the picked clip's row.
pub fn Player.picked(self) -> Text {
  cut = @app.round().cut
  "{if cut.is_holding { "↕" } else { ">" }} {cut.cursor + 1} [{cut.clips[cut.cursor].letter}]"
}

// Types the keys on level 1 of a new game.
pub fn screen_after(keys: Str) -> Text {
  var player = Player.on_level(1)
  player.press(keys)
}

// These start from level 1's page.
pub fn keys_to_level(number: Int) -> Text { "n".repeat(number - 1) }

// Returns the keys that put the clips in this order.
pub fn keys_for(order: Str) -> Text {
  var keys = ""
  for place, letter in order.char_list() { keys.add("{letter}{place + 1}") }
  keys
}

// Whether there's no scroll bar, and nothing is cut short.
pub fn fits(screen: Str) -> Bool { not screen.contains("┃") and not screen.contains("…") }
