// What the screen shows, and what each key does.
import extra/term_ui as ui
import extra/tui { Style }
import ./app { App }
import ./cut { Cut, Move }

// This runs again after every key or timer, so change the state only inside a handler, such as
// `if ui.is_pressed(…)` or `if ui.every(…)`.
pub fn show(edit app: App) {
  for place, clip in app.round().cut.clips {
    style = Style { reverse: place == app.round().cut.cursor }
    ui.label("{place + 1} [{clip.letter}] {clip.caption}", style: style)
  }

  if pressed_move(app.round().cut) is some(move) { app.move(move) }
  if ui.is_pressed(:char('q')) { ui.quit() }
}

fn pressed_move(current: Cut) -> Move? {
  if ui.is_pressed(:up) or ui.is_pressed(:char('k')) { return :up }
  if ui.is_pressed(:down) or ui.is_pressed(:char('j')) { return :down }
  if ui.is_pressed(:char(' ')) { return :grab_or_drop }
  for place, clip in current.clips {
    if ui.is_pressed(:char(clip.letter.lower_ascii())) or ui.is_pressed(:char(clip.letter)) {
      return :select(clip.letter)
    }

    if ui.is_pressed(:char(Char(u8('1' + place)))) { return :send_to(place) }
  }

  none
}
