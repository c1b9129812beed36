// Chooses the page to show, and has the keys that work on all of them.
import extra/term_ui as ui
import ./app { App }
import ./desk
import ./menu
import ./rules

// On a wider terminal, a clip's tags would be too far from its caption.
const max_width = 88

// This runs again after every key or timer, so change the state only inside a handler, such as
// `if ui.is_pressed(…)` or `if ui.every(…)`.
pub fn show(edit app: App, is_unsaved: Bool) {
  ui.with_size((columns, rows) => ui.row(height: :fill, () => {
    ui.spacer()
    ui.column(width: :fixed(min(columns, max_width)), padding: (1, 0), () => {
      page(edit app, rows, is_unsaved)
    })

    ui.spacer()
  }))

  if ui.is_pressed(:char('?')) { app.toggle_rules() }
  if ui.is_pressed(:char('q')) { ui.quit() }
}

fn page(edit app: App, rows: Size, is_unsaved: Bool) {
  if app.shows_rules { return rules.show(edit app) }
  match app.page {
    :menu => menu.show(edit app, rows, is_unsaved)
    :desk => desk.show(edit app, rows, is_unsaved)
  }
}
