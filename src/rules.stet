// The page that explains how viewers think, and lists the keys.
import extra/term_ui as ui
import ./app { App }
import ./look

const thinking: List<(Text, Text)> = [
  (
    "What",
    "Whole and then ruined means harm. Ruined and then whole means a good deed. If they don't see both, nothing happened.",
  ),
  (
    "The change",
    "It's the shot that first shows the thing the other way. If there's more than one change, they go by the last.",
  ),
  (
    "Who",
    "A clip tagged with a name shows that face. Each viewer has a way to pick one. \"Before\" and \"after\" mean the nearest face on that side. If no face fits, or there's a tie, it was somebody unknown.",
  ),
  (
    "Leaving",
    "They see the clip that drives them away, and nothing after it. Two dull shots needn't be in a row. A missed clip doesn't count.",
  ),
  (
    "Forgetting",
    "Some recall only the last 3 clips that they saw, and go by those. A forgotten clip can be their reason to leave, but nothing else.",
  ),
]

const keys: List<(Text, Text)> = [
  ("↑ ↓ or k j", "Pick a clip, or move the one that you hold."),
  ("Space", "Grab or drop a clip."),
  ("a-g, 1-7", "Pick a clip by its letter, and send it to a place: try c1."),
  ("Enter", "Screen your cut. The same order always gets the same reactions."),
  ("h", "Get a hint: one more clip from the start of a winning cut."),
  ("n, p, l", "Next level (a new one after the last), previous one, or the list."),
  (
    "x, d",
    "In the list, x starts a level over, and d deletes a random one. Starting over shuffles the clips.",
  ),
  ("PgUp PgDn", "Scroll, if the window is smaller than 80 by 24."),
]

pub fn show(edit app: App) {
  ui.scroll("rules", () => ui.column(gap: 1, () => {
    section("How viewers think", thinking)
    section("Keys", keys)
  }))

  look.key_line([("Enter", "back"), ("q", "quit")])
  if ui.is_pressed(:enter) or ui.is_pressed(:escape) { app.toggle_rules() }
}

fn section(title: Str, entries: [(Text, Text)]) {
  ui.column(() => {
    look.heading(title, "")
    for (term, meaning) in entries {
      ui.row(() => {
        ui.label(term, style: look.accent, width: :fixed(12))
        ui.text(meaning, width: :fill)
      })
    }
  })
}
