// The opening page, which lists the levels.
import extra/term_ui as ui
import ./app { App, Question }
import ./look { run }
import ./round { Round }

// With fewer, the opening words could leave no room for the levels.
const min_rows_for_intro = 18

pub fn show(edit app: App, rows: Size, is_unsaved: Bool) {
  ui.column(height: :fill, gap: 1, () => {
    title = [
      run("▌▌ ", look.faint),
      run("SAME CLIPS, ", look.strong),
      run("DIFFERENT STORY", look.accent),
    ]
    ui.styled_text(look.save_warning(is_unsaved) + title)
    if rows >= min_rows_for_intro {
      ui.text(
        "Every clip is true. Only the order is yours. Study your viewers' habits, and cut a video "
          + "that leaves each of them believing just what you want."
      )
    }

    ui.column(height: :fill, () => {
      look.heading("Levels", " {app.rounds.count(round => round.has_been_won)} won")
      digits = "{app.rounds.size}".size
      chosen = ui.list("levels", app.rounds.size, app.current, index => {
        entry("{index + 1}".pad_start(digits), app.rounds[index])
      })

      if chosen != app.current { app.choose_level(chosen) }
    })
  })

  if app.question is some(question) { return await_answer(edit app, question) }
  look.key_line([
    ("↑↓", "pick"),
    ("Enter", "play"),
    ("r", "random level"),
    ("x", "start over"),
    ("d", "delete"),
    ("?", "rules"),
    ("q", "quit"),
  ])
  if ui.is_pressed(:char('j')) { app.next_level() }
  if ui.is_pressed(:char('k')) { app.previous_level() }
  if ui.is_pressed(:char('r')) { app.deal_level() }
  if ui.is_pressed(:char('x')) { app.ask(:start_over) }
  if ui.is_pressed(:char('d')) { app.ask(:delete) }
  if ui.is_pressed(:enter) or ui.is_pressed(:char(' ')) { app.show_page(:desk) }
}

// Shows the question in place of the key line, and takes every key but Ctrl-C.
fn await_answer(edit app: App, question: Question) {
  words = match question {
    :start_over => "Start level {app.current + 1} over?"
    :delete => "Delete level {app.current + 1}?"
  }

  ui.text("{words} y/n", style: look.accent)
  ui.intercept_keys(event => {
    match event {
      :key(:char('c'), :ctrl) => return false
      :key(:char('y'), :plain) => app.confirm()
      else => app.cancel()
    }

    true
  })
}

fn entry(number: Str, round: Round) {
  level = round.level
  audience = level.goals.map(goal => goal.viewer.name).join(", ")
  runs = [
    run(if round.has_been_won { "✓ " } else { "  " }, look.success),
    run("{number}  {level.title.pad_end(28)}"),
    run("{level.clips.size} clips for {audience}", look.faint),
  ]
  ui.styled_text(runs, wraps: false)
}
