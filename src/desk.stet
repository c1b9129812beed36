// The page on which a level is played, and its keys.
import extra/term_ui as ui
import extra/tui { Run }
import ./app { App }
import ./audience
import ./cut { Move }
import ./look { run }
import ./round { Round }
import ./timeline

pub const time_per_clip = 800ms

pub fn show(edit app: App, rows: Size, is_unsaved: Bool) {
  draw(app, rows, is_unsaved)
  if app.round().playhead is not none {
    if ui.every("playback {app.current} {app.round().screenings}", time_per_clip) {
      app.play_next_clip()
    }

    if ui.is_pressed(:enter) or ui.is_pressed(:char(' ')) { app.skip_playback() }
  }

  if pressed_move(app.round()) is some(move) {
    app.move(move)
    timeline.scroll_to_cursor(app.round())
  }

  if ui.is_pressed(:enter) { app.screen() }
  if ui.is_pressed(:char('h')) {
    app.take_hint()
    timeline.scroll_to_hint()
  }

  if ui.is_pressed(:char('n')) {
    if app.is_on_last_level() { app.deal_level() } else { app.next_level() }
  }

  if ui.is_pressed(:char('p')) { app.previous_level() }
  if ui.is_pressed(:escape) or ui.is_pressed(:char('l')) { app.show_page(:menu) }
}

fn draw(app: App, rows: Size, is_unsaved: Bool) {
  round = app.round()
  title = [run("Level {app.current + 1}: ", look.faint), run(round.level.title, look.accent)]
  look.spread(look.save_warning(is_unsaved) + title, " ", score(round))

  gap = if has_room_for_gaps(round, rows) { 1 } else { 0 }
  ui.scroll("level {app.current}", takes_focus: false, () => ui.column(gap: gap, () => {
    banner(round)
    ui.column(() => timeline.show(round))
    ui.column(() => audience.show(round, gap))
  }))

  if round.playhead is not none {
    return look.key_line([("Enter", "skip to the comments"), ("q", "quit")])
  }

  look.key_line([
    ("↑↓", if round.cut.is_holding { "move" } else { "pick" }),
    ("Space", if round.cut.is_holding { "drop" } else { "grab" }),
    ("Enter", "screen"),
    ("h", "hint"),
    ("n", "next"),
    ("l", "levels"),
    ("?", "rules"),
    ("q", "quit"),
  ])
}

fn score(round: Round) -> List<Run> {
  var runs = List<Run>()
  if round.has_been_won and round.playhead is none { runs.push(run("✓ won  ", look.success)) }
  if round.hints > 0 {
    runs.push(run("{round.hints.with_noun("hint", "hints")}, ", look.faint))
  }

  runs + [run(round.screenings.with_noun("screening", "screenings"), look.faint)]
}

// The largest level just fits in 24 rows, with four for each viewer and none to spare.
fn has_room_for_gaps(round: Round, rows: Size) -> Bool {
  rows >= 6 + round.level.clips.size + 5 * round.level.goals.size
}

fn banner(round: Round) {
  if not round.is_triumph() { return ui.text(round.level.brief) }
  ui.text(
    "That's a wrap! They believe just what you wanted. Press n for the next level.",
    style: look.success,
  )
}

fn pressed_move(round: Round) -> Move? {
  if ui.is_pressed(:up) or ui.is_pressed(:char('k')) { return :up }
  if ui.is_pressed(:down) or ui.is_pressed(:char('j')) { return :down }
  if ui.is_pressed(:char(' ')) { return :grab_or_drop }
  for place, clip in round.cut.clips {
    if ui.is_pressed(:char(clip.letter.lower_ascii())) or ui.is_pressed(:char(clip.letter)) {
      return :select(clip.letter)
    }

    if ui.is_pressed(:char(Char(u8('1' + place)))) { return :send_to(place) }
  }

  none
}
