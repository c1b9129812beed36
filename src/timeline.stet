// The player's video, with a column beside it for how much of it each viewer watched.
import extra/term_ui as ui
import extra/tui { Run, Style }
import ./clips { Clip, letters }
import ./look { run }
import ./reactions { Reaction }
import ./round { Round }

const tag_width = 20
const viewer_width = 4

pub fn show(round: Round) {
  goals = round.level.goals
  names = goals.map(goal => goal.viewer.name.pad_start(viewer_width)).join("")

  // Once a clip has moved, the marks would no longer line up with what was screened.
  watched = if round.is_up_to_date() { round.reactions() } else { [] }
  look.heading(title(round), if watched.is_empty() { "" } else { names })
  for place, clip in round.cut.clips {
    ui.row(() => {
      ui.styled_text(caption(round, place, clip), wraps: false, width: :fill)
      ui.label(" {tags(clip)}", style: look.clip_style(clip), width: :fixed(tag_width))
      marks = watched.map(reaction => mark(reaction, place))
      ui.styled_text(marks, wraps: false, width: :fixed(names.size))
    })
  }
}

fn title(round: Round) -> Text {
  hinted = round.hinted_clips()
  if hinted.is_empty() { return "Your cut" }
  verb = if hinted.size == round.cut.clips.size { "is" } else { "starts" }
  "Your cut (hint: one winning cut {verb} {letters(hinted)})"
}

fn caption(round: Round, place: Size, clip: Clip) -> List<Run> {
  (pointer, style) = emphasis(round, place)
  [
    run("{pointer} ", look.accent),
    run("{place + 1} ", look.faint),
    run("[{clip.letter}] ", look.clip_style(clip)),
    run(clip.caption, style),
  ]
}

// Returns the sign beside the clip at this place, and the style of its caption.
fn emphasis(round: Round, place: Size) -> (Char, Style) {
  if round.playhead is some(playing) {
    return if place == playing {
      ('►', Style { reverse: true })
    } else {
      (' ', Style { dim: place > playing })
    }
  }

  if place != round.cut.cursor { return (' ', look.plain) }
  if round.cut.is_holding {
    ('↕', Style { ..look.accent, reverse: true })
  } else {
    ('>', look.strong)
  }
}

// States every fact about a clip that a habit can depend on.
fn tags(clip: Clip) -> Text {
  subject = match clip.subject {
    :thing(state) => "{state.name}"
    :face(name, looks_guilty) => name.trim_prefix("The ")
      + if looks_guilty { ", guilty" } else { "" }
    :scenery => "scenery"
  }

  if clip.is_dull { "{subject}, dull" } else { subject }
}

fn mark(reaction: Reaction, place: Size) -> Run {
  visit = reaction.visit
  if place < visit.start or place >= visit.end { return run("    ") }
  if visit.has_left and place + 1 == visit.end { return run("  × ", look.failure) }
  if place < reaction.remembers_from { run("  ○ ", look.faint) } else { run("  ● ") }
}
