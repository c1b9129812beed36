// The player's video, with a column beside it for how much of it each viewer watched.
import extra/term_ui as ui
import extra/tui { Run, Style }
import ./clips { Clip, spell }
import ./habits { leaves, sees }
import ./look { is_pointer_to, run }
import ./reactions { Reaction }
import ./round { Round }
import ./viewers { Viewer }

const tag_width = 20
const viewer_width = 4

// What's drawn for one clip. `label` has its place and letter, and `marks` has one for each viewer,
// or none at all.
data Row { clip: Clip, label: List<Run>, caption: Run, marks: List<Run> }

pub fn show(round: Round) {
  names = round.level.goals.map(goal => goal.viewer.name.pad_start(viewer_width)).join("")
  note = if round.is_up_to_date() { names } else { "" }

  // These controls take no keys. They're only there to be scrolled to.
  ui.control("hint", _ => look.heading(title(round), note))
  for place, row in rows(round) {
    if place == round.cut.cursor {
      ui.control("picked {place}", _ => draw(row, names.size))
    } else {
      draw(row, names.size)
    }
  }
}

pub fn scroll_to_hint() { ui.focus("hint") }

pub fn scroll_to_cursor(round: Round) { ui.focus("picked {round.cut.cursor}") }

fn draw(row: Row, marks_width: Size) {
  ui.row(() => {
    ui.styled_text(row.label, wraps: false, width: :fixed(tui.row_width(row.label)))
    describe(row)
    ui.styled_text(row.marks, wraps: false, width: :fixed(marks_width))
  })
}

// A clip's tags go beside its caption, or below it if that would leave the caption too little room.
fn describe(row: Row) {
  style = look.clip_style(row.clip)
  ui.with_size(height: :fit, (columns, _) => {
    if columns < 2 * tag_width {
      ui.styled_text([row.caption])
      ui.text(tags(row.clip), style: style)
    } else {
      ui.row(() => {
        ui.styled_text([row.caption], width: :fill)
        ui.label(" {tags(row.clip)}", style: style, width: :fixed(tag_width))
      })
    }
  })
}

fn rows(round: Round) -> List<Row> {
  // Each clip of the cut is drawn in its place, under its own letter.
  claim result.size == round.cut.clips.size
  claim every place, row in result {
    row.clip == round.cut.clips[place]
      and row.label.any(drawn => is_pointer_to(drawn, row.clip))
      and row.caption.text == row.clip.caption
  }

  // Marks are only drawn beside the order that was screened, and tell what each viewer saw of it.
  claim every row in result {
    row.marks.size == if round.screened == round.cut.clips { round.level.goals.size } else { 0 }
  }

  claim every place, row in result {
    every index, drawn in row.marks {
      is_right_mark(drawn.text, round.level.goals[index].viewer, round.played(), place)
    }
  }

  // Once a clip has moved, the marks would no longer line up with what was screened.
  watched = if round.is_up_to_date() { round.reactions() } else { [] }
  List.filled_by(round.cut.clips.size, place => {
    clip = round.cut.clips[place]
    marks = watched.map(reaction => mark(reaction, place))
    (sign, style) = emphasis(round, place)
    Row { clip, label: label(sign, place, clip), caption: run(clip.caption, style), marks }
  })
}

// What the key under the video says of each mark, in terms of the viewer's stated habits.
spec fn is_right_mark(text: Str, viewer: Viewer, video: [Clip], place: Int) -> Bool {
  if not sees(viewer, video, place) { return text == "    " }
  if leaves(viewer, video) and not sees(viewer, video, place + 1) { return text == "  × " }
  is_forgotten = viewer.quirk is :forgetful and sees(viewer, video, place + 3)
  if is_forgotten { text == "  ○ " } else { text == "  ● " }
}

fn title(round: Round) -> Text {
  hinted = round.hinted_clips()
  if hinted.is_empty() { return "Your cut" }
  verb = if hinted.size == round.cut.clips.size { "is" } else { "starts" }
  "Your cut (hint: one winning cut {verb} {spell(hinted)})"
}

fn label(sign: Char, place: Size, clip: Clip) -> List<Run> {
  [run("{sign} ", look.accent), run("{place + 1} ", look.faint), look.pointer(clip), run(" ")]
}

// Returns the sign beside the clip at this place, and the style of its caption.
fn emphasis(round: Round, place: Size) -> (Char, Style) {
  if round.playhead is some(playing) {
    return if place == playing {
      ('►', Style { reverse: true })
    } else {
      (' ', Style { dim: place > playing })
    }
  }

  if place != round.cut.cursor { return (' ', look.plain) }
  if round.cut.is_holding {
    ('↕', Style { ..look.accent, reverse: true })
  } else {
    ('>', look.strong)
  }
}

// States every fact about a clip that a habit can depend on.
fn tags(clip: Clip) -> Text {
  subject = match clip.subject {
    :thing(state) => "{state.name}"
    :face(name, looks_guilty) => name.trim_prefix("The ")
      + if looks_guilty { ", guilty" } else { "" }
    :scenery => "scenery"
  }

  if clip.is_dull { "{subject}, dull" } else { subject }
}

fn mark(reaction: Reaction, place: Size) -> Run {
  visit = reaction.visit
  if place < visit.start or place >= visit.end { return run("    ") }
  if visit.has_left and place + 1 == visit.end { return run("  × ", look.failure) }
  if place < reaction.remembers_from { run("  ○ ", look.faint) } else { run("  ● ") }
}
