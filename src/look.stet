// The styles and small pieces that the screens share. Color only repeats what the words say, so
// the game is as clear without it.
import extra/term_ui as ui
import extra/tui { Run, Style }
import ./clips { Clip }

pub const plain = Style {}
pub const strong = Style { bold: true }
pub const faint = Style { dim: true }
pub const accent = Style { color: :yellow, bold: true }
pub const success = Style { color: :green, bold: true }
pub const failure = Style { color: :red, bold: true }

pub fn run(text: Str, style: Style = plain) -> Run { Run { text, style } }

// A clip has the same color in the video and in the comments that point to it.
pub fn clip_style(clip: Clip) -> Style {
  match clip.subject {
    :thing(:whole) => Style { color: :green }
    :thing(:ruined) => Style { color: :red }
    :face(_, false) => Style { color: :cyan }
    :face(_, true) => Style { color: :magenta }
    :scenery => plain
  }
}

// How a clip is named, both in the video and in the comments that point to it.
pub fn pointer(clip: Clip) -> Run {
  claim is_pointer_to(result, clip)

  run("[{clip.letter}]", clip_style(clip))
}

pub spec fn is_pointer_to(drawn: Run, clip: Clip) -> Bool { drawn.text == "[{clip.letter}]" }

// Where the letters all differ, no clip can be taken for another.
pub proof fn a_pointer_names_one_place(drawn: Run, video: [Clip]) {
  require video.all_distinct(clip => clip.letter), every clip in video { 'A' <= clip.letter <= 'G' }

  claim every place, one in video {
    every other_place, other in video {
      if is_pointer_to(drawn, one) and is_pointer_to(drawn, other) { place == other_place }
    }
  }
}

// A rule across the screen, with a title at its left and a note at its right.
pub fn heading(title: Str, note: Str) { spread([run(title, strong)], "─", [run(note, faint)]) }

// Draws text at each end of a row, with `filler` between. If they don't both fit, the one on the
// right goes below.
pub fn spread(left: [Run], filler: Str, right: [Run]) {
  ui.with_size(height: :fit, (columns, _) => {
    spare = columns - tui.row_width(left) - tui.row_width(right)
    if spare > 0 {
      return ui.styled_text(
        left + [run(" {filler.repeat(spare - 1)}", faint)] + right,
        wraps: false,
      )
    }

    ui.styled_text(left)
    if tui.row_width(right) > 0 { ui.styled_text(right, align: :right) }
  })
}

// This goes before a page's title, so that it stays on the top line when that wraps.
pub fn save_warning(is_unsaved: Bool) -> List<Run> {
  if is_unsaved { [run("not saved  ", failure)] } else { [] }
}

// Lists keys, each with what it does.
pub fn key_line(keys: [(Str, Str)]) {
  ui.styled_text(keys.flat_map(((key, action)) => [run(key, accent), run(" {action}  ", faint)]))
}
