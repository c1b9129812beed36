// Each viewer's habits, what the level wants them to believe, and their latest comment.
import extra/term_ui as ui
import extra/tui { Run, Style }
import ./clips { letters }
import ./comments { Comment }
import ./level { Goal }
import ./look { run }
import ./reactions { Reaction }
import ./round { Round }
import ./stories { Story }

const name_width = 6

pub fn show(round: Round, gap: Size) {
  look.heading("Audience", note(round))
  responses = round.reactions()
  ui.column(gap: gap, () => {
    for index, goal in round.level.goals { viewer(round.level.story, goal, responses.get(index)) }
  })
}

fn note(round: Round) -> Text {
  screened = round.screened else return ""
  if round.is_up_to_date() { return " ● saw  ○ saw but forgot  × saw and left" }
  " comments on your last screening, {letters(screened)}"
}

fn viewer(story: Story, goal: Goal, response: Reaction?) {
  ui.row(() => {
    ui.styled_text(
      [verdict(goal, response), run(goal.viewer.name, look.strong)],
      width: :fixed(name_width),
    )
    ui.column(width: :fill, () => {
      ui.text(goal.viewer.habits())
      ui.styled_text([
        run("Must believe: ", look.faint),
        run(story.statement(goal.belief), look.accent),
      ])
      if response is some(reaction) {
        ui.styled_text(quote(comments.write(story, reaction), verdict(goal, reaction).style))
      } else {
        ui.text("No comment yet.", style: look.faint)
      }
    })
  })
}

fn verdict(goal: Goal, response: Reaction?) -> Run {
  reaction = response else return run("  ")
  if reaction.belief == goal.belief { run("✓ ", look.success) } else { run("✗ ", look.failure) }
}

fn quote(comment: Comment, headline_style: Style) -> List<Run> {
  var runs: List<Run> = [run("“"), run(comment.headline, headline_style)]
  for phrase in comment.phrases {
    runs.push(run(if phrase.clips.is_empty() { " {phrase.lead}" } else { " {phrase.lead} " }))
    for clip in phrase.clips { runs.push(run("[{clip.letter}]", look.clip_style(clip))) }
    runs.push(run(phrase.tail))
  }

  runs + [run("”")]
}
