// Each viewer's habits, what the level wants them to believe, and their latest comment.
import extra/term_ui as ui
import extra/tui { Run, Style }
import ./clips { letters }
import ./comments { Comment }
import ./level { Goal }
import ./look { run }
import ./reactions { Reaction }
import ./round { Round }
import ./stories { Story }

const name_width = 6

pub fn show(round: Round, gap: Size) {
  look.heading("Audience", note(round))
  responses = round.reactions()
  ui.column(gap: gap, () => {
    for index, goal in round.level.goals { viewer(round, goal, responses.get(index)) }
  })
}

fn note(round: Round) -> Text {
  screened = round.screened else return ""
  if round.is_up_to_date() { return " ● saw  ○ saw but forgot  × saw and left" }
  " comments on your last screening, {letters(screened)}"
}

fn viewer(round: Round, goal: Goal, response: Reaction?) {
  story = round.level.story
  is_playing = round.playhead is not none
  sign = if response is some(reaction) and not is_playing {
    verdict(goal, reaction)
  } else {
    run("  ")
  }

  ui.row(() => {
    ui.styled_text([sign, run(goal.viewer.name, look.strong)], width: :fixed(name_width))
    ui.column(width: :fill, () => {
      ui.text(goal.viewer.habits())
      ui.styled_text([
        run("Must believe: ", look.faint),
        run(story.statement(goal.belief), look.accent),
      ])
      said: List<Run> = match response {
        none => [run("No comment yet.", look.faint)]
        some(reaction) if is_playing => passing_thought(story, reaction)
        some(reaction) => quote(comments.write(story, reaction), sign.style)
      }

      // Most comments take two rows, and the viewers below shouldn't jump when one arrives.
      ui.row(() => {
        ui.styled_text(said, width: :fill)
        ui.column(width: :fixed(0), height: :fixed(2), () => {})
      })
    })
  })
}

fn verdict(goal: Goal, reaction: Reaction) -> Run {
  if reaction.belief == goal.belief { run("✓ ", look.success) } else { run("✗ ", look.failure) }
}

fn passing_thought(story: Story, reaction: Reaction) -> List<Run> {
  visit = reaction.visit
  if visit.start == visit.end { return [run("Not here yet.", look.faint)] }
  lead = if visit.has_left { "Left thinking: " } else { "Thinks so far: " }
  [run(lead, look.faint), run(story.statement(reaction.belief))]
}

fn quote(comment: Comment, headline_style: Style) -> List<Run> {
  var runs: List<Run> = [run("“"), run(comment.headline, headline_style)]
  for phrase in comment.phrases {
    runs.push(run(if phrase.clips.is_empty() { " {phrase.lead}" } else { " {phrase.lead} " }))
    for clip in phrase.clips { runs.push(run("[{clip.letter}]", look.clip_style(clip))) }
    runs.push(run(phrase.tail))
  }

  runs + [run("”")]
}
