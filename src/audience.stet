// Each viewer's habits, what the level wants them to believe, and their latest comment.
part proofs/audience

import extra/term_ui as ui
import extra/tui { Run, Style }
import ./clips { Clip, spell }
import ./comments { Comment, cited_by, pointed_to }
import ./habits { follows, recalled_by, sees }
import ./level { Goal }
import ./look { is_pointer_to, run }
import ./reactions { Reaction, react }
import ./round { Round }
import ./stories { Story }
import ./viewers { Viewer }

const name_width = 6

// What's drawn for one viewer: the ✓ or ✗ beside their name, and what they have to say.
data Card { goal: Goal, sign: Run, said: List<Run> }

pub fn show(round: Round, gap: Size) {
  look.heading("Audience", note(round))
  ui.column(gap: gap, () => {
    for card in cards(round) { draw(round.level.story, card) }
  })
}

fn note(round: Round) -> Text {
  // Comments on some other order than the one shown say which order that was.
  claim if round.screened is some(video) and video != round.cut.clips {
    result.ends_with(spell(video))
  }

  screened = round.screened else return ""
  if round.is_up_to_date() { return " ● saw  ○ saw but forgot  × saw and left" }
  " comments on your last screening, {spell(screened)}"
}

fn draw(story: Story, card: Card) {
  viewer = card.goal.viewer
  ui.row(() => {
    ui.styled_text([card.sign, run(viewer.name, look.strong)], width: :fixed(name_width))
    ui.column(width: :fill, () => {
      ui.text(viewer.habits())
      ui.styled_text([
        run("Must believe: ", look.faint),
        run(story.statement(card.goal.belief), look.accent),
      ])

      // Most comments take two rows, and the viewers below shouldn't jump when one arrives.
      ui.row(() => {
        ui.styled_text(card.said, width: :fill)
        ui.column(width: :fixed(0), height: :fixed(2), () => {})
      })
    })
  })
}

fn cards(round: Round) -> List<Card> {
  spec has_ended = round.screened is not none and round.playhead is none
  claim result.map(card => card.goal) == round.level.goals
  claim has_ended or every card in result { card.sign.text == "  " }

  // From the end of a screening until the next, however the player recuts, each viewer has a
  // verdict and a comment on the order that was screened.
  claim if has_ended and round.screened is some(video) {
    every card in result { has_right_sign(card, video) }
  }

  claim if has_ended and round.screened is some(video) {
    every card in result {
      is_comment_on(card.said, round.level.story, react(card.goal.viewer, video))
    }
  }

  // The banner for a win comes exactly when the cut that's shown has a ✓ from everybody.
  claim round.is_triumph()
    == (round.screened == round.cut.clips and every card in result { card.sign.text == "✓ " })

  responses = round.reactions()
  List.filled_by(round.level.goals.size, index => {
    goal = round.level.goals[index]
    proof reactions.believes_what_follows(goal.viewer, round.played(), goal.belief)
    card(round, goal, responses.get(index))
  })
}

spec fn has_right_sign(card: Card, video: [Clip]) -> Bool {
  viewer = card.goal.viewer
  is_met = follows(card.goal.belief, viewer.hunch, recalled_by(viewer, video))
  card.sign.text == if is_met { "✓ " } else { "✗ " }
}

// After the quotation mark comes the belief, and then the pointers are to the reasons' clips, in
// order, with none added or left out.
spec fn is_comment_on(said: [Run], story: Story, reaction: Reaction) -> Bool {
  said.size > 2
    and said[1].text.starts_with(story.statement(reaction.belief))
    and are_pointers_to(pointers_in(said[2..]), cited_by(reaction.reasons))
}

spec fn pointers_in(said: [Run]) -> [Run] { said.filter(drawn => drawn.text.starts_with("[")) }

spec fn are_pointers_to(pointers: [Run], cited: [Clip]) -> Bool {
  pointers.size == cited.size
    and every index, clip in cited { is_pointer_to(pointers[index], clip) }
}

fn card(round: Round, goal: Goal, response: Reaction?) -> Card {
  claim if round.playhead is none and response is some(reaction) {
    is_comment_on(result.said, round.level.story, reaction)
  }

  story = round.level.story
  reaction = response
    else return Card { goal, sign: run("  "), said: [run("No comment yet.", look.faint)] }

  if round.playhead is not none {
    return Card { goal, sign: run("  "), said: passing_thought(story, reaction) }
  }

  sign = verdict(goal, reaction)
  Card { goal, sign, said: quote(comments.write(story, reaction), sign.style) }
}

fn verdict(goal: Goal, reaction: Reaction) -> Run {
  if reaction.belief == goal.belief { run("✓ ", look.success) } else { run("✗ ", look.failure) }
}

fn passing_thought(story: Story, reaction: Reaction) -> List<Run> {
  visit = reaction.visit
  if visit.start == visit.end { return [run("Not here yet.", look.faint)] }
  lead = if visit.has_left { "Left thinking: " } else { "Thinks so far: " }
  [run(lead, look.faint), run(story.statement(reaction.belief))]
}

fn quote(comment: Comment, headline_style: Style) -> List<Run> {
  proved require every phrase in comment.phrases { not phrase.tail.starts_with("[") }
  claim result.size > 2 and result[1].text == comment.headline
  claim are_pointers_to(pointers_in(result[2..]), pointed_to(comment.phrases))

  var runs: List<Run> = [run("“"), run(comment.headline, headline_style)]
  for done, phrase in comment.phrases {
    invariant are_pointers_to(pointers_in(runs[2..]), pointed_to(comment.phrases[..done]))

    runs.push(run(if phrase.clips.is_empty() { " {phrase.lead}" } else { " {phrase.lead} " }))
    for count, clip in phrase.clips {
      invariant are_pointers_to(
        pointers_in(runs[2..]),
        pointed_to(comment.phrases[..done]) + phrase.clips[..count],
      )

      runs.push(look.pointer(clip))
    }

    runs.push(run(phrase.tail))
  }

  runs + [run("”")]
}
