// A plain model of what a level's page shows after each key, and the tests that hold the page to
// it. What the viewers think comes from model.tests.
import ./clips { Clip, spell }
import ./desk { time_per_clip }
import ./level { Goal, Level }
import ./model
import ./player { Player, any_level, fits, keys_for, levels_to_try }

// What the screen should be showing. `played` counts clips, while a screening is still on.
pub data Expected {
  cut: List<Clip>,
  screened: List<Clip>? = none,
  played: Int? = none,
  is_won: Bool = false,
  hints: Int = 0,
  screenings: Int = 0,
}

pub type Step =
  | send(clip: u8, place: u8)
  | copy_answer
  | enter
  | watch_a_clip
  | ask_for_hint
  | look_at_menu

// Takes the step both on the keyboard and in what's expected, and returns the screen.
pub fn take_step(edit player: Player, step: Step, level: Level, edit expected: Expected) -> Text {
  played = expected.played.take()
  match step {
    :send(clip, place) => {
      moved = expected.cut.remove(clip % level.clips.size)
      expected.cut.insert(place % level.clips.size, moved)
      player.press("{moved.letter.lower_ascii()}{place % level.clips.size + 1}")
    }
    :copy_answer => {
      expected.cut = level.answer
      player.press(keys_for(spell(level.answer)))
    }
    :enter => {
      if played is none {
        (expected.screened, expected.played) = (expected.cut, 1)
        expected.screenings += 1
        if level.goals.all(goal => is_met(goal, expected.cut)) { expected.is_won = true }
      }

      player.press("\r")
    }
    :watch_a_clip => {
      if played is some(count) and count < level.clips.size { expected.played = count + 1 }
      player.wait(time_per_clip)
    }
    :ask_for_hint => {
      (expected.played, expected.hints) = (played, min(expected.hints + 1, level.clips.size))
      player.press("h")
    }
    :look_at_menu => player.press("l\r")
  }
}

fn is_met(goal: Goal, video: [Clip]) -> Bool {
  model.outcome(goal.viewer, video).belief == goal.belief
}

// Returns what should follow the clip's caption: its tags, padded to 20 columns, and then its
// marks, which take 4 columns for each viewer. The spaces at both ends are trimmed.
fn expected_row_end(level: Level, expected: Expected, clip: Clip) -> Text {
  var words: List<Text> = [
    match clip.subject {
      :thing(:whole) => "whole"
      :thing(:ruined) => "ruined"
      :scenery => "scenery"
      :face(name, _) => name.trim_prefix("The ")
    },
  ]
  if clip.subject is :face(_, true) { words.push("guilty") }
  if clip.is_dull { words.push("dull") }

  var row = " {words.join(", ")}".pad_end(20)
  if expected.screened != expected.cut { return row.trim() }
  for goal in level.goals {
    outcome = model.outcome(goal.viewer, expected.cut[..expected.played else expected.cut.size])
    row.add(
      if outcome.has_left and outcome.seen.last() == clip {
        "  × "
      } else if outcome.recalled.has(clip) {
        "  ● "
      } else if outcome.seen.has(clip) {
        "  ○ "
      } else {
        "    "
      }
    )
  }

  row.trim()
}

fn expect_video(screen: Str, level: Level, expected: Expected) {
  rows = screen.lines()
  top = rows.find_where(row => row.contains("Your cut")) else panic("no video in {screen}")
  names = level.goals.map(goal => goal.viewer.name).join(" ")
  expect rows[top].contains(names) == (expected.screened == expected.cut)
  expect rows[top].contains(" {spell(level.answer[..expected.hints])})") == (expected.hints > 0)
  for place, clip in expected.cut {
    (_, rest) = rows[top + 1 + place].cut_text("{place + 1} [{clip.letter}] {clip.caption}")
    expect rest?.trim() == expected_row_end(level, expected, clip)
  }
}

fn expect_viewer(screen: Str, level: Level, expected: Expected, goal: Goal) {
  rows = screen.lines().map(row => row.trim())
  intro = "{goal.viewer.name} {goal.viewer.habits()}"
  top = rows.find_where(row => row.ends_with(intro)) else panic("no {intro} in {screen}")
  sign = rows[top].trim_suffix(intro)
  said = "{rows[top + 2]} {rows[top + 3]}".trim()
  expect rows[top + 1] == "Must believe: {level.story.statement(goal.belief)}"

  video = expected.screened else {
    expect sign == "" and said == "No comment yet."
    return
  }

  outcome = model.outcome(goal.viewer, video[..expected.played else video.size])
  belief = level.story.statement(outcome.belief)
  if expected.played is not none {
    thought = if outcome.has_left { "Left thinking: {belief}" } else { "Thinks so far: {belief}" }
    expect sign == "" and said == if outcome.seen.is_empty() { "Not here yet." } else { thought }
    return
  }

  pointers = said.split('[').list()[1..].map(rest => rest[..1]).join("")
  expect sign == if outcome.belief == goal.belief { "✓ " } else { "✗ " }
  expect said.starts_with("“{belief}") and said.ends_with("”")
  expect pointers == spell(outcome.reasons.flat_map(reason => reason.clips))
}

// Plays the level that's open, and reads the whole screen after each step.
fn follow_model(edit player: Player, steps: [Step], is_shuffled: Bool = false) {
  level = copy player.app.round().level
  var expected = Expected {
    cut: if is_shuffled { player.app.round().cut.clips } else { level.clips },
  }

  for step in steps {
    screen = take_step(edit player, step, level, edit expected)
    expect fits(screen)
    expect_video(screen, level, expected)
    for goal in level.goals { expect_viewer(screen, level, expected, goal) }

    has_ended = expected.played is none
    is_current = expected.screened == expected.cut
    all_agree = level.goals.all(goal => is_met(goal, expected.cut))
    expect screen.contains("That's a wrap") == (has_ended and is_current and all_agree)
    expect screen.contains("✓ won") == (has_ended and expected.is_won)
    expect screen.lines()[0].contains(" {expected.screenings} screening")
    if expected.screened is some(video) {
      expect screen.contains("your last screening, {spell(video)}") == not is_current
    }
  }
}

test "the screen agrees with a plain model" (seed: Int, level: u8, steps: List<Step>) {
  var player = Player.on_level(any_level(level), seed: seed)
  follow_model(edit player, steps.first_items(30))
}

test "each level's screen agrees with the model through a screening, a win and a recut" {
  var player = Player.on_level(each(1..=levels_to_try))
  screening: List<Step> = [Step.enter] + List.filled(7, Step.watch_a_clip)
  follow_model(
    edit player,
    screening + [:copy_answer] + screening + [:send(0, 2), :look_at_menu, :enter, :enter],
  )
}

test "a level that's started over agrees with the model through a screening and a win" {
  var player = Player.on_level(each(1..=levels_to_try))
  _ = player.press("ha3\r\rlxy\r")
  follow_model(
    edit player,
    [:enter, :enter, :ask_for_hint, :copy_answer, :enter, :enter],
    is_shuffled: true,
  )
}
