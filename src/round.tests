import ./campaign
import ./model

fn first_round() -> Round { Round.new(campaign.levels()[0]) }

test "a winning order only counts once it's screened" {
  var round = first_round()
  round.screen()
  expect round.is_up_to_date() and not round.has_been_won
  round.move(:send_to(3))
  expect not round.is_up_to_date() and not round.is_triumph() and not round.has_been_won
  round.screen()
  round.skip_playback()
  expect round.is_triumph() and round.has_been_won and round.screenings == 2
}

test "a level stays won when the player tries something else" {
  var round = first_round()
  round.move(:send_to(3))
  round.screen()
  round.move(:send_to(0))
  round.screen()
  round.skip_playback()
  expect round.has_been_won and not round.is_triumph()
}

test "screening drops the clip that's held" {
  var round = first_round()
  round.move(:grab_or_drop)
  round.screen()
  expect not round.cut.is_holding
}

test "beliefs change as the video plays, and the win waits for its end" {
  var round = first_round(), thoughts = List<Text>()
  round.move(:send_to(3))
  round.screen()
  while round.playhead is not none {
    expect not round.is_triumph()
    thoughts.push(round.level.story.statement(round.reactions()[0].belief))
    round.play_next_clip()
  }

  expect round.is_triumph()
  expect thoughts == [
    "Nothing happened",
    "Somebody unknown ate the cake",
    "The child ate the cake",
    "The dog ate the cake",
  ]
}

test "hints spell out a winning order, and then stop" {
  var round = first_round(), hints = List<Text>()
  for _ in 0..5 {
    round.take_hint()
    hints.push(clips.spell(round.hinted_clips()))
  }

  expect hints == ["D", "DB", "DBC", "DBCA", "DBCA"] and round.hints == 4
  expect round.level.is_won_by(round.hinted_clips())
}

test "starting over draws every order but letter order, the last cut and those that win" {
  var round = first_round(), rng = random.new(0)
  round.move(:send_to(each(0..4)))
  drawn = List.filled_by(500, _ => clips.spell(round.started_over(edit rng).cut.clips))

  // Ada blames the dog if the cake [B] comes before the crumbs [C], and the child [D] before it.
  winning: List<Text> = ["BCDA", "BDAC", "BDCA", "DABC", "DBAC", "DBCA"]
  barred = winning + ["ABCD", clips.spell(round.cut.clips)]
  orders = clips.every_order(round.level.clips).map(order => clips.spell(order))
  expect Set.of(drawn) == Set.of(orders).difference(Set.of(barred))
}

test "no level of the twelve is won as it's started over" (seed: Int) {
  var rng = random.new(seed)
  for level in campaign.levels() {
    video = Round.new(level).started_over(edit rng).cut.clips
    expect level.goals.any(goal => model.outcome(goal.viewer, video).belief != goal.belief)
  }
}

test "a round resumes as it was, but with no clip held and nothing playing" {
  var round = first_round()
  round.take_hint()
  round.move(:send_to(3))
  round.screen()
  if each(false, true) { round.move(:grab_or_drop) }
  resumed = Round.resume(round.level, round.progress()) else panic("it was refused")

  round.skip_playback()
  round.move(:select('A'))
  expect resumed == round and resumed.is_triumph()
}

// The first level after one screening, which won it.
fn won() -> Progress {
  order = "BCDA".char_list()
  Progress { cut: order, cursor: 3, screened: order, screenings: 1, hints: 4, has_been_won: true }
}

fn resume_first(progress: Progress) -> Round? { Round.resume(first_round().level, progress) }

test "an order with a clip that's doubled, missing or unknown can't be resumed" {
  order = each("BCDB", "BCDAA", "BCD", "", "BCDE", "bcda").char_list()
  expect resume_first(Progress { ..won(), cut: order }) is none
  expect resume_first(Progress { ..won(), screened: order }) is none
}

test "counts and wins that no play could lead to can't be resumed" {
  losing = "ABCD".char_list()
  expect resume_first(won()) is not none
  expect resume_first(Progress { ..won(), screened: losing, screenings: 2 }) is not none
  impossible = each(
    Progress { ..won(), cursor: 4 },
    Progress { ..won(), hints: 5 },
    Progress { ..won(), screenings: 0 },
    Progress { ..won(), screenings: -1 },
    Progress { ..won(), has_been_won: false },
    Progress { ..won(), has_been_won: false, screenings: 2 },
    Progress { ..won(), screened: losing },
    Progress { ..won(), screened: none, screenings: 0 },
    Progress { ..won(), screened: none, has_been_won: false },
  )
  expect resume_first(impossible) is none
}

test "a screening adds one to the count, even of the same cut, up to the largest" {
  largest = Int.max_value()
  (before, after) = each((1, 2), (largest - 1, largest), (largest, largest))
  var round = resume_first(Progress { ..won(), screenings: before }) else panic("refused")
  round.screen()
  expect round.screenings == after
}

test "a round with the largest count can still be screened and resumed" {
  var round = resume_first(Progress { ..won(), screenings: Int.max_value() }) else panic("refused")
  round.screen()
  expect round.playhead == 0 and resume_first(round.progress()) is not none
}
