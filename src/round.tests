import ./campaign

fn first_round() -> Round { Round.new(campaign.levels()[0]) }

test "a winning order only counts once it's screened" {
  var round = first_round()
  round.screen()
  expect round.is_up_to_date() and not round.has_been_won
  round.move(:send_to(3))
  expect not round.is_up_to_date() and not round.is_triumph() and not round.has_been_won
  round.screen()
  round.skip_playback()
  expect round.is_triumph() and round.has_been_won and round.screenings == 2
}

test "a level stays won when the player tries something else" {
  var round = first_round()
  round.move(:send_to(3))
  round.screen()
  round.move(:send_to(0))
  round.screen()
  round.skip_playback()
  expect round.has_been_won and not round.is_triumph()
}

test "screening drops the clip that's held" {
  var round = first_round()
  round.move(:grab_or_drop)
  round.screen()
  expect not round.cut.is_holding
}

test "beliefs change as the video plays, and the win waits for its end" {
  var round = first_round(), thoughts = List<Text>()
  round.move(:send_to(3))
  round.screen()
  while round.playhead is not none {
    expect not round.is_triumph()
    thoughts.push(round.level.story.statement(round.reactions()[0].belief))
    round.play_next_clip()
  }

  expect round.is_triumph()
  expect thoughts == [
    "Nothing happened",
    "Somebody unknown ate the cake",
    "The child ate the cake",
    "The dog ate the cake",
  ]
}

test "hints spell out a winning order, and then stop" {
  var round = first_round(), hints = List<Text>()
  for _ in 0..5 {
    round.take_hint()
    hints.push(clips.letters(round.hinted_clips()))
  }

  expect hints == ["D", "DB", "DBC", "DBCA", "DBCA"] and round.hints == 4
  expect round.level.is_won_by(round.hinted_clips())
}
