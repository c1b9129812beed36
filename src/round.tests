import ./campaign

fn first_round() -> Round { Round.new(campaign.levels()[0]) }

test "a winning order only counts once it's screened" {
  var round = first_round()
  round.screen()
  expect round.is_up_to_date() and not round.has_been_won
  round.move(:send_to(3))
  expect not round.is_up_to_date() and not round.is_triumph() and not round.has_been_won
  round.screen()
  expect round.is_triumph() and round.has_been_won and round.screenings == 2
}

test "a level stays won when the player tries something else" {
  var round = first_round()
  round.move(:send_to(3))
  round.screen()
  round.move(:send_to(0))
  round.screen()
  expect round.has_been_won and not round.is_triumph()
}

test "screening drops the clip that's held" {
  var round = first_round()
  round.move(:grab_or_drop)
  round.screen()
  expect not round.cut.is_holding
}
