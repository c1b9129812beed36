import ./clips { spell }

test "a level is as it was left when the player comes back" {
  var app = App.new(0)
  app.move(:send_to(3))
  app.screen()
  app.next_level()
  expect spell(app.round().cut.clips) == "ABCD" and not app.round().has_been_won
  app.previous_level()
  app.previous_level()
  expect spell(app.round().cut.clips) == "BCDA" and app.round().has_been_won
}

test "random levels differ from seed to seed, and from one to the next" {
  var dealt = List<List<clips.Clip>>()
  for seed in 0..3 {
    var app = App.new(seed)
    for _ in 0..3 {
      app.deal_level()
      dealt.push_unique(app.round().level.clips)
    }
  }

  expect dealt.size == 9
}
