import ./clips { letters }

test "a level is as it was left when the player comes back" {
  var app = App.new(0)
  app.move(:send_to(3))
  app.screen()
  app.next_level()
  expect letters(app.round().cut.clips) == "ABCD" and not app.round().has_been_won
  app.previous_level()
  app.previous_level()
  expect letters(app.round().cut.clips) == "BCDA" and app.round().has_been_won
}
