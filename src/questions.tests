// Starting a level over and deleting one, and the question that comes before each.
import ./app { App }
import ./campaign
import ./player { Player, keys_for, largest_level, min_rows, page_down, screen_after }

test "x and then y starts the picked level over, and no other" {
  var player = Player.on_level(1)
  _ = player.press("a4\r\rn" + "hh" + keys_for("ACBD") + "\r\rl")
  first = copy player.app.rounds[0]
  expect player.press("x").contains("Start level 2 over? y/n")
  expect player.press("").contains("2 won")
  expect player.press("y").contains("1 won") and not player.press("").contains("y/n")
  expect player.app.rounds[0] == first
  expect player.press("\r").contains(each("> 1 [", " 0 screenings", "No comment yet."))

  // Only the order tells it from a new game's.
  _ = player.press(keys_for("ABCD") + "a")
  expect player.app.round() == App.new(0).rounds[1].value
}

test "starting over drops the clip that's held, and shows place 1 in a short terminal" {
  var player = Player.on_level(largest_level, (80, min_rows))
  _ = player.press("\r\rg ")
  expect player.press(page_down).contains("Must believe")
  _ = player.press("l")
  expect player.press("xy\r").contains("> 1 [")
}

test "x does nothing in a level or on the rules page" {
  expect screen_after("a4\r\r" + each("xyl", "l?xy?")).contains("1 won")
}

test "d and then y deletes a random level, and the pick goes to the next or else the last" {
  var player = Player.at_menu()
  _ = player.press("rlrlrhl")
  before = copy player.app.rounds
  expect player.press("kd").contains("Delete level 14? y/n")
  expect player.press("y").contains("14  {before[14].level.title}")
  expect player.app.rounds == before[..13] + before[14..] and player.app.current == 13
  _ = player.press("dy")
  expect player.app.rounds == before[..13] and player.app.current == 12
  _ = player.press("dy")
  expect player.app.rounds == before[..12] and player.app.current == 11
}

test "d does nothing on the first twelve levels" {
  var player = Player.at_menu()
  list = player.press("rl" + "k".repeat(each(1..=campaign.level_count)))
  expect player.press("d") == list and player.press("y") == list
}

test "any key but y only cancels a question" {
  var player = Player.on_level(1)
  list = player.press("lrhl")
  before = copy player.app.rounds
  expect player.press(each("x", "d")).contains("? y/n")
  key = each("n", "q", "Y", "x", "r", "j", "?", " ", "\r", "\t", "\x1b", "\x1b[B", "\x1by", "\x19")
  expect player.press(key) == list and player.press("y") == list
  expect player.app.rounds == before and not player.session.has_quit()
}

test "a pasted y doesn't answer a question" {
  var player = Player.on_level(1)
  list = player.press("a4\r\rl")
  expect player.press("x\x1b[200~y\x1b[201~") == list
}

test "clicking on another level cancels a question" {
  var player = Player.on_level(1)
  _ = player.press("a4\r\rlrl")
  row = player.press(each("x", "d")).lines().find_where(line => line.contains("Bad dog"))
    else panic("no row")
  expect not player.press("\x1b[<0;9;{row + 1}M\x1b[<0;9;{row + 1}m").contains("y/n")
  expect player.app.current == 0 and player.press("y").contains("1 won")
  expect player.app.rounds.size == 13
}
