import ./player { Player, screen_after }

test "the rules fit on a screen, and close to where the player was" {
  var player = Player.on_level(1)
  before = player.press("a3")
  expect player.press("?").contains("How viewers think") and not player.press("").contains("┃")
  expect player.press("a1" + each("?", "\r", "\x1b")) == before
}

test "the rules say how forgetting works" {
  expect screen_after("?").contains(each("only the last 3 clips", "their reason to leave"))
}

test "the rules say that starting over shuffles the clips" {
  expect screen_after("?").contains("Starting over shuffles the clips.")
}
