import ./player { Player, screen_after }

test "the rules fit on a screen, and close to where the player was" {
  var player = Player.on_level(1)
  before = player.press("a3")
  expect player.press("?").contains("How viewers think") and not player.press("").contains("┃")
  expect player.press("a1" + each("?", "\r", "\x1b")) == before
}

test "the rules say how forgetting works" {
  expect screen_after("?").contains(each("only the last 3 clips", "their reason to leave"))
}

test "the rules say that starting over shuffles the clips" {
  expect screen_after("?").contains("Starting over shuffles the clips.")
}

test "a screening waits while the rules are open" {
  var player = Player.on_level(1)
  _ = player.press("\r?")
  _ = player.wait(5s)
  waiting = player.press("?")
  expect waiting.contains("► 1 [A]") and not waiting.contains("“")
  for _ in 0..40 { _ = player.wait(100ms) }
  ended = player.press("")
  expect ended.contains("“The child ate the cake!") and ended.contains(" 1 screening")
}
