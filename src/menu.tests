// The list of levels. questions.tests has starting over and deleting.
import ./campaign
import ./clips { spell }
import ./player { Player, fits, keys_for, screen_after }

test "the menu opens any level, and ticks those that are won" {
  var player = Player.at_menu()
  expect player.press("").contains("12  The director's cut") and not player.press("").contains("✓")
  expect player.press("jj\x1b[Bk\r").contains("Level 3: Split the room")
  _ = player.press(keys_for("DEBAC") + "\r\r")
  expect player.press(each("l", "\x1b")).contains("✓  3  Split the room")
}

test "r in the menu, or n on the last level, deals a new one that can be won" {
  var player = Player.at_menu()
  first_random = campaign.level_count + 1
  expect player.press("r").contains("Level {first_random}: The ")
  for number in first_random + 1..30 {
    expect player.press("n").contains("Level {number}: The ")
    screen = player.press(keys_for(spell(player.app.round().level.answer)) + "\r\r")
    expect screen.contains("That's a wrap") and fits(screen)
  }
}

test "the list has its opening words from 18 rows up" {
  (rows, has_words) = each((18, true), (17, false))
  var player = Player.at_menu((80, rows))
  expect player.press("").contains("Every clip is true") == has_words
}

test "the list's key line and the rules page give x and d" {
  expect screen_after("l").lines()[23].contains(each("↑↓ pick", "x start over  d delete", "q quit"))
  expect screen_after("?").contains(each("x starts a level over", "d deletes a random one"))
}

test "the list's columns line up where the numbers get longer" {
  var player = Player.at_menu()
  for _ in campaign.level_count..101 { player.app.deal_level() }
  rows = player.press("l").lines().filter(row => row.contains(" clips for "))
  expect rows.any(row => row.contains(" 99  ")) and rows.any(row => row.contains(" 101  "))
  expect Set.of(rows.map(row => row.find_bytes(" clips for "))).size == 1
}
