// A level's page and its keys, in a terminal that's large enough for it.
import ./campaign
import ./clips { spell }
import ./player {
  Player, fits, keys_for, keys_to_level, largest_level, levels_to_try, screen_after,
}

test "a level shows its clips, and each viewer's habits and goal" {
  screen = screen_after("")
  expect screen.contains("> 1 [A] A dog looks guilty.") and screen.contains("dog, guilty")
  expect screen.contains("4 [D] A child licks a spoon.")
  expect screen.contains("Ada Picks the last face. Stays to the end.")
  expect screen.contains("Must believe: The dog ate the cake")
}

test "arrows, j and k, or a letter and a digit move a clip" {
  expect screen_after(each(" \x1b[B\x1b[B\x1b[B\x1b[A", " jjjk", "a3", "A3")).contains("3 [A]")
}

test "each letter and digit of the largest level works, and none is another key's" {
  (letter, place) = (each(0..7), each(0..7))
  var player = Player.on_level(largest_level)
  _ = player.press("{"abcdefg".char_list()[letter]}{place + 1}")
  round = player.app.round()
  expect round.cut.clips[place] == round.level.clips[letter]
  expect player.app.current == largest_level - 1 and player.app.page is :desk and round.hints == 0
}

test "h gives hints, and they're counted" {
  expect screen_after("hh").contains("one winning cut starts DB)")
  expect screen_after("hh").contains("2 hints, 0 screenings")
  expect screen_after("hhhhh").contains("one winning cut is DBCA)")
}

test "the video plays a clip at a time before the comments arrive" {
  var player = Player.on_level(1)
  expect player.press("a4\r").contains("► 1 [B]")
  for _ in 0..2 { _ = player.wait(time_per_clip) }
  expect player.press("").contains("► 3 [D]")
  expect player.press("").contains("Thinks so far: The child ate the cake")
  expect not player.wait(time_per_clip).contains("✓")
  expect player.wait(time_per_clip).contains("“The dog ate the cake!")
}

test "moving a clip ends the playback" {
  expect screen_after("\ra2").contains("“The child ate")
    and screen_after("\ra2").contains("> 2 [A]")
}

test "Space skips to the comments while the video plays, and grabs no clip" {
  var player = Player.at_menu()
  expect player.press("j ").contains("Level 2: The little baker")
  screen = player.press("\r ")
  expect screen.contains("✗ Ada") and screen.contains("“The child ate the cake!")
  expect screen.contains("> 1 [A]") and screen.lines()[23].contains("Space grab")
}

test "going to another level ends the playback, and the screening counts" {
  var player = Player.at_menu()
  expect player.press("j\r\r").contains("► 1 [A]")
  screen = player.press(each("np", "pn"))
  expect screen.contains("Level 2:") and screen.contains(" 1 screening")
  expect not screen.contains("►") and screen.contains("“The child ate the cake!")
}

test "a screening brings comments, which stay while the player recuts" {
  comment = "“The child ate the cake! First cake [B], then crumbs [C]."
  expect screen_after("\r\r").contains(comment) and screen_after("\r\r").contains("✗ Ada")
  expect screen_after("\r\ra4").contains(comment)
  expect screen_after("\r\ra4").contains("comments on your last screening, ABCD")
}

test "marks show which clips each viewer saw" {
  rows = screen_after(keys_to_level(4) + "\r\r").lines().filter(line => line.contains("] The "))
  expect rows.any(row => row.contains("4 [D]") and row.trim_end().ends_with("●   ×"))
  expect rows.any(row => row.contains("5 [E]") and row.trim_end().ends_with(" ●"))
}

test "an order gets the same reactions, whatever was screened in between" (
  level: u8,
  detours: List<(u8, u8)>,
) {
  var player = Player.on_level(1 + level % campaign.level_count)
  opening = spell(player.app.round().cut.clips)
  first = player.press("\r\r")
  for (clip, place) in detours.first_items(10) {
    _ = player.press("{opening.char_list()[clip % opening.size]}{place % opening.size + 1}\r\r")
  }

  again = player.press(keys_for(opening) + "\r\r")
  expect again.cut_text("Audience").1 == first.cut_text("Audience").1 and again.contains("“")
}

test "every level can be won from the keyboard" {
  var player = Player.on_level(1)
  for round in App.new(0).rounds {
    expect not player.press("\r\r").contains("That's a wrap")
    screen = player.press(keys_for(spell(round.level.answer)) + "\r\r")
    expect screen.contains("That's a wrap") and not screen.contains("✗")
    _ = player.press("n")
  }
}

test "every level fits in 80 by 24 without scrolling" {
  var player = Player.on_level(1)
  for round in App.new(0).rounds {
    screen = player.press("\r\r")
    expect screen.contains(round.level.brief) and fits(screen)
    _ = player.press("n")
  }
}

test "every level still fits when more rows make room for gaps" {
  var player = Player.on_level(1, (80, each(25..=29)))
  for _ in 1..=levels_to_try {
    expect fits(player.press("\r\r"))
    _ = player.press("n")
  }
}
