// A Session runs the view with no terminal. One Enter screens the video, and a second skips to the
// comments.
import ./clips { letters }
import ./desk { time_per_clip }

type Player { app: App, session: ui.Session }

fn Player.at_menu(size: (Int, Int) = (80, 24)) -> Player {
  Player { app: App.new(0), session: ui.Session.new(size) }
}

// Starts on the first level.
fn Player.new(size: (Int, Int) = (80, 24)) -> Player {
  var player = Player.at_menu(size)
  _ = player.press("\r")
  player
}

// Types the keys, and returns the text on the screen.
fn Player.press(edit self, keys: Str) -> Text {
  @session.send_keys(keys)
  edit app = @app
  @session.render((edit provider) => with ui.View = edit provider { show(edit app) }).text()
}

fn Player.wait(edit self, time: Duration) -> Text {
  @session.advance(time)
  @press("")
}

fn screen_after(keys: Str) -> Text {
  var player = Player.new()
  player.press(keys)
}

// Returns the keys that put the clips in this order.
fn keys_for(order: Str) -> Text {
  var keys = ""
  for place, letter in order.char_list() { keys.add("{letter}{place + 1}") }
  keys
}

test "a level shows its clips, and each viewer's habits and goal" {
  screen = screen_after("")
  expect screen.contains("> 1 [A] A dog looks guilty.") and screen.contains("dog, guilty")
  expect screen.contains("4 [D] A child licks a spoon.")
  expect screen.contains("Ada Picks the last face. Stays to the end.")
  expect screen.contains("Must believe: The dog ate the cake")
}

test "arrows, j and k, or a letter and a digit move a clip" {
  expect screen_after(each(" \x1b[B\x1b[B\x1b[B\x1b[A", " jjjk", "a3", "A3")).contains("3 [A]")
}

test "each letter and digit of the largest level works, and none is another key's" {
  (letter, place) = (each(0..7), each(0..7))
  var player = Player.new()
  _ = player.press("n".repeat(11) + "{"abcdefg".char_list()[letter]}{place + 1}")
  round = player.app.round()
  expect round.cut.clips[place] == round.level.clips[letter]
  expect player.app.current == 11 and player.app.page is :desk and round.hints == 0
}

test "a screening brings comments, which stay while the player recuts" {
  comment = "“The child ate the cake! First cake [B], then crumbs [C]."
  expect screen_after("\r\r").contains(comment) and screen_after("\r\r").contains("✗ Ada")
  expect screen_after("\r\ra4").contains(comment)
  expect screen_after("\r\ra4").contains("comments on your last screening, ABCD")
}

test "the video plays a clip at a time before the comments arrive" {
  var player = Player.new()
  expect player.press("a4\r").contains("► 1 [B]")
  for _ in 0..2 { _ = player.wait(time_per_clip) }
  expect player.press("").contains("► 3 [D]")
  expect player.press("").contains("Thinks so far: The child ate the cake")
  expect not player.wait(time_per_clip).contains("✓")
  expect player.wait(time_per_clip).contains("“The dog ate the cake!")
}

test "moving a clip ends the playback" {
  expect screen_after("\ra2").contains("“The child ate")
    and screen_after("\ra2").contains("> 2 [A]")
}

test "marks show which clips each viewer saw" {
  rows = screen_after("nnn\r\r").lines().filter(line => line.contains("] The "))
  expect rows.any(row => row.contains("4 [D]") and row.trim_end().ends_with("●   ×"))
  expect rows.any(row => row.contains("5 [E]") and row.trim_end().ends_with(" ●"))
}

test "every level can be won from the keyboard" {
  var player = Player.new()
  for round in App.new(0).rounds {
    expect not player.press("\r\r").contains("That's a wrap")
    screen = player.press(keys_for(letters(round.level.answer)) + "\r\r")
    expect screen.contains("That's a wrap") and not screen.contains("✗")
    _ = player.press("n")
  }
}

test "every level fits in 80 by 24 without scrolling" {
  var player = Player.new()
  for round in App.new(0).rounds {
    screen = player.press("\r\r")
    expect screen.contains(round.level.brief)
      and not screen.contains("┃")
      and not screen.contains("…")
    _ = player.press("n")
  }
}

test "a small terminal scrolls to the last viewer" {
  var player = Player.new((50, 14))
  expect not player.press("nnnnnnnnnnn\r\r").contains("Ivy Picks")
  expect player.press("\x1b[6~\x1b[6~\x1b[6~").contains("Grandpa baked")
}

test "the menu opens any level, and ticks those that are won" {
  var player = Player.at_menu()
  expect player.press("").contains("12  The director's cut") and not player.press("").contains("✓")
  expect player.press("jj\x1b[Bk\r").contains("Level 3: Split the room")
  _ = player.press(keys_for("DEBAC") + "\r\r")
  expect player.press(each("l", "\x1b")).contains("✓  3  Split the room")
}

test "the rules fit on a screen, and close to where the player was" {
  var player = Player.new()
  before = player.press("a3")
  expect player.press("?").contains("How viewers think") and not player.press("").contains("┃")
  expect player.press("a1" + each("?", "\r", "\x1b")) == before
}

test "no keys break the game, at any size" (choices: List<u8>, columns: u8, rows: u8) {
  var player = Player.at_menu((columns, rows))
  _ = player.press("")
  for choice in choices.first_items(100) {
    events = player.session.active_events()
    player.session.send_event(events[choice % events.size])
    _ = player.wait(300ms)
  }
}

test "h gives hints, and they're counted" {
  expect screen_after("hh").contains("one winning cut starts DB)")
  expect screen_after("hh").contains("2 hints, 0 screenings")
  expect screen_after("hhhhh").contains("one winning cut is DBCA)")
}

test "r in the menu, or n on the last level, deals a new one that can be won" {
  var player = Player.at_menu()
  expect player.press("r").contains("Level 13: The ")
  for number in 14..30 {
    expect player.press("n").contains("Level {number}: The ")
    screen = player.press(keys_for(letters(player.app.round().level.answer)) + "\r\r")
    expect screen.contains("That's a wrap")
      and not screen.contains("┃")
      and not screen.contains("…")
  }
}

test "a narrow terminal cuts a caption short, and keeps its tags apart" {
  var player = Player.new((44, 24))
  expect player.press("").contains("… dog, guilty")
}

test "an order gets the same reactions, whatever was screened in between" (
  level: u8,
  detours: List<(u8, u8)>,
) {
  var player = Player.new()
  _ = player.press("n".repeat(level % 12))
  opening = letters(player.app.round().cut.clips)
  first = player.press("\r\r")
  for (clip, place) in detours.first_items(10) {
    _ = player.press("{opening.char_list()[clip % opening.size]}{place % opening.size + 1}\r\r")
  }

  again = player.press(keys_for(opening) + "\r\r")
  expect again.cut_text("Audience").1 == first.cut_text("Audience").1 and again.contains("“")
}
