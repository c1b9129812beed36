// A terminal with too few rows scrolls, and keeps in view what the player is doing.
import ./app { App }
import ./clips { spell }
import ./player { Columns, Player, largest_level, min_columns, min_rows, page_down, tall_rows }

test "a small terminal scrolls to the last viewer" {
  var player = Player.on_level(largest_level, (50, 14))
  expect not player.press("\r\r").contains("Ivy Picks")
  expect player.press(page_down.repeat(3)).contains("Grandpa baked")
}

test "paging down a short terminal shows every row of a level" {
  (columns, rows) = (each(min_columns, 50, 80), each(min_rows..=14))
  var short = Player.on_level(largest_level, (columns, rows))
  var tall = Player.on_level(largest_level, (columns, tall_rows))
  keys = "hh\r\r"
  var seen = short.press(keys)
  for _ in 0..tall_rows { seen.add(short.press(page_down)) }
  for row in tall.press(keys).lines() { expect seen.contains(row.trim()) }
}

test "a short terminal shows the clip that's picked" {
  var player = Player.on_level(largest_level, (80, 10))
  expect player.press("g").contains("> 7 [G]")
}

test "moving a clip after reading the comments shows it move" {
  var player = Player.on_level(largest_level, (80, 14))
  _ = player.press("\r\r")
  _ = player.press(page_down)
  expect player.press(" j").contains("↕ 2 [A]")
}

test "a hint that's asked for after reading the comments is shown" {
  var player = Player.on_level(largest_level, (80, 14))
  _ = player.press("\r\r")
  _ = player.press(page_down)
  expect player.press("h").contains("one winning cut starts G)")
}

type Rows = Int where min_rows <= it <= 24

table Key   | bytes: Str {
  up        | "\x1b[A"
  down      | "\x1b[B"
  vi_up     | "k"
  vi_down   | "j"
  grab      | " "
  first     | "a"
  last      | "g"
  to_top    | "1"
  to_middle | "4"
  to_end    | "7"
  enter     | "\r"
  hint      | "h"
  page_up   | "\x1b[5~"
  page_down | "\x1b[6~"
}

// Each key has to leave in view the clip that it picks or moves, or the hint that it gives.
fn expect_effects_in_view(columns: Int, rows: Rows, keys: [Key]) {
  var player = Player.on_level(largest_level, (columns, rows))
  for key in keys {
    is_skip = key is :grab and player.app.round().playhead is not none
    screen = player.press(key.bytes)
    round = player.app.round()
    match key {
      :enter | :page_up | :page_down => {}
      :hint => expect screen.contains("{spell(round.hinted_clips())})")
      else => expect is_skip or screen.contains(player.picked())
    }
  }
}

test "what a key does is in view" (columns: Columns, rows: Rows, keys: List<Key>) {
  set_time_limit(120s)
  expect_effects_in_view(columns, rows, keys.first_items(20))
}

test "what a key does is in view, even after paging down to the comments" {
  keys: List<Key> = [:enter, :enter, :page_down, :page_down, :page_down, each(Key.all)]
  expect_effects_in_view(each(min_columns, 80), each(min_rows, 16), keys)
}

test "a short terminal shows the level that's picked" {
  var player = Player.at_menu(each((40, 10), (80, 7)))
  expect player.press("jj").contains("3  Split the room")
}

test "the menu always has the picked level in view" {
  var player = Player.at_menu((each(min_columns, 40, 60, 80), each(min_rows..=24)))
  for round in App.new(0).rounds {
    expect player.press("").contains(round.level.title)
    _ = player.press("j")
  }
}
