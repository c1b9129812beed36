// What has to hold across the pages. Each page has its own tests too.
import ./campaign
import ./clips { spell }
import ./player { Player, fits, keys_for, min_columns, min_rows }

test "no keys break the game, at any size" (choices: List<u8>, columns: u8, rows: u8) {
  var player = Player.at_menu((columns, rows))
  _ = player.press("")
  for choice in choices.first_items(100) {
    events = player.session.active_events()
    player.session.send_event(events[choice % events.size])
    _ = player.wait(300ms)
  }
}

test "a wide terminal has the page in its middle, 88 columns wide with its margins" {
  var player = Player.on_level(1, (120, 30))
  top = player.press("").lines()[0].trim_end()
  expect top.starts_with(" ".repeat(17) + "Level 1")
  expect top.ends_with("0 screenings") and top.char_count() == 103
}

// The list with a thousand random levels, at the last one. They have the longest title.
fn Player.with_long_list(size: (Int, Int)) -> Player {
  var app = App.new(0)
  while app.round().level.story is not :beach or app.round().level.clips.size < 7 {
    app.deal_level()
  }

  rounds = app.rounds[..campaign.level_count] + List.filled(1000, app.rounds[app.current])
  Player {
    app: App.resume(rounds, rounds.size - 1, 0),
    session: ui.Session.new(size),
    is_unsaved: true,
  }
}

test "the questions, the warning and the picked level can be read in any terminal" {
  var player = Player.with_long_list((80, 24))
  for columns in min_columns..=80 {
    for rows in [min_rows, 17, 18, 24] {
      player.session = ui.Session.new((columns, rows))
      list = player.press("")
      expect list.lines()[0].contains("not saved") and list.contains("1012  The sandcastle")
      expect player.press("x").contains("Start level 1012 over? y/n")
      expect player.press("nd").contains("Delete level 1012? y/n")
      expect player.press("n\r").lines()[0].contains("not saved")
      expect player.press("g").contains(player.picked())
      _ = player.press("l")
    }
  }
}

test "the warning takes no room from the largest level, or from the list" {
  var player = Player.with_long_list((80, 24))
  expect not player.press("").contains("…")
  answer = keys_for(spell(player.app.round().level.answer))
  screen = player.press("\r" + "h".repeat(7) + answer + "\r\r".repeat(100))
  expect fits(screen) and screen.count("”") == 3
  expect screen.lines()[0].contains(each("not saved", "affair", "✓ won  7 hints, 100 screenings"))
}
