import ./campaign
import ./clips { Clip, letters }
import ./desk { time_per_clip }
import ./level { Goal, Level }
import ./model
import ./player {
  Player, any_level, fits, keys_for, keys_to_level, largest_level, levels_to_try, min_columns,
  min_rows, page_down, screen_after,
}

test "a level shows its clips, and each viewer's habits and goal" {
  screen = screen_after("")
  expect screen.contains("> 1 [A] A dog looks guilty.") and screen.contains("dog, guilty")
  expect screen.contains("4 [D] A child licks a spoon.")
  expect screen.contains("Ada Picks the last face. Stays to the end.")
  expect screen.contains("Must believe: The dog ate the cake")
}

test "arrows, j and k, or a letter and a digit move a clip" {
  expect screen_after(each(" \x1b[B\x1b[B\x1b[B\x1b[A", " jjjk", "a3", "A3")).contains("3 [A]")
}

test "each letter and digit of the largest level works, and none is another key's" {
  (letter, place) = (each(0..7), each(0..7))
  var player = Player.on_level(largest_level)
  _ = player.press("{"abcdefg".char_list()[letter]}{place + 1}")
  round = player.app.round()
  expect round.cut.clips[place] == round.level.clips[letter]
  expect player.app.current == largest_level - 1 and player.app.page is :desk and round.hints == 0
}

test "a screening brings comments, which stay while the player recuts" {
  comment = "“The child ate the cake! First cake [B], then crumbs [C]."
  expect screen_after("\r\r").contains(comment) and screen_after("\r\r").contains("✗ Ada")
  expect screen_after("\r\ra4").contains(comment)
  expect screen_after("\r\ra4").contains("comments on your last screening, ABCD")
}

test "the video plays a clip at a time before the comments arrive" {
  var player = Player.on_level(1)
  expect player.press("a4\r").contains("► 1 [B]")
  for _ in 0..2 { _ = player.wait(time_per_clip) }
  expect player.press("").contains("► 3 [D]")
  expect player.press("").contains("Thinks so far: The child ate the cake")
  expect not player.wait(time_per_clip).contains("✓")
  expect player.wait(time_per_clip).contains("“The dog ate the cake!")
}

test "moving a clip ends the playback" {
  expect screen_after("\ra2").contains("“The child ate")
    and screen_after("\ra2").contains("> 2 [A]")
}

test "marks show which clips each viewer saw" {
  rows = screen_after(keys_to_level(4) + "\r\r").lines().filter(line => line.contains("] The "))
  expect rows.any(row => row.contains("4 [D]") and row.trim_end().ends_with("●   ×"))
  expect rows.any(row => row.contains("5 [E]") and row.trim_end().ends_with(" ●"))
}

test "every level can be won from the keyboard" {
  var player = Player.on_level(1)
  for round in App.new(0).rounds {
    expect not player.press("\r\r").contains("That's a wrap")
    screen = player.press(keys_for(letters(round.level.answer)) + "\r\r")
    expect screen.contains("That's a wrap") and not screen.contains("✗")
    _ = player.press("n")
  }
}

test "every level fits in 80 by 24 without scrolling" {
  var player = Player.on_level(1)
  for round in App.new(0).rounds {
    screen = player.press("\r\r")
    expect screen.contains(round.level.brief) and fits(screen)
    _ = player.press("n")
  }
}

test "every level still fits when more rows make room for gaps" {
  var player = Player.on_level(1, (80, each(25..=29)))
  for _ in 1..=levels_to_try {
    expect fits(player.press("\r\r"))
    _ = player.press("n")
  }
}

test "a small terminal scrolls to the last viewer" {
  var player = Player.on_level(largest_level, (50, 14))
  expect not player.press("\r\r").contains("Ivy Picks")
  expect player.press(page_down.repeat(3)).contains("Grandpa baked")
}

test "the menu opens any level, and ticks those that are won" {
  var player = Player.at_menu()
  expect player.press("").contains("12  The director's cut") and not player.press("").contains("✓")
  expect player.press("jj\x1b[Bk\r").contains("Level 3: Split the room")
  _ = player.press(keys_for("DEBAC") + "\r\r")
  expect player.press(each("l", "\x1b")).contains("✓  3  Split the room")
}

test "the rules fit on a screen, and close to where the player was" {
  var player = Player.on_level(1)
  before = player.press("a3")
  expect player.press("?").contains("How viewers think") and not player.press("").contains("┃")
  expect player.press("a1" + each("?", "\r", "\x1b")) == before
}

test "the rules say how forgetting works" {
  expect screen_after("?").contains(each("only the last 3 clips", "their reason to leave"))
}

test "the rules say that starting over shuffles the clips" {
  expect screen_after("?").contains("Starting over shuffles the clips.")
}

test "no keys break the game, at any size" (choices: List<u8>, columns: u8, rows: u8) {
  var player = Player.at_menu((columns, rows))
  _ = player.press("")
  for choice in choices.first_items(100) {
    events = player.session.active_events()
    player.session.send_event(events[choice % events.size])
    _ = player.wait(300ms)
  }
}

test "h gives hints, and they're counted" {
  expect screen_after("hh").contains("one winning cut starts DB)")
  expect screen_after("hh").contains("2 hints, 0 screenings")
  expect screen_after("hhhhh").contains("one winning cut is DBCA)")
}

test "r in the menu, or n on the last level, deals a new one that can be won" {
  var player = Player.at_menu()
  first_random = campaign.level_count + 1
  expect player.press("r").contains("Level {first_random}: The ")
  for number in first_random + 1..30 {
    expect player.press("n").contains("Level {number}: The ")
    screen = player.press(keys_for(letters(player.app.round().level.answer)) + "\r\r")
    expect screen.contains("That's a wrap") and fits(screen)
  }
}

test "a narrow terminal puts a clip's tags below its caption" {
  var player = Player.on_level(1, (44, 24))
  rows = player.press("").lines().map(row => "{row.trim()}")
  expect rows.join("/").contains("> 1 [A] A dog looks guilty./dog, guilty/")
}

test "an order gets the same reactions, whatever was screened in between" (
  level: u8,
  detours: List<(u8, u8)>,
) {
  var player = Player.on_level(1 + level % campaign.level_count)
  opening = letters(player.app.round().cut.clips)
  first = player.press("\r\r")
  for (clip, place) in detours.first_items(10) {
    _ = player.press("{opening.char_list()[clip % opening.size]}{place % opening.size + 1}\r\r")
  }

  again = player.press(keys_for(opening) + "\r\r")
  expect again.cut_text("Audience").1 == first.cut_text("Audience").1 and again.contains("“")
}

// What the screen should be showing. `played` counts clips, while a screening is still on.
data Expected {
  cut: List<Clip>,
  screened: List<Clip>? = none,
  played: Int? = none,
  is_won: Bool = false,
  hints: Int = 0,
  screenings: Int = 0,
}

type Step =
  | send(clip: u8, place: u8)
  | copy_answer
  | enter
  | watch_a_clip
  | ask_for_hint
  | look_at_menu

// Takes the step both on the keyboard and in what's expected, and returns the screen.
fn Player.take_step(edit self, step: Step, level: Level, edit expected: Expected) -> Text {
  played = expected.played.take()
  match step {
    :send(clip, place) => {
      moved = expected.cut.remove(clip % level.clips.size)
      expected.cut.insert(place % level.clips.size, moved)
      @press("{moved.letter.lower_ascii()}{place % level.clips.size + 1}")
    }
    :copy_answer => {
      expected.cut = level.answer
      @press(keys_for(letters(level.answer)))
    }
    :enter => {
      if played is none {
        (expected.screened, expected.played) = (expected.cut, 1)
        expected.screenings += 1
        if level.goals.all(goal => is_met(goal, expected.cut)) { expected.is_won = true }
      }

      @press("\r")
    }
    :watch_a_clip => {
      if played is some(count) and count < level.clips.size { expected.played = count + 1 }
      @wait(time_per_clip)
    }
    :ask_for_hint => {
      (expected.played, expected.hints) = (played, min(expected.hints + 1, level.clips.size))
      @press("h")
    }
    :look_at_menu => @press("l\r")
  }
}

fn is_met(goal: Goal, video: [Clip]) -> Bool {
  model.outcome(goal.viewer, video).belief == goal.belief
}

// Returns what should follow the clip's caption: its tags, padded to 20 columns, and then its
// marks, which take 4 columns for each viewer. The spaces at both ends are trimmed.
fn expected_row_end(level: Level, expected: Expected, clip: Clip) -> Text {
  var words: List<Text> = [
    match clip.subject {
      :thing(:whole) => "whole"
      :thing(:ruined) => "ruined"
      :scenery => "scenery"
      :face(name, _) => name.trim_prefix("The ")
    },
  ]
  if clip.subject is :face(_, true) { words.push("guilty") }
  if clip.is_dull { words.push("dull") }

  var row = " {words.join(", ")}".pad_end(20)
  if expected.screened != expected.cut { return row.trim() }
  for goal in level.goals {
    outcome = model.outcome(goal.viewer, expected.cut[..expected.played else expected.cut.size])
    row.add(
      if outcome.has_left and outcome.seen.last() == clip {
        "  × "
      } else if outcome.recalled.has(clip) {
        "  ● "
      } else if outcome.seen.has(clip) {
        "  ○ "
      } else {
        "    "
      }
    )
  }

  row.trim()
}

fn expect_video(screen: Str, level: Level, expected: Expected) {
  rows = screen.lines()
  top = rows.find_where(row => row.contains("Your cut")) else panic("no video in {screen}")
  names = level.goals.map(goal => goal.viewer.name).join(" ")
  expect rows[top].contains(names) == (expected.screened == expected.cut)
  expect rows[top].contains(" {letters(level.answer[..expected.hints])})") == (expected.hints > 0)
  for place, clip in expected.cut {
    (_, rest) = rows[top + 1 + place].cut_text("{place + 1} [{clip.letter}] {clip.caption}")
    expect rest?.trim() == expected_row_end(level, expected, clip)
  }
}

fn expect_viewer(screen: Str, level: Level, expected: Expected, goal: Goal) {
  rows = screen.lines().map(row => row.trim())
  intro = "{goal.viewer.name} {goal.viewer.habits()}"
  top = rows.find_where(row => row.ends_with(intro)) else panic("no {intro} in {screen}")
  sign = rows[top].trim_suffix(intro)
  said = "{rows[top + 2]} {rows[top + 3]}".trim()
  expect rows[top + 1] == "Must believe: {level.story.statement(goal.belief)}"

  video = expected.screened else {
    expect sign == "" and said == "No comment yet."
    return
  }

  outcome = model.outcome(goal.viewer, video[..expected.played else video.size])
  belief = level.story.statement(outcome.belief)
  if expected.played is not none {
    thought = if outcome.has_left { "Left thinking: {belief}" } else { "Thinks so far: {belief}" }
    expect sign == "" and said == if outcome.seen.is_empty() { "Not here yet." } else { thought }
    return
  }

  pointers = said.split('[').list()[1..].map(rest => rest[..1]).join("")
  expect sign == if outcome.belief == goal.belief { "✓ " } else { "✗ " }
  expect said.starts_with("“{belief}") and said.ends_with("”")
  expect pointers == letters(outcome.reasons.flat_map(reason => reason.clips))
}

// Plays the level that's open, and reads the whole screen after each step.
fn Player.follow_model(edit self, steps: [Step], is_shuffled: Bool = false) {
  level = copy @app.round().level
  var expected = Expected { cut: if is_shuffled { @app.round().cut.clips } else { level.clips } }
  for step in steps {
    screen = @take_step(step, level, edit expected)
    expect fits(screen)
    expect_video(screen, level, expected)
    for goal in level.goals { expect_viewer(screen, level, expected, goal) }

    has_ended = expected.played is none
    is_current = expected.screened == expected.cut
    all_agree = level.goals.all(goal => is_met(goal, expected.cut))
    expect screen.contains("That's a wrap") == (has_ended and is_current and all_agree)
    expect screen.contains("✓ won") == (has_ended and expected.is_won)
    expect screen.lines()[0].contains(" {expected.screenings} screening")
    if expected.screened is some(video) {
      expect screen.contains("your last screening, {letters(video)}") == not is_current
    }
  }
}

test "the screen agrees with a plain model" (seed: Int, level: u8, steps: List<Step>) {
  var player = Player.on_level(any_level(level), seed: seed)
  player.follow_model(steps.first_items(30))
}

test "each level's screen agrees with the model through a screening, a win and a recut" {
  var player = Player.on_level(each(1..=levels_to_try))
  screening: List<Step> = [Step.enter] + List.filled(7, Step.watch_a_clip)
  player.follow_model(
    screening + [:copy_answer] + screening + [:send(0, 2), :look_at_menu, :enter, :enter]
  )
}

test "a narrow terminal shows each clip's letter" {
  var player = Player.on_level(largest_level, (40, 50))
  screen = player.press("")
  expect "ABCDEFG".char_list().all(letter => screen.contains("[{letter}]"))
}

test "a narrow terminal shows the hint" {
  var player = Player.on_level(1, (40, 24))
  expect player.press("hhh").contains("DBC)")
}

test "a narrow terminal says whose marks are whose, and what they mean" {
  var player = Player.on_level(largest_level, (50, 50))
  screen = player.press("hhh\r\r")
  expect screen.contains(each("Gus Max Ivy", "● saw  ○ saw but forgot"))
}

// With fewer, a word such as "masterpiece" is wider than the room beside three viewers' marks.
const whole_word_columns = 34

// No level has to scroll in a terminal this tall.
const tall_rows = 130

type Columns = Int where min_columns <= it < 80

// Returns the screen's words, wherever they are. A line may break between pointers or at a hyphen.
fn words_on(screen: Str) -> List<Text> {
  text = screen.replace("─", " ").replace("-", " ").replace("][", "] [")
  text.words().map(word => "{word}").sorted()
}

fn characters_on(screen: Str) -> List<Char> { words_on(screen).join("").char_list().sorted() }

// Returns what's under the viewers' names, on each clip's row.
fn marks_on(screen: Str, level: Level) -> List<Text> {
  names = level.goals.map(goal => goal.viewer.name).join(" ")
  rows = screen.lines()
  top = rows.find_where(row => row.ends_with(names)) else return []
  start = rows[top].char_count() - names.size
  level.clips.map(clip => {
    row = rows[top..].first_where(row => row.contains(" [{clip.letter}] ")) else panic("no clip")
    row.pad_end(start).char_list()[start..].map(char => "{char}").join("")
  })
}

// Plays a level in two terminals, which are too tall to scroll, and compares them after each step.
fn expect_same_when_narrow(columns: Columns, level_number: Int, steps: [Step]) {
  var wide = Player.on_level(level_number, (80, tall_rows))
  var narrow = Player.on_level(level_number, (columns, tall_rows))
  level = copy wide.app.round().level
  var on_wide = Expected { cut: level.clips }, on_narrow = Expected { cut: level.clips }
  for step in steps {
    whole = wide.take_step(step, level, edit on_wide)
    squeezed = narrow.take_step(step, level, edit on_narrow)
    expect fits(squeezed)
    expect characters_on(squeezed) == characters_on(whole)
    expect columns < whole_word_columns or words_on(squeezed) == words_on(whole)
    expect marks_on(squeezed, level) == marks_on(whole, level)
  }

  expect words_on(narrow.press("?")) == words_on(wide.press("?"))
}

test "a narrow terminal shows all that a wide one does" (
  columns: Columns,
  level: u8,
  steps: List<Step>,
) {
  set_time_limit(120s)
  expect_same_when_narrow(columns, any_level(level), steps.first_items(10))
}

test "a level of over 100 rows loses nothing in the narrowest terminal" {
  longest_level = 11
  expect_same_when_narrow(min_columns, longest_level, [:enter, :copy_answer])
}

test "the largest level loses nothing at any width, through hints, a win and a recut" {
  steps = List.filled(6, Step.ask_for_hint) + [:copy_answer, :enter, :enter, :send(0, 2)]
  expect_same_when_narrow(each(min_columns..80), largest_level, steps)
}

test "a short terminal shows the clip that's picked" {
  var player = Player.on_level(largest_level, (80, 10))
  expect player.press("g").contains("> 7 [G]")
}

test "moving a clip after reading the comments shows it move" {
  var player = Player.on_level(largest_level, (80, 14))
  _ = player.press("\r\r")
  _ = player.press(page_down)
  expect player.press(" j").contains("↕ 2 [A]")
}

test "a hint that's asked for after reading the comments is shown" {
  var player = Player.on_level(largest_level, (80, 14))
  _ = player.press("\r\r")
  _ = player.press(page_down)
  expect player.press("h").contains("one winning cut starts G)")
}

test "a short terminal shows the level that's picked" {
  var player = Player.at_menu(each((40, 10), (80, 7)))
  expect player.press("jj").contains("3  Split the room")
}

type Rows = Int where min_rows <= it <= 24

table Key   | bytes: Str {
  up        | "\x1b[A"
  down      | "\x1b[B"
  vi_up     | "k"
  vi_down   | "j"
  grab      | " "
  first     | "a"
  last      | "g"
  to_top    | "1"
  to_middle | "4"
  to_end    | "7"
  enter     | "\r"
  hint      | "h"
  page_up   | "\x1b[5~"
  page_down | "\x1b[6~"
}

// Each key has to leave in view the clip that it picks or moves, or the hint that it gives.
fn expect_effects_in_view(columns: Int, rows: Rows, keys: [Key]) {
  var player = Player.on_level(largest_level, (columns, rows))
  for key in keys {
    is_skip = key is :grab and player.app.round().playhead is not none
    screen = player.press(key.bytes)
    round = player.app.round()
    match key {
      :enter | :page_up | :page_down => {}
      :hint => expect screen.contains("{letters(round.hinted_clips())})")
      else => expect is_skip or screen.contains(player.picked())
    }
  }
}

test "what a key does is in view" (columns: Columns, rows: Rows, keys: List<Key>) {
  set_time_limit(120s)
  expect_effects_in_view(columns, rows, keys.first_items(20))
}

test "what a key does is in view, even after paging down to the comments" {
  keys: List<Key> = [:enter, :enter, :page_down, :page_down, :page_down, each(Key.all)]
  expect_effects_in_view(each(min_columns, 80), each(min_rows, 16), keys)
}

test "the menu always has the picked level in view" {
  var player = Player.at_menu((each(min_columns, 40, 60, 80), each(min_rows..=24)))
  for round in App.new(0).rounds {
    expect player.press("").contains(round.level.title)
    _ = player.press("j")
  }
}

test "paging down a short terminal shows every row of a level" {
  (columns, rows) = (each(min_columns, 50, 80), each(min_rows..=14))
  var short = Player.on_level(largest_level, (columns, rows))
  var tall = Player.on_level(largest_level, (columns, tall_rows))
  keys = "hh\r\r"
  var seen = short.press(keys)
  for _ in 0..tall_rows { seen.add(short.press(page_down)) }
  for row in tall.press(keys).lines() { expect seen.contains(row.trim()) }
}

test "x and then y starts the picked level over, and no other" {
  var player = Player.on_level(1)
  _ = player.press("a4\r\rn" + "hh" + keys_for("ACBD") + "\r\rl")
  first = copy player.app.rounds[0]
  expect player.press("x").contains("Start level 2 over? y/n")
  expect player.press("").contains("2 won")
  expect player.press("y").contains("1 won") and not player.press("").contains("y/n")
  expect player.app.rounds[0] == first
  expect player.press("\r").contains(each("> 1 [", " 0 screenings", "No comment yet."))

  // Only the order tells it from a new game's.
  _ = player.press(keys_for("ABCD") + "a")
  expect player.app.round() == App.new(0).rounds[1].value
}

test "starting over drops the clip that's held, and shows place 1 in a short terminal" {
  var player = Player.on_level(largest_level, (80, min_rows))
  _ = player.press("\r\rg ")
  expect player.press(page_down).contains("Must believe")
  _ = player.press("l")
  expect player.press("xy\r").contains("> 1 [")
}

test "a level that's started over agrees with the model through a screening and a win" {
  var player = Player.on_level(each(1..=levels_to_try))
  _ = player.press("ha3\r\rlxy\r")
  player.follow_model(
    [:enter, :enter, :ask_for_hint, :copy_answer, :enter, :enter],
    is_shuffled: true,
  )
}

test "any key but y only cancels a question" {
  var player = Player.on_level(1)
  list = player.press("lrhl")
  before = copy player.app.rounds
  expect player.press(each("x", "d")).contains("? y/n")
  key = each("n", "q", "Y", "x", "r", "j", "?", " ", "\r", "\t", "\x1b", "\x1b[B", "\x1by", "\x19")
  expect player.press(key) == list and player.press("y") == list
  expect player.app.rounds == before and not player.session.has_quit()
}

test "a pasted y doesn't answer a question" {
  var player = Player.on_level(1)
  list = player.press("a4\r\rl")
  expect player.press("x\x1b[200~y\x1b[201~") == list
}

test "clicking on another level cancels a question" {
  var player = Player.on_level(1)
  _ = player.press("a4\r\rlrl")
  row = player.press(each("x", "d")).lines().find_where(line => line.contains("Bad dog"))
    else panic("no row")
  expect not player.press("\x1b[<0;9;{row + 1}M\x1b[<0;9;{row + 1}m").contains("y/n")
  expect player.app.current == 0 and player.press("y").contains("1 won")
  expect player.app.rounds.size == 13
}

test "x does nothing in a level or on the rules page" {
  expect screen_after("a4\r\r" + each("xyl", "l?xy?")).contains("1 won")
}

test "d and then y deletes a random level, and the pick goes to the next or else the last" {
  var player = Player.at_menu()
  _ = player.press("rlrlrhl")
  before = copy player.app.rounds
  expect player.press("kd").contains("Delete level 14? y/n")
  expect player.press("y").contains("14  {before[14].level.title}")
  expect player.app.rounds == before[..13] + before[14..] and player.app.current == 13
  _ = player.press("dy")
  expect player.app.rounds == before[..13] and player.app.current == 12
  _ = player.press("dy")
  expect player.app.rounds == before[..12] and player.app.current == 11
}

test "d does nothing on the first twelve levels" {
  var player = Player.at_menu()
  list = player.press("rl" + "k".repeat(each(1..=campaign.level_count)))
  expect player.press("d") == list and player.press("y") == list
}

test "the list's key line and the rules page give x and d" {
  expect screen_after("l").lines()[23].contains(each("↑↓ pick", "x start over  d delete", "q quit"))
  expect screen_after("?").contains(each("x starts a level over", "d deletes a random one"))
}

test "the list's columns line up where the numbers get longer" {
  var player = Player.at_menu()
  for _ in campaign.level_count..101 { player.app.deal_level() }
  rows = player.press("l").lines().filter(row => row.contains(" clips for "))
  expect rows.any(row => row.contains(" 99  ")) and rows.any(row => row.contains(" 101  "))
  expect Set.of(rows.map(row => row.find_bytes(" clips for "))).size == 1
}

// The list with a thousand random levels, at the last one. They have the longest title.
fn Player.with_long_list(size: (Int, Int)) -> Player {
  var app = App.new(0)
  while app.round().level.story is not :beach or app.round().level.clips.size < 7 {
    app.deal_level()
  }

  rounds = app.rounds[..campaign.level_count] + List.filled(1000, app.rounds[app.current])
  Player {
    app: App.resume(rounds, rounds.size - 1, 0),
    session: ui.Session.new(size),
    is_unsaved: true,
  }
}

test "the questions, the warning and the picked level can be read in any terminal" {
  var player = Player.with_long_list((80, 24))
  for columns in min_columns..=80 {
    for rows in [min_rows, 17, 18, 24] {
      player.session = ui.Session.new((columns, rows))
      list = player.press("")
      expect list.lines()[0].contains("not saved") and list.contains("1012  The sandcastle")
      expect player.press("x").contains("Start level 1012 over? y/n")
      expect player.press("nd").contains("Delete level 1012? y/n")
      expect player.press("n\r").lines()[0].contains("not saved")
      expect player.press("g").contains(player.picked())
      _ = player.press("l")
    }
  }
}

test "the warning takes no room from the largest level, or from the list" {
  var player = Player.with_long_list((80, 24))
  expect not player.press("").contains("…")
  answer = keys_for(letters(player.app.round().level.answer))
  screen = player.press("\r" + "h".repeat(7) + answer + "\r\r".repeat(100))
  expect fits(screen) and screen.count("”") == 3
  expect screen.lines()[0].contains(each("not saved", "affair", "✓ won  7 hints, 100 screenings"))
}
