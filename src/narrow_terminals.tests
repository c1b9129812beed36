// A terminal of under 80 columns wraps the text, and loses none of it.
import ./level { Level }
import ./player { Columns, Player, any_level, fits, largest_level, min_columns, tall_rows }
import ./screen_model { Expected, Step, take_step }

test "a narrow terminal puts a clip's tags below its caption" {
  var player = Player.on_level(1, (44, 24))
  rows = player.press("").lines().map(row => "{row.trim()}")
  expect rows.join("/").contains("> 1 [A] A dog looks guilty./dog, guilty/")
}

test "a narrow terminal shows each clip's letter" {
  var player = Player.on_level(largest_level, (40, 50))
  screen = player.press("")
  expect "ABCDEFG".char_list().all(letter => screen.contains("[{letter}]"))
}

test "a narrow terminal shows the hint" {
  var player = Player.on_level(1, (40, 24))
  expect player.press("hhh").contains("DBC)")
}

test "a narrow terminal says whose marks are whose, and what they mean" {
  var player = Player.on_level(largest_level, (50, 50))
  screen = player.press("hhh\r\r")
  expect screen.contains(each("Gus Max Ivy", "● saw  ○ saw but forgot"))
}

// With fewer, a word such as "masterpiece" is wider than the room beside three viewers' marks.
const whole_word_columns = 34

// Returns the screen's words, wherever they are. A line may break between pointers or at a hyphen.
fn words_on(screen: Str) -> List<Text> {
  text = screen.replace("─", " ").replace("-", " ").replace("][", "] [")
  text.words().map(word => "{word}").sorted()
}

fn characters_on(screen: Str) -> List<Char> { words_on(screen).join("").char_list().sorted() }

// Returns what's under the viewers' names, on each clip's row.
fn marks_on(screen: Str, level: Level) -> List<Text> {
  names = level.goals.map(goal => goal.viewer.name).join(" ")
  rows = screen.lines()
  top = rows.find_where(row => row.ends_with(names)) else return []
  start = rows[top].char_count() - names.size
  level.clips.map(clip => {
    row = rows[top..].first_where(row => row.contains(" [{clip.letter}] ")) else panic("no clip")
    row.pad_end(start).char_list()[start..].map(char => "{char}").join("")
  })
}

// Plays a level in two terminals, which are too tall to scroll, and compares them after each step.
fn expect_same_when_narrow(columns: Columns, level_number: Int, steps: [Step]) {
  var wide = Player.on_level(level_number, (80, tall_rows))
  var narrow = Player.on_level(level_number, (columns, tall_rows))
  level = copy wide.app.round().level
  var on_wide = Expected { cut: level.clips }, on_narrow = Expected { cut: level.clips }
  for step in steps {
    whole = take_step(edit wide, step, level, edit on_wide)
    squeezed = take_step(edit narrow, step, level, edit on_narrow)
    expect fits(squeezed)
    expect characters_on(squeezed) == characters_on(whole)
    expect columns < whole_word_columns or words_on(squeezed) == words_on(whole)
    expect marks_on(squeezed, level) == marks_on(whole, level)
  }

  expect words_on(narrow.press("?")) == words_on(wide.press("?"))
}

test "a narrow terminal shows all that a wide one does" (
  columns: Columns,
  level: u8,
  steps: List<Step>,
) {
  set_time_limit(120s)
  expect_same_when_narrow(columns, any_level(level), steps.first_items(10))
}

test "a level of over 100 rows loses nothing in the narrowest terminal" {
  longest_level = 11
  expect_same_when_narrow(min_columns, longest_level, [:enter, :copy_answer])
}

test "the largest level loses nothing at any width, through hints, a win and a recut" {
  steps = List.filled(6, Step.ask_for_hint) + [:copy_answer, :enter, :enter, :send(0, 2)]
  expect_same_when_narrow(each(min_columns..80), largest_level, steps)
}
