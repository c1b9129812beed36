// Helpers for the tests that start the real main again and again, on a simulated machine.
import io
import extra/tui
import server/scenarios {
  HostProcess, becomes_true, main_host, run_command, start_command, wait, write_file,
}
import ./main

pub const usual_folder: Path = "/home/pat/.local/state/same-clips"
pub const usual_path: Path = "{usual_folder}/save"

pub fn at_home(variables: [Text] = ["HOME=/home/pat"], scene: fn()) {
  scenarios.run(
    main.main,
    autostart: false,
    settings: variables.map(variable => variable[..]),
    scene,
  )
}

pub fn start(arguments: Str = "") -> HostProcess {
  game = start_command(arguments, has_terminal: true)
  expect becomes_true(1s, () => screen(game).contains("Levels"))
  game
}

// Types the keys, and returns the screen a moment later.
pub fn press(game: HostProcess, keys: Str) -> Text {
  game.type_text(keys)
  wait(100ms)
  screen(game)
}

pub fn quit(game: HostProcess, keys: Str = "") {
  game.type_text("{keys}q")
  expect game.wait_for_exit(1s) == 0
}

// These start from level 1, in the list.
pub fn keys_to_pick_level(number: Int) -> Text { "j".repeat(number - 1) }

pub fn screen(game: HostProcess) -> Text {
  var pane = tui.Pane.new(80, 24, 0)
  _ = pane.push(game.terminal_output().bytes)
  pane.frame(0).text()
}

pub fn top_line(game: HostProcess) -> Text { screen(game).lines()[0] }

pub fn shows(text: Str, parts: [Str]) {
  for part in parts { expect text.contains(part) }
}

// Returns the letters of the clips on a level's page, from the top down.
pub fn order_on(level: Str) -> Text {
  var order = ""
  for place in 1..=7 {
    if level.cut_text(" {place} [").1 is some(rest) { order.add(rest[..1]) }
  }

  order
}

pub fn is_shuffle_of(order: Str, opening: Str) -> Bool {
  order != opening and order.char_list().sorted() == opening.char_list()
}

pub data Pages { list: Text, level: Text }

// Starts the game, opens the level that's picked, and quits.
pub fn pages_at_the_next_start() -> Pages {
  game = start()
  pages = Pages { list: screen(game), level: press(game, "\r") }
  quit(game)
  pages
}

pub fn expect_at_the_next_start(on_the_level: [Str]) {
  shows(pages_at_the_next_start().level, on_the_level)
}

// The game has to refuse to start, in one line, and leave the file as it is.
pub fn expect_refusal(arguments: Str, file: Str, reason: Str) {
  before = main_host().edit_disk(disk => disk.files.get(file).map(contents => copy contents))
  result = run_command(arguments, has_terminal: true)
  expect result.exit_code == 1 and result.stdout == "" and result.stderr.lines().size == 1
  shows(result.stderr, [file, reason, "--no-save"])
  expect main_host().edit_disk(disk => disk.files.get(file) == before)
}

// Reads the save in the usual place. Unlike `read_file`, this follows a link.
pub fn read_save() -> Text? {
  main_host()
    .run_function(() => io.read_text(usual_path) catch io.Error { reason: :missing, .. } { none })
}

pub fn overwrite_save(contents: Str) { write_file(usual_path.display(), contents) }

// Counts every try at changing a file or a folder.
pub fn disk_changes() -> Int { main_host().edit_disk(disk => disk.changes_tried) }
