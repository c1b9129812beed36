// These tests change the save behind the back of a running game, on a simulated machine.
import file_details
import io
import server/scenarios { HostProcess, main_host, read_file, remove_file, wait, write_file }
import ./progress { at_home, press, quit, screen, start, top_line, usual_file }

const usual_path: Path = "/home/pat/.local/state/same-clips/save"
const changed = "something else has changed it"

fn move_file(from: Path, to: Path) { main_host().run_function(() => io.rename(from, to)) }

fn link(target: Path, at: Path) {
  main_host().run_function(() => file_details.make_symlink(target, at))
}

// Moves a new file into the save's place.
fn replace_save(contents: Str) {
  write_file("/home/pat/new", contents)
  move_file("/home/pat/new", usual_path)
}

fn move_save_and_link_it_back() {
  move_file(usual_path, "/home/pat/kept")
  link("/home/pat/kept", usual_path)
}

// Unlike `read_file`, this follows a link.
fn read_save() -> Text? {
  main_host()
    .run_function(() => io.read_text(usual_path) catch io.Error { reason: :missing, .. } { none })
}

// Wins level 1 and deals level 13 in a game of its own, and returns the save that it leaves.
fn play_another_game(arguments: Str = "") -> Text {
  quit(start(arguments), "\ra4\r\rlr")
  read_save() else panic("there's no save")
}

fn quit_unsaved(game: HostProcess, reason: Str, key: Str = "q", code: Int = 1) {
  game.type_text(key)
  expect game.wait_for_exit(1m) == code
  expect game.stderr() == "same-clips: your progress wasn't saved in {usual_file}: {reason}\n"
}

fn expect_the_other_games_progress() {
  game = start()
  expect screen(game).contains("1 won") and press(game, "\r").contains("Level 13:")
  quit(game)
}

fn expect_at_the_next_start(score: Str) {
  game = start()
  expect press(game, "\r").contains(score)
  quit(game)
}

test "a game that has lost its lock leaves a newer game's progress alone" with scenarios {
  removed: Path =
    each("/home/pat/.local/state/same-clips/save.lock", "/home/pat/.local/state/same-clips")
  (key, code) = each(("q", 1), ("\x03", 130))
  at_home(() => {
    older = start()
    main_host().run_function(() => io.remove_tree(removed))
    newer = play_another_game()
    quit_unsaved(older, changed, key, code)
    expect read_save() == newer
    expect_the_other_games_progress()
  })
}

test "so does a game whose save was moved and linked back" with scenarios {
  at_home(() => {
    older = start()
    move_save_and_link_it_back()
    newer = play_another_game(each("", "--save /home/pat/kept"))
    quit_unsaved(older, changed)
    expect read_save() == newer
    expect_the_other_games_progress()
  })
}

test "a restored backup is left alone, and so is a file that's no save" with scenarios {
  at_home(() => {
    backup = play_another_game()
    remove_file(usual_file)
    game = start()
    contents: Text = each(backup, "my notes", "")
    if each(false, true) { replace_save(contents) } else { write_file(usual_file, contents) }
    quit_unsaved(game, changed)
    expect read_save() == contents
  })
}

test "saving gets going again once the other file is moved away" with scenarios {
  at_home(() => {
    game = start()
    _ = press(game, "\r")
    wait(1s)
    write_file(usual_file, "my notes")
    _ = press(game, "h")
    wait(900ms)
    expect top_line(game).contains("not saved") and read_save() == "my notes"

    move_file(usual_path, "/home/pat/notes")
    expect not press(game, "h").contains("not saved")
    quit(game)
    expect game.stderr() == "" and read_file("/home/pat/notes") == "my notes"
    expect_at_the_next_start("2 hints, 0 screenings")
  })
}

test "a copy of the save, or a link to it, is no change" with scenarios {
  at_home(() => {
    game = start()
    _ = press(game, "\rh")
    wait(1s)
    replace_save(read_save() else panic("there's no save"))
    _ = press(game, "h")
    wait(1s)
    move_save_and_link_it_back()
    _ = press(game, "h")
    quit(game)
    expect not game.terminal_output().contains("not saved") and game.stderr() == ""
    expect main_host().run_function(() => file_details.link_target(usual_path))
      == "/home/pat/kept".bytes
    expect_at_the_next_start("3 hints, 0 screenings")
  })
}
