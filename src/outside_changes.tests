// These tests change the save behind the back of a running game, on a simulated machine.
import file_changes
import file_details
import io
import system
import server/scenarios { HostProcess, main_host, read_file, set_disk_fault, wait, write_file }
import ./machine {
  at_home, expect_at_the_next_start, overwrite_save, pages_at_the_next_start, press, quit,
  read_save, start, top_line, usual_folder, usual_path,
}
import ./save

const usual_lock: Path = "{usual_path}.lock"

// Where a player moves the save, before linking it back.
const kept_path: Path = "/home/pat/kept"

const changed = "something else has changed it"

type Mode = Int where 0 <= it <= 0o777

fn move_file(from: Path, to: Path) { main_host().run_function(() => io.rename(from, to)) }

fn remove(path: Path) { main_host().run_function(() => io.remove_tree(path)) }

fn set_mode(path: Path, mode: Mode) {
  main_host().run_function(() => file_details.chmod(path, mode))
}

fn link(target: Path, at: Path) {
  main_host().run_function(() => file_details.make_symlink(target, at))
}

// Moves a new file into the save's place.
fn replace_save(contents: Str) {
  write_file("/home/pat/new", contents)
  move_file("/home/pat/new", usual_path)
}

fn move_save_and_link_it_back() {
  move_file(usual_path, kept_path)
  link(kept_path, usual_path)
}

fn is_linked_back() -> Bool {
  main_host().run_function(() => {
    file_details.resolve_link(usual_path).display() == kept_path.display()
  })
}

// Wins level 1 and deals level 13 in a game of its own, and returns the save that it leaves.
fn play_another_game(arguments: Str = "") -> Text {
  quit(start(arguments), "\ra4\r\rlr")
  read_save() else panic("there's no save")
}

fn quit_unsaved(
  game: HostProcess,
  reason: Str,
  key: Str = "q",
  code: Int = 1,
  file: Path = usual_path,
) {
  game.type_text(key)
  expect game.wait_for_exit(1m) == code
  expect game.stderr() == "same-clips: your progress wasn't saved in {file.display()}: {reason}\n"
}

fn expect_the_other_games_progress() {
  pages = pages_at_the_next_start()
  expect pages.list.contains("1 won") and pages.level.contains("Level 13:")
}

test "a game that has lost its lock leaves a newer game's progress alone" with scenarios {
  removed = each(usual_lock, usual_folder)
  (key, code) = each(("q", 1), ("\x03", 130))
  at_home(() => {
    older = start()
    remove(removed)
    newer = play_another_game()
    quit_unsaved(older, changed, key, code)
    expect read_save() == newer
    expect_the_other_games_progress()
  })
}

test "a game whose save was moved and linked back leaves a newer game's progress alone"
    with scenarios {
  at_home(() => {
    older = start()
    move_save_and_link_it_back()
    newer = play_another_game(each("", "--save {kept_path.display()}"))
    quit_unsaved(older, changed)
    expect read_save() == newer
    expect_the_other_games_progress()
  })
}

test "a restored backup is left alone, and so is a file that's no save" with scenarios {
  at_home(() => {
    backup = play_another_game()
    remove(usual_path)
    game = start()
    contents: Text = each(backup, "my notes", "")
    if each(false, true) { replace_save(contents) } else { overwrite_save(contents) }
    quit_unsaved(game, changed)
    expect read_save() == contents
  })
}

test "a game that SIGTERM stops leaves a changed file alone, and says so" with scenarios {
  at_home(() => {
    game = start("--save mine")
    write_file("mine", "my notes")
    game.signal(:term)
    expect game.wait_for_exit(1m) == 128 + 15  // as a shell reports SIGTERM
    expect game.stderr() == "same-clips: your progress wasn't saved in mine: {changed}\n"
    expect read_file("mine") == "my notes"
  })
}

test "saving gets going again once the other file is moved away" with scenarios {
  at_home(() => {
    game = start()
    _ = press(game, "\r")
    wait(1s)
    overwrite_save("my notes")
    _ = press(game, "h")
    wait(900ms)
    expect top_line(game).contains("not saved") and read_save() == "my notes"

    move_file(usual_path, "/home/pat/notes")
    expect not press(game, "h").contains("not saved")
    quit(game)
    expect game.stderr() == "" and read_file("/home/pat/notes") == "my notes"
    expect_at_the_next_start(["2 hints, 0 screenings"])
  })
}

test "a copy of the save, or a link to it, is no change" with scenarios {
  at_home(() => {
    game = start()
    _ = press(game, "\rh")
    wait(1s)
    replace_save(read_save() else panic("there's no save"))
    _ = press(game, "h")
    wait(1s)
    move_save_and_link_it_back()
    _ = press(game, "h")
    quit(game)
    expect not game.terminal_output().contains("not saved") and game.stderr() == ""
    expect is_linked_back()
    expect_at_the_next_start(["3 hints, 0 screenings"])
  })
}

type Step =
  | play
  | play_another_game
  | put(Contents, How)
  | remove_save
  | remove_lock
  | remove_folder

// `earlier` counts back through the saves that this game has written, and 0 is its latest.
type Contents = notes | earlier(Age)
type Age = Int where 0 <= it <= 2
type How = in_place | by_moving | by_linking
type Steps = List<Step> where it.size <= 12

// What a player can tell of a running game. `written` has each save that it has been seen to make.
type Watched { game: HostProcess, written: List<Text>, screenings: Int = 0, links: Int = 0 }

fn Watched.new() -> Watched {
  game = start()
  _ = press(game, "\r")
  Watched { game, written: [read_save() else panic("there's no save")] }
}

fn Watched.put(edit self, contents: Contents, how: How) {
  text: Text = match contents {
    :notes => "my notes"
    :earlier(age) => @written[max(@written.size - 1 - age, 0)]
  }

  main_host().run_function(() => io.make_folders(usual_folder))
  match how {
    :in_place => main_host().run_function(() => file_changes.create(usual_path).add(text))
    :by_moving => replace_save(text)
    :by_linking => {
      @links += 1
      write_file("/home/pat/kept{@links}", text)
      link(system.any_path("/home/pat/kept{@links}"), "/home/pat/link")
      move_file("/home/pat/link", usual_path)
    }
  }
}

fn Watched.may_save(self) -> Bool { read_save() is none or read_save() == @written.last() }

fn Watched.expect_saved(edit self) {
  contents = read_save() else panic("there's no save")
  saved = save.decode(contents.bytes, 0)
  expect saved.rounds.size == 12 and saved.rounds[0].screenings == @screenings
  @written.push(contents)
}

fn Watched.play(edit self) {
  (before, may_save) = (read_save(), @may_save())
  _ = press(@game, "\r\r")
  @screenings += 1
  wait(900ms)
  expect top_line(@game).contains("not saved") == not may_save
  if may_save { @expect_saved() } else { expect read_save() == before }
}

fn Watched.quit(edit self) {
  before = read_save()
  if @may_save() {
    quit(@game)
    expect @game.stderr() == ""
    @expect_saved()
  } else {
    quit_unsaved(@game, changed, file: if is_linked_back() { kept_path } else { usual_path })
    expect read_save() == before
  }
}

fn remove_locks() {
  remove(usual_lock)
  remove("{kept_path}.lock")
}

fn watch(starts_by_link: Bool, steps: [Step]) {
  at_home(() => {
    if starts_by_link {
      quit(start())
      move_save_and_link_it_back()
    }

    var watched = Watched.new()
    for step in steps {
      match step {
        :play => watched.play()
        :put(contents, how) => watched.put(contents, how)
        :remove_save => remove(usual_path)
        :remove_lock => remove_locks()
        :remove_folder => remove(usual_folder)
        :play_another_game => if read_save() != "my notes" {
          remove_locks()
          _ = play_another_game()
        }
      }
    }

    watched.quit()
  })
}

test "a game saves exactly when its file is missing, or as the game left it" (
  starts_by_link: Bool,
  steps: Steps,
) with scenarios {
  watch(starts_by_link, steps)
}

test "however its save or link is replaced, a game saves only over its own contents"
    with scenarios {
  contents: Contents = each(:notes, :earlier(0), :earlier(1))
  watch(each(false, true), [:play, :put(contents, each(How.all)), :play, :remove_folder, :play])
}

test "a file that arrives while a save waits for the disk is left alone" with scenarios {
  at_home(() => {
    game = start()
    if each(false, true) { remove(usual_path) }
    set_disk_fault(:slow(1s))
    game.type_text("\rh")
    wait(500ms)
    overwrite_save("my notes")
    wait(5s)
    expect top_line(game).contains("not saved")
    quit_unsaved(game, changed)
    expect read_save() == "my notes"
  })
}

test "what the game's own failed saves left is no change" with scenarios {
  at_home(() => {
    game = start()
    _ = press(game, "\r")
    for _ in 0..2 {
      // A save syncs its contents, takes the file's place, and then syncs the folder.
      set_disk_fault(:error_after(each(0, 1)))
      expect press(game, "h").contains("not saved")
      wait(1s)
    }

    set_disk_fault(:ok)
    quit(game, "h")
    expect game.stderr() == ""
    expect_at_the_next_start(["3 hints, 0 screenings"])
  })
}

test "what a save left when a signal cut it short is no change" with scenarios {
  at_home(() => {
    game = start()
    set_disk_fault(:slow(500ms))
    game.type_text("\rh")
    wait(100ms)
    game.type_text("h")
    wait(each(100ms, 600ms))
    game.signal(:term)
    expect game.wait_for_exit(5s) is not none and game.stderr() == ""
    set_disk_fault(:ok)
    expect_at_the_next_start(["2 hints, 0 screenings"])
  })
}

test "a folder in the save's place is a change, and an unreadable file is left alone"
    with scenarios {
  at_home(() => {
    game = start()
    _ = press(game, "\r")
    before = read_save()
    if each(false, true) {
      remove(usual_path)
      main_host().run_function(() => io.make_folders(usual_path))
      quit_unsaved(game, changed, "hq")
    } else {
      set_mode(usual_path, 0o200)
      quit_unsaved(game, "it can't be read (access is denied)", "hq")
      set_mode(usual_path, 0o600)
      expect read_save() == before
    }
  })
}

test "a failed save names the file that a link leads to" with scenarios {
  at_home(() => {
    quit(start())
    move_save_and_link_it_back()
    game = start()
    write_file(kept_path.display(), "my notes")
    quit_unsaved(game, changed, file: kept_path)
  })
}

test "of two games that save to one file together, just one succeeds" with scenarios {
  at_home(() => {
    first = start()
    move_save_and_link_it_back()
    second = start()
    codes = simulate(only: [], () => {
      first.type_text("\rhq")
      second.type_text("\r\r\rq")
      (first.wait_for_exit(1m), second.wait_for_exit(1m))
    })

    expect codes == (0, 1) or codes == (1, 0)
    expect_at_the_next_start([if codes.0 == 0 { "1 hint, 0 screenings" } else { "  1 screening" }])
  })
}
