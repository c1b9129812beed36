// Progress comes back after each way of stopping the game, and after a save that fails.
import file_details
import io
import server/scenarios {
  becomes_true, main_host, power_loss, read_file, run_command, start_command, set_disk_fault, wait,
  write_file,
}
import ./machine {
  Pages, at_home, disk_changes, expect_at_the_next_start, expect_refusal, is_shuffle_of, order_on,
  overwrite_save, pages_at_the_next_start, press, quit, read_save, screen, shows, start, top_line,
  usual_path,
}
import ./save

test "a win, a recut and the comments come back" with scenarios {
  at_home(() => {
    quit(start(), "\ra4\r\ra1")
    Pages { list, level } = pages_at_the_next_start()
    expect list.contains("1 won")
    shows(level, ["Level 1:", "1 [A]", "2 [B]", "3 [C]", "4 [D]", "✓ won  1 screening", "✓ Ada"])
    shows(level, ["“The dog ate the cake!", "comments on your last screening, BCDA"])
    expect not level.contains("That's a wrap") and not level.contains("●")
  })
}

test "a screening that was playing has ended, and counts" with scenarios {
  at_home(() => {
    first = start()
    expect press(first, "\ra4\r").contains("► 1 [B]")
    quit(first)
    level = pages_at_the_next_start().level
    shows(level, ["1 [B]", "2 [C]", "3 [D]", "4 [A]", "✓ won  1 screening", "That's a wrap"])
    shows(level, ["“The dog ate the cake!", "[A].”"])
  })
}

test "random levels come back, and deleted ones don't" with scenarios {
  at_home(() => {
    first = start()
    dealt = List.filled_by(3, _ => (press(first, "r"), press(first, "l")).0)
    quit(first)

    second = start()
    expect [press(second, "kk\r"), press(second, "n"), press(second, "n")] == dealt[..]
    expect press(second, "lkd").contains("Delete level 14? y/n")
    expect press(second, "y\r") == dealt[2].replace("Level 15", "Level 14")
    expect press(second, "ldy\r") == dealt[0]
    expect not press(second, "lkd").contains("y/n")
    quit(second)

    third = start()
    expect press(third, "jjj\r") == dealt[0]
    expect not dealt.has(press(third, "n").replace("Level 14", "Level 13"))
    quit(third)
  })
}

test "a level that's started over stays that way" with scenarios {
  at_home(() => {
    quit(start(), "\ra4\r\ra1")
    second = start()
    expect press(second, "xq").contains("1 won") and second.exit_code() is none
    expect press(second, "xy").contains("0 won")
    fresh = press(second, "\r")
    shows(fresh, ["0 screenings", "No comment yet."])
    expect is_shuffle_of(order_on(fresh), "ABCD")
    quit(second)

    Pages { list, level } = pages_at_the_next_start()
    expect list.contains("0 won") and level == fresh
  })
}

test "starting over shuffles the clips, and keeps their captions and the goals" with scenarios {
  at_home(() => {
    game = start()
    expect press(game, "\ra4\r\ra2lxy").contains("0 won")
    level = press(game, "\r")
    shows(level, ["0 screenings", "No comment yet.", "> 1 [", "[A] A dog looks guilty."])
    shows(level, ["Ada Picks", "Must believe: The dog ate the cake"])
    expect is_shuffle_of(order_on(level), "ABCD") and order_on(level) != "BACD"
    expect press(game, "\r\r").contains("✗ Ada")
    quit(game)
  })
}

test "the hints spell the same order after a shuffle, and it still wins" with scenarios {
  at_home(() => {
    game = start()
    expect not press(game, "\rnnhhlxy\r").contains("winning cut")
    shows(press(game, "hhh"), ["Level 3:", "one winning cut starts DEB)"])
    shows(press(game, "d1e2b3a4c5\r\r"), ["That's a wrap", "✓ won  3 hints, 1 screening"])
    quit(game)
  })
}

// Starts level 12 of a new game over 20 times, and returns the orders.
fn twenty_shuffles(file: Str) -> List<Text> {
  game = start("--save {file}")
  _ = press(game, "j".repeat(11))
  orders = List.filled_by(20, _ => (order_on(press(game, "xy\r")), press(game, "l")).0)
  quit(game)
  orders
}

test "shuffles vary from one to the next, and from run to run" with scenarios {
  at_home(() => {
    orders = twenty_shuffles("a")
    expect orders.all(order => is_shuffle_of(order, "ABCDEFG"))
    for index in 1..20 { expect orders[index] != orders[index - 1] }
    expect Set.of(orders).size >= 10 and twenty_shuffles("b") != orders
  })
}

test "a shuffle comes back after a quit or a kill" with scenarios {
  at_home(() => {
    first = start()
    order = order_on(press(first, "j".repeat(11) + "xy\r"))
    quit(first)

    second = start()
    level = press(second, "\r")
    expect order_on(level) == order and level.contains("0 screenings")
    new_order = order_on(press(second, "lxy\r"))
    expect is_shuffle_of(new_order, "ABCDEFG") and new_order != order
    wait(2s)
    second.signal(:kill)
    expect order_on(pages_at_the_next_start().level) == new_order
  })
}

test "only a yes shuffles, and only the level that it named" with scenarios {
  at_home(() => {
    game = start()
    expect order_on(press(game, "\ra2lxn\r")) == "BACD"
    expect is_shuffle_of(order_on(press(game, "ljxy\r")), "ABCD")
    expect order_on(press(game, "p")) == "BACD" and order_on(press(game, "nn")) == "ABCDE"
    quit(game)
  })
}

// Returns a level's page with its clips' rows in letter order, and without their places.
fn unshuffled(level: Str) -> List<Text> {
  rows = level.lines().filter(row => row.contains(" ["))
  others = level.lines().filter(row => not row.contains(" [")).map(row => "{row}")
  others + rows.map(row => "{row.cut('[').1 else ""}").sorted()
}

test "a random level is shuffled too, and the next is dealt in letter order" with scenarios {
  at_home(() => {
    first = start()
    dealt = press(first, "r")
    expect dealt.contains("Level 13:") and order_on(dealt) is "ABCDEF" | "ABCDEFG"
    shuffled = press(first, "lxy\r")
    expect is_shuffle_of(order_on(shuffled), order_on(dealt))
    expect unshuffled(shuffled) == unshuffled(dealt)
    quit(first)

    second = start()
    expect press(second, "\r") == shuffled
    next = press(second, "n")
    expect next.contains("Level 14:") and order_on(next) is "ABCDEF" | "ABCDEFG"
    quit(second)
  })
}

test "Ctrl-C, a signal or the end of the input loses nothing" with scenarios {
  at_home(() => {
    first = start()
    _ = press(first, "\rh")
    _ = press(first, "a4\r")
    match each("Ctrl-C", "term", "hup", "closed") {
      "Ctrl-C" => first.type_text("\x03")
      "term" => first.signal(:term)
      "hup" => first.signal(:hup)
      else => first.close_input()
    }

    expect first.wait_for_exit(1s) is not none
    expect_at_the_next_start(["✓ won  1 hint, 1 screening"])
  })
}

test "progress goes where it's told, in folders that are made for it" with scenarios {
  (state_home, arguments, file) = each(
    ("XDG_STATE_HOME=/state", "", "/state/same-clips/save"),
    ("XDG_STATE_HOME=", "", usual_path.display()),
    ("XDG_STATE_HOME=/state", "--save new/folder/mine", "new/folder/mine"),
  )
  at_home(["HOME=/home/pat", state_home], () => {
    quit(start(arguments), "\ra4\r")
    expect save.decode((read_file(file) else "").bytes, 0).round().has_been_won
    expect (read_save() is none) == (file != usual_path.display())
  })
}

test "a file that isn't a whole and fair save is refused, and left alone" with scenarios {
  at_home(() => {
    quit(start(), "\rnnhhe1\r\rb2 ")
    whole = read_save() else panic("there's no save")
    (contents, reason): (Text, Str) = each(
      ("hello", "isn't a save"),
      ("", "empty"),
      (whole[..whole.size / 2], "cut short"),
      (whole.replace(`["E","B",`, `["E","E",`), "level 3 breaks the game's rules"),
    )
    write_file("other", contents)
    expect_refusal("--save other", "other", reason)
    expect read_file("other.lock") is none
  })
}

test "a save with a field that the game doesn't know is refused" with scenarios {
  at_home(() => {
    quit(start())
    opening = each("\{", `"campaign":[{`)
    (before, some(after)) = (read_save() else "").cut_text(opening) else panic("there's no save")
    overwrite_save("{before}{opening}\"extra\": 1,{after}")
    expect_refusal("", usual_path.display(), ": it's cut short, or isn't a save. ")
  })
}

test "a refusal puts a name in quotes if it has a space, or over 63 bytes" with scenarios {
  (name, quote): (Text, Str) = each(("my save", `"`), ("a".repeat(63), ""), ("a".repeat(64), `"`))
  at_home(() => {
    write_file(name, "hello")
    result = run_command("--save \"{name}\"", has_terminal: true)
    expect result.exit_code == 1 and result.stdout == ""
    expect result.stderr
      == "same-clips: can't use {quote}{name}{quote}: it's cut short, or isn't a save. "
        + "To play without saving, use --no-save.\n"
  })
}

test "--help lists the options, --save needs a name, and neither makes a file" with scenarios {
  at_home(() => {
    help = run_command("--help", has_terminal: true)
    expect help.exit_code == 0
    shows(help.stdout, ["--save FILE", "--no-save"])
    nameless = run_command("--save", has_terminal: true)
    expect nameless.exit_code == 2 and nameless.stdout == "" and nameless.stderr.lines().size == 1
    expect disk_changes() == 0
  })
}

test "--no-save plays a new game, and touches no file" with scenarios {
  at_home(() => {
    overwrite_save("hello")
    expect_refusal("", usual_path.display(), "isn't a save")
    changes = disk_changes()
    game = start("--no-save")
    expect screen(game).contains("0 won")
    quit(game, "\ra4\r")
    expect read_save() == "hello"
    expect disk_changes() == changes
    expect run_command("--no-save --save a", has_terminal: true).exit_code == 2
  })
}

test "a place that can't be read or written is refused" with scenarios {
  at_home(() => {
    quit(start("--save folder/a"))
    expect_refusal("--save folder", "folder", "can't be read (it's a folder)")
    expect_refusal("--save folder/a/b", "folder/a/b", "can't be written")
    main_host().edit_disk(disk => { disk.free_bytes = 0 })
    expect_refusal("--save folder/a", "folder/a", "can't be written")
    expect_refusal("--save folder/b", "folder/b", "can't be written")
    main_host().edit_disk(disk => { disk.denied = ["folder/a"] })
    expect_refusal("--save folder/a", "folder/a", "can't be read")
  })
}

test "with no home, there's no place for a save" with scenarios {
  at_home(["HOME="], () => expect_refusal("", "~/.local/state/same-clips/save", "HOME"))
}

test "a relative XDG_STATE_HOME counts as unset" with scenarios {
  at_home(["HOME=/home/pat", "XDG_STATE_HOME=rel"], () => {
    quit(start(), "\ra4\r\r")
    expect read_save() is not none and not main_host().edit_disk(disk => disk.is_folder("rel"))
    expect pages_at_the_next_start().list.contains("1 won")
  })
}

test "with no home either, the game makes nothing, and gives a true reason" with scenarios {
  at_home(["XDG_STATE_HOME=rel"], () => {
    expect_refusal(
      "",
      "~/.local/state/same-clips/save",
      "neither HOME nor XDG_STATE_HOME is an absolute path",
    )
    expect disk_changes() == 0
  })
}

// Returns a setting for `name` that doesn't say where a folder is without the working folder.
fn any_relative(name: Str) -> Text {
  "{name}={each("", "rel", ".", "../up", "~/state", " /spaced")}"
}

test "the settings never make the save's place depend on the working folder" with scenarios {
  (has_state_home, has_home) = (each(false, true), each(false, true))
  state_home: Text = if has_state_home {
    "XDG_STATE_HOME=/state"
  } else {
    any_relative("XDG_STATE_HOME")
  }

  home: Text = if has_home { "HOME=/home/pat" } else { any_relative("HOME") }
  at_home([state_home, home], () => {
    if has_state_home or has_home {
      quit(start())
      file = if has_state_home { "/state/same-clips/save" } else { usual_path.display() }
      expect main_host().edit_disk(disk => disk.files.keys()).sorted() == ["{file}", "{file}.lock"]
    } else {
      expect_refusal("", "~/.local/state/same-clips/save", "HOME")
      expect disk_changes() == 0
    }
  })
}

test "a file is for one game at a time, by any name, until that game is killed" with scenarios {
  at_home(() => {
    first = start("--save a")
    _ = press(first, "\rh")
    main_host().run_function(() => file_details.make_symlink("a", "link"))
    for name in ["a", "./a", "link"] { expect_refusal("--save {name}", name, "another game") }
    quit(start("--save b"))
    first.signal(:kill)
    expect first.wait_for_exit(1s) is not none
    quit(start("--save a"))
  })
}

test "of games that start together on one file, just one runs" with scenarios {
  at_home(() => {
    games = simulate(only: [], () => {
      started = List.filled_by(3, _ => start_command("", has_terminal: true))
      expect becomes_true(1m, () => {
        started.all(game => game.exit_code() is not none or screen(game).contains("Levels"))
      })

      started
    })

    expect games.count(game => game.exit_code() == 1) == 2
    quit(games.first_where(game => game.exit_code() is none) else panic("none is running"))
  })
}

test "a kill loses nothing that's a second old" with scenarios {
  at_home(() => {
    first = start()
    _ = press(first, "\rnnhhe1\r\r")
    expect press(first, "b2 ").contains("↕ 2 [B]")
    wait(900ms)
    first.signal(:kill)

    game = start()
    level = press(game, "\r")
    shows(level, ["Level 3:", "1 [E]", "> 2 [B]", "3 [A]", "4 [C]", "5 [D]", "✗ Ada", "✗ Ben"])
    shows(level, ["2 hints, 1 screening", "one winning cut starts DE)", "last screening, EABCD"])
    expect press(game, "h").contains("one winning cut starts DEB)")
    quit(game)
  })
}

test "a failed save is shown until one works" with scenarios {
  at_home(() => {
    first = start()
    _ = press(first, "j".repeat(11) + "\r")
    wait(1s)
    set_disk_fault(each(:full, :error))
    _ = press(first, "h\r\r")
    wait(900ms)
    shows(top_line(first), ["not saved", "Level 12", "1 hint, 1 screening"])
    expect screen(first).contains("7 [G]") and screen(first).count("”") == 3
    expect press(first, "l").lines()[0].contains("not saved")

    set_disk_fault(:ok)
    _ = press(first, "\ra2")
    wait(900ms)
    expect not screen(first).contains("not saved")
    first.signal(:kill)
    expect_at_the_next_start(["1 hint, 1 screening", "1 [B]", "2 [A]", "3 [C]", "7 [G]"])
  })
}

test "a failed save is tried again on quitting" with scenarios {
  at_home(() => {
    first = start()
    set_disk_fault(:full)
    expect press(first, "\rh").contains("not saved")
    set_disk_fault(:ok)
    quit(first)
    expect_at_the_next_start(["1 hint"])
  })
}

test "if the last save fails, the game says why, and the file keeps the one before" with scenarios {
  (key, code) = each(("q", 1), ("\x03", 130))
  at_home(() => {
    game = start()
    before = read_save()
    set_disk_fault(:full)
    game.type_text("\rh{key}")
    expect game.wait_for_exit(1s) == code and read_save() == before
    shows(game.stderr(), ["wasn't saved", usual_path.display(), "the disk is full"])
  })
}

test "a game whose folder is removed makes it again, unless another game has" with scenarios {
  at_home(() => {
    first = start("--save folder/a")
    main_host().run_function(() => io.remove_tree("folder"))
    second = start("--save folder/a")
    before = read_file("folder/a")
    expect press(first, "\rh").contains("not saved") and read_file("folder/a") == before
    quit(second)

    main_host().run_function(() => io.remove_tree("folder"))
    _ = press(first, "h")
    wait(1s)
    expect not screen(first).contains("not saved")
    expect_refusal("--save folder/a", "folder/a", "another game")
    quit(first)
  })
}

test "whatever fails, the file holds a whole save, with all that a clean quit had" with scenarios {
  at_home(() => {
    quit(start(), "\ra4\r")
    code = simulate(() => {
      game = start_command("", has_terminal: true)
      _ = becomes_true(1m, () => game.exit_code() is not none or screen(game).contains("Levels"))
      for keys in ["j\rh", "h", "hq"] { _ = press(game, keys) }
      game.wait_for_exit(1m)
    })

    power_loss()
    saved = save.decode((read_save() else "").bytes, 0)
    expect saved.rounds[0].has_been_won and (code != 0 or saved.rounds[1].hints == 3)
  })
}
