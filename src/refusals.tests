// When the game refuses to start, what it says, and that it changes nothing.
import file_details
import server/scenarios {
  becomes_true, main_host, read_file, run_command, start_command, write_file,
}
import ./machine {
  at_home, disk_changes, expect_refusal, overwrite_save, press, quit, read_save, screen, shows,
  start, usual_path,
}

test "a file that isn't a whole and fair save is refused, and left alone" with scenarios {
  at_home(() => {
    quit(start(), "\rnnhhe1\r\rb2 ")
    whole = read_save() else panic("there's no save")
    (contents, reason): (Text, Str) = each(
      ("hello", "isn't a save"),
      ("", "empty"),
      (whole[..whole.size / 2], "cut short"),
      (whole.replace(`["E","B",`, `["E","E",`), "level 3 breaks the game's rules"),
    )
    write_file("other", contents)
    expect_refusal("--save other", "other", reason)
    expect read_file("other.lock") is none
  })
}

test "a save with a field that the game doesn't know is refused" with scenarios {
  at_home(() => {
    quit(start())
    opening = each("\{", `"campaign":[{`)
    (before, some(after)) = (read_save() else "").cut_text(opening) else panic("there's no save")
    overwrite_save("{before}{opening}\"extra\": 1,{after}")
    expect_refusal("", usual_path.display(), ": it's cut short, or isn't a save. ")
  })
}

test "a place that can't be read or written is refused" with scenarios {
  at_home(() => {
    quit(start("--save folder/a"))
    expect_refusal("--save folder", "folder", "can't be read (it's a folder)")
    expect_refusal("--save folder/a/b", "folder/a/b", "can't be written")
    main_host().edit_disk(disk => { disk.free_bytes = 0 })
    expect_refusal("--save folder/a", "folder/a", "can't be written")
    expect_refusal("--save folder/b", "folder/b", "can't be written")
    main_host().edit_disk(disk => { disk.denied = ["folder/a"] })
    expect_refusal("--save folder/a", "folder/a", "can't be read")
  })
}

test "a refusal puts a name in quotes if it has a space, or over 63 bytes" with scenarios {
  (name, quote): (Text, Str) = each(("my save", `"`), ("a".repeat(63), ""), ("a".repeat(64), `"`))
  at_home(() => {
    write_file(name, "hello")
    result = run_command("--save \"{name}\"", has_terminal: true)
    expect result.exit_code == 1 and result.stdout == ""
    expect result.stderr
      == "same-clips: can't use {quote}{name}{quote}: it's cut short, or isn't a save. "
        + "To play without saving, use --no-save.\n"
  })
}

test "a file is for one game at a time, by any name, until that game is killed" with scenarios {
  at_home(() => {
    first = start("--save a")
    _ = press(first, "\rh")
    main_host().run_function(() => file_details.make_symlink("a", "link"))
    for name in ["a", "./a", "link"] { expect_refusal("--save {name}", name, "another game") }
    quit(start("--save b"))
    first.signal(:kill)
    expect first.wait_for_exit(1s) is not none
    quit(start("--save a"))
  })
}

test "of games that start together on one file, just one runs" with scenarios {
  at_home(() => {
    games = simulate(only: [], () => {
      started = List.filled_by(3, _ => start_command("", has_terminal: true))
      expect becomes_true(1m, () => {
        started.all(game => game.exit_code() is not none or screen(game).contains("Levels"))
      })

      started
    })

    expect games.count(game => game.exit_code() == 1) == 2
    quit(games.first_where(game => game.exit_code() is none) else panic("none is running"))
  })
}

test "--no-save plays a new game, and touches no file" with scenarios {
  at_home(() => {
    overwrite_save("hello")
    expect_refusal("", usual_path.display(), "isn't a save")
    changes = disk_changes()
    game = start("--no-save")
    expect screen(game).contains("0 won")
    quit(game, "\ra4\r")
    expect read_save() == "hello"
    expect disk_changes() == changes
    expect run_command("--no-save --save a", has_terminal: true).exit_code == 2
  })
}

test "--help lists the options, --save needs a name, and neither makes a file" with scenarios {
  at_home(() => {
    help = run_command("--help", has_terminal: true)
    expect help.exit_code == 0
    shows(help.stdout, ["--save FILE", "--no-save"])
    nameless = run_command("--save", has_terminal: true)
    expect nameless.exit_code == 2 and nameless.stdout == "" and nameless.stderr.lines().size == 1
    expect disk_changes() == 0
  })
}
