// Progress comes back after each way of stopping the game, and after a save that fails.
import io
import server/scenarios {
  becomes_true, main_host, power_loss, read_file, set_disk_fault, start_command, wait,
}
import ./machine {
  Pages, at_home, expect_at_the_next_start, expect_refusal, is_shuffle_of, keys_to_pick_level,
  order_on, pages_at_the_next_start, press, quit, read_save, screen, shows, start, top_line,
  usual_path,
}
import ./save

test "a win, a recut and the comments come back" with scenarios {
  at_home(() => {
    quit(start(), "\ra4\r\ra1")
    Pages { list, level } = pages_at_the_next_start()
    expect list.contains("1 won")
    shows(level, ["Level 1:", "1 [A]", "2 [B]", "3 [C]", "4 [D]", "✓ won  1 screening", "✓ Ada"])
    shows(level, ["“The dog ate the cake!", "comments on your last screening, BCDA"])
    expect not level.contains("That's a wrap") and not level.contains("●")
  })
}

test "a screening that was playing has ended, and counts" with scenarios {
  at_home(() => {
    first = start()
    expect press(first, "\ra4\r").contains("► 1 [B]")
    quit(first)
    level = pages_at_the_next_start().level
    shows(level, ["1 [B]", "2 [C]", "3 [D]", "4 [A]", "✓ won  1 screening", "That's a wrap"])
    shows(level, ["“The dog ate the cake!", "[A].”"])
  })
}

test "random levels come back, and deleted ones don't" with scenarios {
  at_home(() => {
    first = start()
    dealt = List.filled_by(3, _ => (press(first, "r"), press(first, "l")).0)
    quit(first)

    second = start()
    expect [press(second, "kk\r"), press(second, "n"), press(second, "n")] == dealt[..]
    expect press(second, "lkd").contains("Delete level 14? y/n")
    expect press(second, "y\r") == dealt[2].replace("Level 15", "Level 14")
    expect press(second, "ldy\r") == dealt[0]
    expect not press(second, "lkd").contains("y/n")
    quit(second)

    third = start()
    expect press(third, "jjj\r") == dealt[0]
    expect not dealt.has(press(third, "n").replace("Level 14", "Level 13"))
    quit(third)
  })
}

test "a level that's started over stays that way" with scenarios {
  at_home(() => {
    quit(start(), "\ra4\r\ra1")
    second = start()
    expect press(second, "xq").contains("1 won") and second.exit_code() is none
    expect press(second, "xy").contains("0 won")
    fresh = press(second, "\r")
    shows(fresh, ["0 screenings", "No comment yet."])
    expect is_shuffle_of(order_on(fresh), "ABCD")
    quit(second)

    Pages { list, level } = pages_at_the_next_start()
    expect list.contains("0 won") and level == fresh
  })
}

test "a shuffle comes back after a quit or a kill" with scenarios {
  at_home(() => {
    first = start()
    order = order_on(press(first, keys_to_pick_level(12) + "xy\r"))
    quit(first)

    second = start()
    level = press(second, "\r")
    expect order_on(level) == order and level.contains("0 screenings")
    new_order = order_on(press(second, "lxy\r"))
    expect is_shuffle_of(new_order, "ABCDEFG") and new_order != order
    wait(2s)
    second.signal(:kill)
    expect order_on(pages_at_the_next_start().level) == new_order
  })
}

test "Ctrl-C, a signal or the end of the input loses nothing" with scenarios {
  at_home(() => {
    first = start()
    _ = press(first, "\rh")
    _ = press(first, "a4\r")
    match each("Ctrl-C", "term", "hup", "closed") {
      "Ctrl-C" => first.type_text("\x03")
      "term" => first.signal(:term)
      "hup" => first.signal(:hup)
      else => first.close_input()
    }

    expect first.wait_for_exit(1s) is not none
    expect_at_the_next_start(["✓ won  1 hint, 1 screening"])
  })
}

test "a kill loses nothing that's a second old" with scenarios {
  at_home(() => {
    first = start()
    _ = press(first, "\rnnhhe1\r\r")
    expect press(first, "b2 ").contains("↕ 2 [B]")
    wait(900ms)
    first.signal(:kill)

    game = start()
    level = press(game, "\r")
    shows(level, ["Level 3:", "1 [E]", "> 2 [B]", "3 [A]", "4 [C]", "5 [D]", "✗ Ada", "✗ Ben"])
    shows(level, ["2 hints, 1 screening", "one winning cut starts DE)", "last screening, EABCD"])
    expect press(game, "h").contains("one winning cut starts DEB)")
    quit(game)
  })
}

test "a failed save is shown until one works" with scenarios {
  at_home(() => {
    first = start()
    _ = press(first, keys_to_pick_level(12) + "\r")
    wait(1s)
    set_disk_fault(each(:full, :error))
    _ = press(first, "h\r\r")
    wait(900ms)
    shows(top_line(first), ["not saved", "Level 12", "1 hint, 1 screening"])
    expect screen(first).contains("7 [G]") and screen(first).count("”") == 3
    expect press(first, "l").lines()[0].contains("not saved")

    set_disk_fault(:ok)
    _ = press(first, "\ra2")
    wait(900ms)
    expect not screen(first).contains("not saved")
    first.signal(:kill)
    expect_at_the_next_start(["1 hint, 1 screening", "1 [B]", "2 [A]", "3 [C]", "7 [G]"])
  })
}

test "a failed save is tried again on quitting" with scenarios {
  at_home(() => {
    first = start()
    set_disk_fault(:full)
    expect press(first, "\rh").contains("not saved")
    set_disk_fault(:ok)
    quit(first)
    expect_at_the_next_start(["1 hint"])
  })
}

test "a retry has to write, even if the file already holds the game" with scenarios {
  at_home(() => {
    game = start()
    set_disk_fault(:full)
    expect press(game, "j").contains("not saved")
    _ = press(game, "k")
    wait(1s)
    expect top_line(game).contains("not saved")
    game.type_text("q")
    expect game.wait_for_exit(1s) == 1
  })
}

test "if the last save fails, the game says why, and the file keeps the one before" with scenarios {
  (key, code) = each(("q", 1), ("\x03", 130))
  at_home(() => {
    game = start()
    before = read_save()
    set_disk_fault(:full)
    game.type_text("\rh{key}")
    expect game.wait_for_exit(1s) == code and read_save() == before
    shows(game.stderr(), ["wasn't saved", usual_path.display(), "the disk is full"])
  })
}

test "a game whose folder is removed makes it again, unless another game has" with scenarios {
  at_home(() => {
    first = start("--save folder/a")
    main_host().run_function(() => io.remove_tree("folder"))
    second = start("--save folder/a")
    before = read_file("folder/a")
    expect press(first, "\rh").contains("not saved") and read_file("folder/a") == before
    quit(second)

    main_host().run_function(() => io.remove_tree("folder"))
    _ = press(first, "h")
    wait(1s)
    expect not screen(first).contains("not saved")
    expect_refusal("--save folder/a", "folder/a", "another game")
    quit(first)
  })
}

test "whatever fails, the file holds a whole save, with all that a clean quit had" with scenarios {
  at_home(() => {
    quit(start(), "\ra4\r")
    code = simulate(() => {
      game = start_command("", has_terminal: true)
      _ = becomes_true(1m, () => game.exit_code() is not none or screen(game).contains("Levels"))
      for keys in ["j\rh", "h", "hq"] { _ = press(game, keys) }
      game.wait_for_exit(1m)
    })

    power_loss()
    saved = save.decode((read_save() else "").bytes, 0)
    expect saved.rounds[0].has_been_won and (code != 0 or saved.rounds[1].hints == 3)
  })
}
