// Starting a level over shuffles its clips. These tests run the real main, which seeds the
// shuffles.
import server/scenarios
import ./machine { at_home, is_shuffle_of, keys_to_pick_level, order_on, press, quit, shows, start }

test "starting over shuffles the clips, and keeps their captions and the goals" with scenarios {
  at_home(() => {
    game = start()
    expect press(game, "\ra4\r\ra2lxy").contains("0 won")
    level = press(game, "\r")
    shows(level, ["0 screenings", "No comment yet.", "> 1 [", "[A] A dog looks guilty."])
    shows(level, ["Ada Picks", "Must believe: The dog ate the cake"])
    expect is_shuffle_of(order_on(level), "ABCD") and order_on(level) != "BACD"
    expect press(game, "\r\r").contains("✗ Ada")
    quit(game)
  })
}

test "the hints spell the same order after a shuffle, and it still wins" with scenarios {
  at_home(() => {
    game = start()
    expect not press(game, "\rnnhhlxy\r").contains("winning cut")
    shows(press(game, "hhh"), ["Level 3:", "one winning cut starts DEB)"])
    shows(press(game, "d1e2b3a4c5\r\r"), ["That's a wrap", "✓ won  3 hints, 1 screening"])
    quit(game)
  })
}

// Starts level 12 of a new game over 20 times, and returns the orders.
fn twenty_shuffles(file: Str) -> List<Text> {
  game = start("--save {file}")
  _ = press(game, keys_to_pick_level(12))
  orders = List.filled_by(20, _ => (order_on(press(game, "xy\r")), press(game, "l")).0)
  quit(game)
  orders
}

test "shuffles vary from one to the next, and from run to run" with scenarios {
  at_home(() => {
    orders = twenty_shuffles("a")
    expect orders.all(order => is_shuffle_of(order, "ABCDEFG"))
    for index in 1..20 { expect orders[index] != orders[index - 1] }
    expect Set.of(orders).size >= 10 and twenty_shuffles("b") != orders
  })
}

test "only a yes shuffles, and only the level that it named" with scenarios {
  at_home(() => {
    game = start()
    expect order_on(press(game, "\ra2lxn\r")) == "BACD"
    expect is_shuffle_of(order_on(press(game, "ljxy\r")), "ABCD")
    expect order_on(press(game, "p")) == "BACD" and order_on(press(game, "nn")) == "ABCDE"
    quit(game)
  })
}

// Returns a level's page with its clips' rows in letter order, and without their places.
fn unshuffled(level: Str) -> List<Text> {
  rows = level.lines().filter(row => row.contains(" ["))
  others = level.lines().filter(row => not row.contains(" [")).map(row => "{row}")
  others + rows.map(row => "{row.cut('[').1 else ""}").sorted()
}

test "a random level is shuffled too, and the next is dealt in letter order" with scenarios {
  at_home(() => {
    first = start()
    dealt = press(first, "r")
    expect dealt.contains("Level 13:") and order_on(dealt) is "ABCDEF" | "ABCDEFG"
    shuffled = press(first, "lxy\r")
    expect is_shuffle_of(order_on(shuffled), order_on(dealt))
    expect unshuffled(shuffled) == unshuffled(dealt)
    quit(first)

    second = start()
    expect press(second, "\r") == shuffled
    next = press(second, "n")
    expect next.contains("Level 14:") and order_on(next) is "ABCDEF" | "ABCDEFG"
    quit(second)
  })
}
