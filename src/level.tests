import ./clips { every_order, spell }
import ./samples { video }

fn level_for(order: Str) -> Level? {
  audience = [Viewer { name: "Ann", hunch: :last_face }, Viewer { name: "Bob", hunch: :first_face }]
  Level.of("Two minds", "", :cake, video("dog! whole ruined child"), audience, order.char_list())
}

fn two_minds() -> Level { level_for("DBCA") else panic("it starts out won") }

test "there's no level if the opening order would already win" {
  expect level_for(each("ABCD", "BADC")) is none
  expect level_for(each("ACBD", "BCDA")) is not none
}

test "there's no level unless its order has each clip once" {
  expect level_for(each("", "DBC", "DBCC", "DBCAA", "DBCAE")) is none
}

test "the goals are what the audience makes of the answer" {
  level = two_minds()
  expect spell(level.answer) == "DBCA"
  expect level.goals.map(goal => goal.belief) == [:made(:ruined, "dog"), :made(:ruined, "child")]
}

test "every order with the right beliefs wins, and no other" {
  level = two_minds()
  winners = every_order(level.clips).filter(order => level.is_won_by(order))

  // The cake comes before the plate, and the child before the dog.
  expect winners.map(spell).sorted() == ["BCDA", "BDAC", "BDCA", "DABC", "DBAC", "DBCA"]
  expect level.odds() == Odds { winning: 6, total: 24 }
}

test "no order is tried twice" {
  expect Set.of(every_order(video("a b c d e")).map(spell)).size == 120
}

test "every order of the largest level is tried, with each clip once" {
  orders = every_order(video("a b c d e f g")).map(spell)
  expect orders.size == 5040 and Set.of(orders).size == 5040
  expect orders.all(order => order.char_list().sorted() == "ABCDEFG".char_list())
}
