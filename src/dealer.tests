fn dealt(seed: Int) -> Level {
  var rng = random.new(seed)
  deal(edit rng)
}

test "a dealt level can be won, but not as it stands or by luck" {
  level = dealt(each(0..40))
  expect level.is_won_by(level.answer) and not level.is_won_by(level.clips)
  expect letters(level.answer).char_list().sorted() == letters(level.clips).char_list()
  odds = level.odds()
  expect odds.winning >= 1 and odds.winning * 30 <= odds.total
  expect Set.of(level.goals.map(goal => level.story.statement(goal.belief))).size == 3
}

test "dealt levels vary" {
  levels = List.filled_by(40, seed => dealt(seed))
  expect Set.of(levels.map(level => level.title)).size == Story.all.size
  expect Set.of(levels.map(level => level.clips.size)) == Set.of([6, 7])
}
