fn dealt(seed: Int) -> Level {
  var rng = random.new(seed)
  deal(edit rng)
}

test "a dealt level can be won, but not as it stands or by luck" {
  level = dealt(each(0..40))
  expect level.is_won_by(level.answer) and not level.is_won_by(level.clips)
  expect letters(level.answer).char_list().sorted() == letters(level.clips).char_list()
  odds = level.odds()
  expect odds.winning >= 1 and odds.winning * 30 <= odds.total
}

test "three viewers want three different things, and at least two name somebody" {
  level = dealt(each(0..40))
  expect Set.of(level.goals.map(goal => goal.viewer.name)).size == 3
  expect Set.of(level.goals.map(goal => level.story.statement(goal.belief))).size == 3
  expect level.goals.count(goal => goal.belief is :made(_, some(_))) >= 2
}

test "a dealt level has different shots, all from its story" {
  level = dealt(each(0..40))
  captions = Shot.all.filter(shot => shot.story == level.story).map(shot => shot.caption)
  expect level.clips.all(clip => captions.has(clip.caption))
  expect Set.of(level.clips.map(clip => clip.caption)).size == level.clips.size
}

test "dealt levels vary" {
  levels = List.filled_by(40, seed => dealt(seed))
  expect Set.of(levels.map(level => level.title)).size == Story.all.size
  expect Set.of(levels.map(level => level.clips.size)) == Set.of([6, 7])
}

test "every brief fits on a line of 80 columns, between the margins" {
  expect each(briefs).char_count() <= 78
}
