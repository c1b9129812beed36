import ./clips { spell }
import ./round { Round }

fn dealt(seed: Int) -> Level {
  var rng = random.new(seed)
  deal(edit rng)
}

test "a dealt level can be won, but not as it stands or by luck" {
  level = dealt(each(0..40))
  expect level.is_won_by(level.answer) and not level.is_won_by(level.clips)
  expect spell(level.answer).char_list().sorted() == spell(level.clips).char_list()
  odds = level.odds()
  expect odds.winning >= 1 and odds.winning * 30 <= odds.total
}

test "three viewers want three different things, and at least two name somebody" {
  level = dealt(each(0..40))
  expect Set.of(level.goals.map(goal => goal.viewer.name)).size == 3
  expect Set.of(level.goals.map(goal => level.story.statement(goal.belief))).size == 3
  expect level.goals.count(goal => goal.belief is :made(_, some(_))) >= 2
}

test "a dealt level has different shots, all from its story" {
  level = dealt(each(0..40))
  captions = Shot.all.filter(shot => shot.story == level.story).map(shot => shot.caption)
  expect level.clips.all(clip => captions.has(clip.caption))
  expect Set.of(level.clips.map(clip => clip.caption)).size == level.clips.size
}

test "dealt levels vary" {
  levels = List.filled_by(40, seed => dealt(seed))
  expect Set.of(levels.map(level => level.title)).size == Story.all.size
  expect Set.of(levels.map(level => level.clips.size)) == Set.of([6, 7])
}

test "every brief fits on a line of 80 columns, between the margins" {
  expect each(briefs).char_count() <= 78
}

test "every recipe that's drawn is one that a save may hold" (seed: Int) {
  var rng = random.new(seed)
  recipe = draw(edit rng)
  expect are_fair_shots(recipe.shots) and is_fair_audience(recipe.audience)
  expect recipe.brief < briefs.size
  expect recipe.answer.sorted() == "ABCDEFG".char_list()[..recipe.shots.size]
}

test "a dealt level is remade from its recipe" (seed: Int) {
  level = dealt(seed)
  expect level_from(recipe_of(level)) == level
}

fn too_easy(edit rng: Rng) -> Level {
  for _ in 0..10_000 {
    if level_from(draw(edit rng)) is some(level) and not is_hard(level) { return level }
  }

  panic("no easy recipe makes a level")
}

test "a level that's too easy to be dealt is still remade, and can be started over" {
  var rng = random.new(each(0..20))
  level = too_easy(edit rng)
  expect level_from(recipe_of(level)) == level
  expect not level.is_won_by(Round.new(level).started_over(edit rng).cut.clips)
}

test "a caption stands for one shot, and a name for one regular" {
  expect Set.of(Shot.all.map(shot => shot.caption)).size == Shot.all.size
  expect Set.of(Regular.all.map(regular => regular.called)).size == Regular.all.size
}

// Gus blames the dog, Max blames the child, and Ivy thanks Grandpa.
fn kitchen() -> Recipe {
  Recipe {
    brief: 0,
    shots: [
      :dog_guilty,
      :cake_whole,
      :plate_empty,
      :child_spoon,
      :grandpa_belt,
      :dog_asleep,
      :cake_cooling,
    ],
    audience: [:gus, :max, :ivy],
    answer: "GECDAFB".char_list(),
  }
}

test "a recipe that the dealer couldn't have drawn makes no level" {
  fair = kitchen()
  expect level_from(fair) is not none
  forbidden = each(
    Recipe { ..fair, brief: briefs.size },
    Recipe { ..fair, shots: [], answer: [] },
    Recipe { ..fair, shots: fair.shots[..5], answer: "BECDA".char_list() },
    Recipe { ..fair, shots: fair.shots + [:fridge], answer: "GECDAFBH".char_list() },
    Recipe { ..fair, shots: fair.shots[..6] + [:cake_whole] },
    Recipe { ..fair, shots: fair.shots[..6] + [:castle_drying] },
    Recipe { ..fair, audience: [:gus, :max] },
    Recipe { ..fair, audience: [:gus, :max, :ivy, :ada] },
    Recipe { ..fair, audience: [:gus, :max, :max] },
    Recipe { ..fair, audience: [:gus, :ada, :kit], answer: "EDAFBCG".char_list() },
    Recipe { ..fair, answer: each("GECDAFF", "GECDAF", "ABCDEFG").char_list() },
  )
  expect level_from(forbidden) is none
}
