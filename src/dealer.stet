// Makes up new levels, for when the campaign's have been won.
import random { Rng }
import ./clips { Order, order_of }
import ./footage { Shot }
import ./level { Level }
import ./regulars { Regular }
import ./stories { Story }

// A lucky shuffle should win no more often than once in this many tries.
const min_rarity = 30

// A save names a brief by its place here, so add new ones at the end.
const briefs: List<Text> = [
  "The client has notes. The client won't say why.",
  "Nobody remembers what really happened, so it's up to you.",
  "The sponsor wants the comments to be lively.",
  "Three lawyers have called, and each wants a different video.",
  "Nothing may be faked. Nothing needs to be.",
]

// What's saved of a random level. Its goals follow from `answer`, so it can always be won.
pub data Recipe { brief: Size, shots: List<Shot>, audience: List<Regular>, answer: Order }

// Draws levels until one makes a good puzzle.
pub fn deal(edit rng: Rng) -> Level {
  // No two viewers have the same goal, and at least two of the goals name somebody.
  claim result.goals.all_distinct(goal => goal.belief)
  claim result.goals.count(goal => goal.belief is :made(_, some(_))) >= 2

  loop {
    if draw(edit rng) is some(level) and is_a_dispute(level) and is_hard(level) { return level }
  }
}

// Takes six or seven shots of one story, and three viewers, and sees what they make of a shuffle.
fn draw(edit rng: Rng) -> Level? {
  claim if result is some(level) { level.goals.size == 3 }

  story = Story.all[rng.below(Story.all.size)]
  shots = rng.sample(Shot.all.filter(shot => shot.story == story), rng.between(6, 7))
  opening = footage.as_clips(shots)
  var answer = copy opening
  rng.shuffle(edit answer)
  audience = rng.sample(Regular.all, 3).map(regular => regular.viewer())
  brief = briefs[rng.below(briefs.size)]
  Level.of(title(story), brief, story, opening, audience, order_of(answer))
}

fn title(story: Story) -> Text { "The {story.thing} affair" }

// The level has to be one that was dealt.
pub fn recipe_of(level: Level) -> Recipe {
  Recipe {
    brief: briefs.find(level.brief) else panic("a random level has an unknown brief"),
    shots: level.clips.map(clip => {
      Shot.all.first_where(shot => shot.caption == clip.caption) else panic("an unknown clip")
    }),
    audience: level.goals.map(goal => {
      Regular.all.first_where(regular => regular.called == goal.viewer.name)
        else panic("an unknown viewer")
    }),
    answer: order_of(level.answer),
  }
}

// Returns none for a level that `draw` couldn't make, or that isn't a dispute. It doesn't ask
// `is_hard`, which is how levels are dealt, and no reason to refuse a save.
pub fn remake(recipe: Recipe) -> Level? {
  claim if result is some(level) {
    level.goals.all_distinct(goal => goal.belief)
      and level.goals.count(goal => goal.belief is :made(_, some(_))) >= 2
  }

  Recipe { shots, audience, .. } = recipe
  if not (6 <= shots.size <= 7 and audience.size == 3) { return none }
  story = shots[0].story
  if shots.any(shot => shot.story != story or shots.count(other => other == shot) > 1) {
    return none
  }

  if audience.any(regular => audience.count(other => other == regular) > 1) { return none }
  opening = footage.as_clips(shots)
  viewers = audience.map(regular => regular.viewer())
  level =
    try Level.of(title(story), try briefs.get(recipe.brief), story, opening, viewers, recipe.answer)
  if is_a_dispute(level) { level } else { none }
}

// No two viewers may agree, and at most one may have nobody to name.
fn is_a_dispute(level: Level) -> Bool {
  claim if result { level.goals.all_distinct(goal => goal.belief) }
  claim if result {
    level.goals.count(goal => goal.belief is :made(_, some(_))) >= level.goals.size - 1
  }

  wanted = level.goals.map(goal => goal.belief)
  wanted.all(belief => wanted.count(other => other == belief) == 1)
    and wanted.count(belief => belief is not :made(_, some(_))) <= 1
}

fn is_hard(level: Level) -> Bool {
  odds = level.odds()
  odds.winning * min_rarity <= odds.total
}
