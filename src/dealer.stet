// Makes up new levels, for when the campaign's have been won.
import random { Rng }
import ./clips { Order, order_of }
import ./footage { Shot }
import ./level { Goal, Level }
import ./regulars { Regular }
import ./stories { Story }

const min_shots = 6
const max_shots = 7
const audience_size = 3

// A lucky shuffle should win no more often than once in this many tries.
const min_rarity = 30

// A save names a brief by its place here, so add new ones at the end.
const briefs: List<Text> = [
  "The client has notes. The client won't say why.",
  "Nobody remembers what really happened, so it's up to you.",
  "The sponsor wants the comments to be lively.",
  "Three lawyers have called, and each wants a different video.",
  "Nothing may be faked. Nothing needs to be.",
]

// The dealer's choices, which are all that's saved of a random level. Its goals follow from
// `answer`, so it can always be won.
pub data Recipe { brief: Size, shots: List<Shot>, audience: List<Regular>, answer: Order }

// No two viewers have the same goal, and at most one has nobody to name.
spec fn are_in_dispute(goals: [Goal]) -> Bool {
  goals.all_distinct(goal => goal.belief)
    and goals.count(goal => goal.belief is :made(_, some(_))) >= goals.size - 1
}

// Draws recipes until one makes a good puzzle.
pub fn deal(edit rng: Rng) -> Level {
  claim result.goals.size == 3 and are_in_dispute(result.goals)

  loop {
    if level_from(draw(edit rng)) is some(level) and is_hard(level) { return level }
  }
}

// Takes some shots of one story, an order for them, some viewers and a brief.
fn draw(edit rng: Rng) -> Recipe {
  story = Story.all[rng.below(Story.all.size)]
  shots =
    rng.sample(Shot.all.filter(shot => shot.story == story), rng.between(min_shots, max_shots))
  var answer = order_of(footage.as_clips(shots))
  rng.shuffle(edit answer)
  audience = rng.sample(Regular.all, audience_size)
  Recipe { brief: rng.below(briefs.size), shots, audience, answer }
}

// Makes a random level, whether it's being dealt or comes from a save. Returns none if `draw`
// couldn't have chosen the recipe, or the level starts out won or isn't a dispute. It doesn't ask
// `is_hard`, since being too easy is no reason to refuse a save.
pub fn level_from(recipe: Recipe) -> Level? {
  claim if result is some(level) { level.goals.size == 3 and are_in_dispute(level.goals) }

  Recipe { shots, audience, answer, .. } = recipe
  if not are_fair_shots(shots) or not is_fair_audience(audience) { return none }
  story = shots[0].story
  brief = try briefs.get(recipe.brief)
  viewers = audience.map(regular => regular.viewer())
  level = try Level.of(title(story), brief, story, footage.as_clips(shots), viewers, answer)
  if is_a_dispute(level) { level } else { none }
}

fn are_fair_shots(shots: [Shot]) -> Bool {
  min_shots <= shots.size <= max_shots
    and shots.all(shot => shot.story == shots[0].story and shots.count(other => other == shot) == 1)
}

fn is_fair_audience(audience: [Regular]) -> Bool {
  audience.size == audience_size
    and audience.all(regular => audience.count(other => other == regular) == 1)
}

fn title(story: Story) -> Text { "The {story.thing} affair" }

// The level has to be one that was dealt.
pub fn recipe_of(level: Level) -> Recipe {
  Recipe {
    brief: briefs.find(level.brief) else panic("a random level has an unknown brief"),
    shots: level.clips.map(clip => {
      Shot.all.first_where(shot => shot.caption == clip.caption) else panic("an unknown clip")
    }),
    audience: level.goals.map(goal => {
      Regular.all.first_where(regular => regular.called == goal.viewer.name)
        else panic("an unknown viewer")
    }),
    answer: order_of(level.answer),
  }
}

// The check that runs. Its claim holds it to `are_in_dispute`, so it has to stay apart from that.
fn is_a_dispute(level: Level) -> Bool {
  claim if result { are_in_dispute(level.goals) }

  wanted = level.goals.map(goal => goal.belief)
  wanted.all(belief => wanted.count(other => other == belief) == 1)
    and wanted.count(belief => belief is not :made(_, some(_))) <= 1
}

fn is_hard(level: Level) -> Bool {
  odds = level.odds()
  odds.winning * min_rarity <= odds.total
}
