// A level: some clips, an audience, and what each viewer has to end up believing.
import ./beliefs { Belief }
import ./clips { Clip, Order, are_lettered_from_a, arrange, order_of }
import ./habits { follows, recalled_by }
import ./reactions { react }
import ./stories { Story }
import ./viewers { Viewer }

pub data Goal { viewer: Viewer, belief: Belief }

// `clips` are in the order that the player starts from, and `answer` is one order that wins.
pub type Level {
  pub readonly title: Text,
  pub readonly brief: Text,
  pub readonly story: Story,
  pub readonly clips: List<Clip>,
  pub readonly answer: List<Clip>,
  pub readonly goals: List<Goal>,
}
  claim is_within_limits(@clips.size, @goals.size)
  // A letter stands for just one clip. With at most seven, none is H, which is the key for a hint.
  claim are_lettered_from_a(@clips)
  // Every level can be won, but not before a clip has moved.
  claim is_permutation(@answer, @clips) and meets_all(@goals, @answer)
  claim not meets_all(@goals, @clips)

// Any more wouldn't fit in 80 by 24.
pub spec fn is_within_limits(clip_count: Int, viewer_count: Int) -> Bool {
  4 <= clip_count <= 7 and 1 <= viewer_count <= 3
}

// Whether every viewer's stated habits lead them to their goal.
pub spec fn meets_all(goals: [Goal], video: [Clip]) -> Bool {
  every goal in goals {
    follows(goal.belief, goal.viewer.hunch, recalled_by(goal.viewer, video))
  }
}

// Nobody writes a level's goals. They're what its audience believes after seeing the clips in
// `order`. Returns none if that doesn't have each clip once, or if they'd believe the same of
// `clips`.
pub fn Level.of(
  title: Str,
  brief: Str,
  story: Story,
  clips: [Clip],
  audience: [Viewer],
  order: Order,
) -> Level? {
  proved require is_within_limits(clips.size, audience.size), are_lettered_from_a(clips)
  claim if result is some(level) {
    level.clips == clips
      and order_of(level.answer) == order
      and level.goals.map(goal => goal.viewer) == audience
  }

  answer = try arrange(clips, order)
  goals = audience.map(viewer => Goal { viewer, belief: react(viewer, answer).belief })
  if goals.all(goal => goal.is_met_by(clips)) { return none }
  Level { title, brief, story, clips, answer, goals }
}

pub fn Goal.is_met_by(self, video: [Clip]) -> Bool {
  claim result == follows(@belief, @viewer.hunch, recalled_by(@viewer, video))

  react(@viewer, video).belief == @belief
}

// Any order that gets the right beliefs wins, and not just the level's own answer.
pub fn Level.is_won_by(self, video: [Clip]) -> Bool {
  claim result == meets_all(@goals, video)

  @goals.all(goal => goal.is_met_by(video))
}

pub data Odds { winning: Int, total: Int }

// Tries every order of the clips.
pub fn Level.odds(self) -> Odds {
  orders = clips.every_order(@clips)
  Odds { winning: orders.count(order => @is_won_by(order)), total: orders.size }
}
