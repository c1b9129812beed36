// A level: some clips, an audience, and what each viewer has to end up believing.
import ./beliefs { Belief }
import ./clips { Clip }
import ./reactions { react }
import ./stories { Story }
import ./viewers { Viewer }

pub data Goal { viewer: Viewer, belief: Belief }

// `clips` are in the order that the player starts from, and `answer` is one order that wins.
pub type Level {
  pub readonly title: Text,
  pub readonly brief: Text,
  pub readonly story: Story,
  pub readonly clips: List<Clip>,
  pub readonly answer: List<Clip>,
  pub readonly goals: List<Goal>,
}
  // With fewer, a latecomer would see nothing to comment on.
  claim @clips.size >= 2
  // Every level can be won.
  claim is_permutation(@answer, @clips) and meets_all(@goals, @answer)

pub spec fn meets_all(goals: [Goal], video: [Clip]) -> Bool {
  every goal in goals { react(goal.viewer, video).belief == goal.belief }
}

// Nobody writes a level's goals. They're what its audience believes after seeing the clips in
// `order`, which is spelled as in "BCDA".
pub fn Level.new(
  title: Str,
  brief: Str,
  story: Story,
  clips: [Clip],
  audience: [Viewer],
  order: Str,
) -> Level {
  require clips.size >= 2
  claim result.clips == clips and result.goals.map(goal => goal.viewer) == audience

  answer =
    clips.sorted_by(clip => order.char_list().find(clip.letter) else panic("a clip has no place"))
  goals = audience.map(viewer => Goal { viewer, belief: react(viewer, answer).belief })
  Level { title, brief, story, clips, answer, goals }
}

pub fn Goal.is_met_by(self, video: [Clip]) -> Bool { react(@viewer, video).belief == @belief }

// Any order that gets the right beliefs wins, and not just the level's own answer.
pub fn Level.is_won_by(self, video: [Clip]) -> Bool {
  claim result == meets_all(@goals, video)

  @goals.all(goal => goal.is_met_by(video))
}

pub data Odds { winning: Int, total: Int }

// Tries every order of the clips.
pub fn Level.odds(self) -> Odds {
  orders = clips.every_order(@clips)
  Odds { winning: orders.count(order => @is_won_by(order)), total: orders.size }
}
