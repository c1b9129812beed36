// One level as it's being played.
import ./clips { Clip }
import ./cut { Cut, Move }
import ./level { Level, meets_all }
import ./reactions { Reaction, react }

// `screened` is the order that the audience last saw.
pub type Round {
  pub readonly level: Level,
  pub readonly cut: Cut,
  pub readonly screened: List<Clip>? = none,
  pub readonly screenings: Int = 0,
  pub readonly has_been_won: Bool = false,
}
  // The player's video always has each of the level's clips once.
  claim is_permutation(@cut.clips, @level.clips)

pub fn Round.new(level: Level) -> Round {
  claim not result.has_been_won and result.cut.clips == level.clips

  Round { level, cut: Cut.new(level.clips) }
}

pub fn Round.move(edit self, move: Move) {
  claim @has_been_won == old @has_been_won

  @cut.apply(move)
}

// Shows the player's video to the audience.
pub fn Round.screen(edit self) {
  claim @screened == @cut.clips and @cut.clips == old @cut.clips
  claim @has_been_won == (old @has_been_won or meets_all(@level.goals, @cut.clips))

  if @cut.is_holding { @cut.apply(:grab_or_drop) }
  @screened = @cut.clips
  @screenings += 1
  if @level.is_won_by(@cut.clips) { @has_been_won = true }
}

// Returns each viewer's reaction to the last screening, and nothing before the first.
pub fn Round.reactions(self) -> List<Reaction> {
  video = @screened else return []
  @level.goals.map(goal => react(goal.viewer, video))
}

// Whether the audience's last reactions are to the order that the clips are in now.
pub fn Round.is_up_to_date(self) -> Bool { @screened == @cut.clips }

// Whether the order that the clips are in now has been screened, and has won.
pub fn Round.is_triumph(self) -> Bool {
  claim result == (@screened == @cut.clips and meets_all(@level.goals, @cut.clips))

  @is_up_to_date() and @level.is_won_by(@cut.clips)
}
