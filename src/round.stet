// One level as it's being played.
import random { Rng }
import ./clips { Clip, Order, arrange, order_of }
import ./cut { Cut, Move, obeys }
import ./level { Level, meets_all }
import ./reactions { Reaction, react }

// `screened` is the order that the audience last saw. While that's still playing, `playhead` is the
// place of the clip that's on.
pub type Round {
  pub readonly level: Level,
  pub readonly cut: Cut,
  pub readonly screened: List<Clip>? = none,
  pub readonly playhead: Size? = none,
  pub readonly screenings: Int = 0,
  pub readonly hints: Size = 0,
  pub readonly has_been_won: Bool = false,
}
  // The player's video always has each of the level's clips once.
  claim is_permutation(@cut.clips, @level.clips)
  claim @hints <= @level.answer.size
  // Comments are about an order of those same clips, and what plays is the cut that's shown.
  claim if @screened is some(video) { is_permutation(video, @level.clips) }
  claim if @playhead is some(place) { @screened == @cut.clips and place < @cut.clips.size }
  // The count of screenings, the last one and the win agree with each other.
  claim @screenings >= 0 and (@screened is none) == (@screenings == 0)
  claim if @screened is some(video) and meets_all(@level.goals, video) { @has_been_won }
  claim if @has_been_won and @screenings <= 1 {
    @screened is some(video) and meets_all(@level.goals, video)
  }

  claim every method { @level == old @level }

  // Only a screening brings new comments, is counted or wins the level, and then it stays won.
  claim every method except [screen] {
    @screened == old @screened
      and @screenings == old @screenings
      and @has_been_won == old @has_been_won
  }

// What's saved of a round.
pub data Progress {
  cut: Order,
  cursor: Size,
  screened: Order?,
  screenings: Int,
  hints: Size,
  has_been_won: Bool,
}

pub fn Round.new(level: Level) -> Round {
  claim not result.has_been_won and result.cut.clips == level.clips
  claim result.level == level and result.screened is none

  Round { level, cut: Cut.new(level.clips) }
}

// Returns an unplayed round of the same level, with its clips in an order drawn by chance.
//
// There are always plenty to draw from. Every level has a goal that the thing changed one way, and
// any order that shows it change only the other way loses.
pub fn Round.started_over(self, edit rng: Rng) -> Round {
  var video = copy @level.clips
  loop {
    rng.shuffle(edit video)
    if video != @level.clips and video != @cut.clips and not @level.is_won_by(video) {
      return Round { level: @level, cut: Cut.new(video) }
    }
  }
}

pub fn Round.progress(self) -> Progress {
  Progress {
    cut: order_of(@cut.clips),
    cursor: @cut.cursor,
    screened: @screened.map(video => order_of(video)),
    screenings: @screenings,
    hints: @hints,
    has_been_won: @has_been_won,
  }
}

// Returns none if no play of this level could have led to that progress.
pub fn Round.resume(level: Level, progress: Progress) -> Round? {
  claim if result is some(round) { round.level == level and round.progress() == progress }
  claim if result is some(round) { round.playhead is none and not round.cut.is_holding }

  Progress { cursor, screenings, hints, has_been_won, .. } = progress
  video = try arrange(level.clips, progress.cut)
  var screened: List<Clip>? = none
  if progress.screened is some(order) { screened = try arrange(level.clips, order) }

  if cursor >= video.size or hints > level.answer.size { return none }
  if screenings < 0 or (screened is none) != (screenings == 0) { return none }
  has_just_won = screened is some(last) and level.is_won_by(last)
  may_have_won_before = screenings > 1
  if has_been_won != has_just_won and not (has_been_won and may_have_won_before) { return none }
  Round { level, cut: Cut.new(video, cursor), screened, screenings, hints, has_been_won }
}

// A round is never refused, and comes back just as it was left.
pub proof fn a_round_comes_back(left: Round) {
  claim if Round.resume(left.level, left.progress()) returns resumed {
    resumed is some(back)
      and back.level == left.level
      and back.cut.clips == left.cut.clips
      and back.cut.cursor == left.cut.cursor
      and back.screened == left.screened
      and back.screenings == left.screenings
      and back.hints == left.hints
      and back.has_been_won == left.has_been_won
  }

  // Both orders are saved as letters, which lose nothing.
  clips.letters_keep_an_order(left.level.clips, left.cut.clips)
  if left.screened is some(video) { clips.letters_keep_an_order(left.level.clips, video) }
}

pub fn Round.move(edit self, move: Move) {
  claim obeys(old @cut, move, @cut)

  @skip_playback()
  @cut.apply(move)
}

// Shows the player's video to the audience.
pub fn Round.screen(edit self) {
  claim @screened == @cut.clips and @cut.clips == old @cut.clips
  claim @has_been_won == (old @has_been_won or meets_all(@level.goals, @cut.clips))
  claim @screenings == min(old @screenings + 1, Int.max_value())

  if @cut.is_holding { @cut.apply(:grab_or_drop) }
  @screened = @cut.clips
  @playhead = 0
  @screenings = @screenings.saturating_add(1)  // A save may hold any count.
  if @level.is_won_by(@cut.clips) { @has_been_won = true }
}

pub fn Round.play_next_clip(edit self) {
  place = @playhead else return
  @playhead = if place + 1 < @cut.clips.size { place + 1 } else { none }
}

pub fn Round.skip_playback(edit self) { @playhead = none }

// Each hint gives away one more clip from the start of the level's own answer.
pub fn Round.take_hint(edit self) {
  if @hints < @level.answer.size { @hints += 1 }
}

pub fn Round.hinted_clips(self) -> [Clip] { @level.answer[..@hints] }

// As much of the last screening as has played.
pub spec fn Round.played(self) -> [Clip] {
  video = @screened else return []
  if @playhead is some(place) { video[..=place] } else { video }
}

// Returns each viewer's reaction to as much of the last screening as has played, and nothing before
// the first screening.
pub fn Round.reactions(self) -> List<Reaction> {
  claim result.size == if @screened is none { 0 } else { @level.goals.size }
  claim every index, reaction in result { reaction == react(@level.goals[index].viewer, @played()) }

  video = @screened else return []
  played = if @playhead is some(place) { video[..=place] } else { video[..] }
  @level.goals.map(goal => react(goal.viewer, played))
}

// Whether the audience's last reactions are to the order that the clips are in now.
pub fn Round.is_up_to_date(self) -> Bool { @screened == @cut.clips }

// Whether the order that the clips are in now has been screened to its end, and has won.
pub fn Round.is_triumph(self) -> Bool {
  claim result
    == (@playhead is none and @screened == @cut.clips and meets_all(@level.goals, @cut.clips))

  @playhead is none and @is_up_to_date() and @level.is_won_by(@cut.clips)
}
