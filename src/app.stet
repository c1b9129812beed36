// The state of the whole game. This module knows nothing about the screen.
import random { Rng }
import ./campaign
import ./cut { Move }
import ./dealer
import ./level { Level, meets_all }
import ./round { Round }

pub type Page = menu | desk

// What the player is asked about the picked level, before anything is taken away.
pub type Question = start_over | delete

// Each level keeps its own round, so the player can leave one and come back to it. The whole game
// is copied at each key, so the rounds are frozen, which lets the copies share them.
pub type App {
  pub readonly rounds: List<Frozen<Round>>,
  pub readonly current: Size = 0,
  pub readonly page: Page = :menu,
  pub readonly shows_rules: Bool = false,
  pub readonly question: Question? = none,
  rng: Rng,
}
  claim @current < @rounds.size
  // The campaign's levels can't be deleted.
  claim @rounds.size >= campaign.level_count
  claim if @question is some(:delete) { @current >= campaign.level_count }

  // Short of a yes to a question, no level or win is ever lost, and the levels that aren't open are
  // left as they were.
  claim every method except [confirm] {
    @rounds.size >= (old @rounds).size and every index, round in old @rounds {
      @rounds[index].level == round.level
        and (@rounds[index].has_been_won or not round.has_been_won)
        and (index == old @current or @rounds[index] == round)
    }
  }

  // Nor is a hint or a comment taken back, and leaving a level or a page keeps the player's cut.
  claim every method except [confirm] {
    every index, round in old @rounds {
      @rounds[index].hints >= round.hints
        and (round.screened is none or @rounds[index].screened is not none)
        and (is_staying(old self, self) or @rounds[index].cut == round.cut)
    }
  }

  // Nothing else in play changes a level's comments or its count of screenings.
  claim every method except [screen, confirm] {
    every index, round in old @rounds {
      @rounds[index].screened == round.screened and @rounds[index].screenings == round.screenings
    }
  }

  // A question never passes to another level than the one that it named.
  claim every method { @question is none or @current == old @current }

spec fn is_staying(before: App, after: App) -> Bool {
  after.current == before.current
    and after.page == before.page
    and after.shows_rules == before.shows_rules
}

// The seed only chooses which levels are dealt after the campaign's, and how a level's clips are
// shuffled when it's started over.
pub fn App.new(seed: Int) -> App {
  App { rounds: campaign.levels().map(level => Frozen.of(Round.new(level))), rng: random.new(seed) }
}

// Carries on from a save, at the list of levels.
pub fn App.resume(take rounds: List<Frozen<Round>>, current: Size, seed: Int) -> App {
  require current < rounds.size, rounds.size >= campaign.level_count

  App { rounds, current, rng: random.new(seed) }
}

pub fn App.round(self) -> read Round { @rounds[@current].value }

pub fn App.move(edit self, move: Move) { @rounds[@current].edit_value(round => round.move(move)) }

pub fn App.screen(edit self) {
  // Every screening adds one to its level's count, short of the largest that the game can hold.
  claim @rounds[@current].screenings
    == min((old @rounds)[old @current].screenings + 1, Int.max_value())
  claim @current == old @current

  @rounds[@current].edit_value(round => round.screen())
}

pub fn App.play_next_clip(edit self) {
  @rounds[@current].edit_value(round => round.play_next_clip())
}

pub fn App.skip_playback(edit self) { @rounds[@current].edit_value(round => round.skip_playback()) }

pub fn App.take_hint(edit self) { @rounds[@current].edit_value(round => round.take_hint()) }

pub fn App.show_page(edit self, page: Page) {
  @skip_playback()
  @page = page
}

pub fn App.toggle_rules(edit self) { @shows_rules = not @shows_rules }

pub fn App.choose_level(edit self, index: Size) {
  require index < @rounds.size

  @skip_playback()
  @question = none
  @current = index
}

pub fn App.is_on_last_level(self) -> Bool { @current + 1 == @rounds.size }

// Adds a new level to the end of the list, and opens it.
pub fn App.deal_level(edit self) {
  @rounds.push(Frozen.of(Round.new(dealer.deal(edit @rng))))
  @choose_level(@rounds.size - 1)
  @page = :desk
}

pub fn App.next_level(edit self) {
  if not @is_on_last_level() { @choose_level(@current + 1) }
}

pub fn App.previous_level(edit self) {
  if @current > 0 { @choose_level(@current - 1) }
}

pub fn App.ask(edit self, question: Question) {
  if question is :delete and @current < campaign.level_count { return }
  @question = question
}

pub fn App.cancel(edit self) { @question = none }

// Answers yes to the question.
pub fn App.confirm(edit self) {
  spec before = old @rounds
  spec named = old @current
  claim @question is none
  claim if (old @question) is none { @rounds == before }
  claim if (old @question) is some(:start_over) {
    @current == named
      and @rounds.size == before.size
      and is_unplayed(@rounds[named], before[named].level)
      and every index, round in before { index == named or @rounds[index] == round }
  }

  // A level that's started over feels new, and can't be won without moving a clip.
  claim if (old @question) is some(:start_over) {
    @rounds[named].cut.clips != before[named].level.clips
      and @rounds[named].cut.clips != before[named].cut.clips
      and not meets_all(before[named].level.goals, @rounds[named].cut.clips)
  }

  claim if (old @question) is some(:delete) {
    @rounds == before[..named] + before[named + 1..] and @current == min(named, @rounds.size - 1)
  }

  question = @question.take() else return
  match question {
    :start_over => @rounds[@current] = Frozen.of(@rounds[@current].started_over(edit @rng))
    :delete => {
      _ = @rounds.remove(@current)
      if @current == @rounds.size { @current -= 1 }
    }
  }
}

spec fn is_unplayed(round: Round, level: Level) -> Bool {
  round.level == level
    and is_permutation(round.cut.clips, level.clips)
    and round.cut.cursor == 0
    and not round.cut.is_holding
    and round.screened is none
    and round.screenings == 0
    and round.hints == 0
    and not round.has_been_won
}
