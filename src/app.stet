// The state of the whole game. This module knows nothing about the screen.
import ./campaign
import ./cut { Move }
import ./round { Round }

pub type Page = menu | desk

// Each level keeps its own round, so the player can leave one and come back to it.
pub type App {
  pub readonly rounds: List<Round>,
  pub readonly current: Size = 0,
  pub readonly page: Page = :menu,
  pub readonly shows_rules: Bool = false,
}
  claim @current < @rounds.size

pub fn App.new() -> App {
  App { rounds: campaign.levels().map(level => Round.new(level)) }
}

pub fn App.round(self) -> read Round { @rounds[@current] }

pub fn App.move(edit self, move: Move) { @rounds[@current].move(move) }

pub fn App.screen(edit self) { @rounds[@current].screen() }

pub fn App.play_next_clip(edit self) { @rounds[@current].play_next_clip() }

pub fn App.skip_playback(edit self) { @rounds[@current].skip_playback() }

pub fn App.take_hint(edit self) { @rounds[@current].take_hint() }

pub fn App.show_page(edit self, page: Page) {
  @skip_playback()
  @page = page
}

pub fn App.toggle_rules(edit self) { @shows_rules = not @shows_rules }

pub fn App.choose_level(edit self, index: Size) {
  require index < @rounds.size

  @skip_playback()
  @current = index
}

pub fn App.next_level(edit self) {
  if @current + 1 < @rounds.size { @choose_level(@current + 1) }
}

pub fn App.previous_level(edit self) {
  if @current > 0 { @choose_level(@current - 1) }
}
