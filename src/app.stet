// The state of the whole game. This module knows nothing about the screen.
import ./campaign
import ./cut { Move }
import ./round { Round }

// Each level keeps its own round, so the player can leave one and come back to it.
pub type App { pub readonly rounds: List<Round>, pub readonly current: Size = 0 }
  claim @current < @rounds.size

pub fn App.new() -> App {
  App { rounds: campaign.levels().map(level => Round.new(level)) }
}

pub fn App.round(self) -> read Round { @rounds[@current] }

pub fn App.move(edit self, move: Move) { @rounds[@current].move(move) }

pub fn App.screen(edit self) { @rounds[@current].screen() }

pub fn App.play_next_clip(edit self) { @rounds[@current].play_next_clip() }

pub fn App.skip_playback(edit self) { @rounds[@current].skip_playback() }

pub fn App.next_level(edit self) {
  if @current + 1 < @rounds.size { @current += 1 }
}

pub fn App.previous_level(edit self) {
  if @current > 0 { @current -= 1 }
}
