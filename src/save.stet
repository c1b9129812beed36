// What a save holds, and which saves the game accepts. This module touches no file.
//
// A save has only the player's choices and the dealer's. Each level is made again by the game's own
// code, so a file can't bring in words, habits or goals.
import json { Json }
import ./app { App }
import ./campaign
import ./dealer { Recipe }
import ./level { Level }
import ./round { Progress, Round }

// `current` counts from 0, through the campaign's levels and then the random ones.
data Save { current: Size, campaign: List<Progress>, random: List<RandomRound> }
Save is Json { is_saved = true }

data RandomRound { recipe: Recipe, progress: Progress }

pub type Flaw = empty | not_a_save | missing_level | forbidden_level(index: Size)

pub Flaw is Shown {
  fn text(self) -> LogLine {
    match self {
      :empty => "it's empty"
      :not_a_save => "it's cut short, or isn't a save"
      :missing_level => "it doesn't have the levels that it should"
      :forbidden_level(index) => "its level {index + 1} breaks the game's rules"
    }
  }
}

pub fn encode(app: App) -> Text { json.encode(save_of(app)) }

fn save_of(app: App) -> Save {
  Save {
    current: app.current,
    campaign: app.rounds[..campaign.level_count].map(round => round.progress()),
    random: app.rounds[campaign.level_count..].map(round => {
      RandomRound { recipe: dealer.recipe_of(round.level), progress: round.progress() }
    }),
  }
}

// The seed isn't saved, so that new levels and shuffles differ from run to run.
pub fn decode(contents: [u8], seed: Int) -> App {
  if contents.is_empty() { fail Flaw.empty }
  saved = json.decode_saved<Save>(contents) catch _ { fail Flaw.not_a_save }
  resume(saved, seed)
}

fn resume(saved: Save, seed: Int) -> App {
  // Each level gets its own progress, and none is added or left out.
  claim if succeeds {
    result.current == saved.current
      and result.page is :menu
      and result.rounds.map(round => round.progress())
        == saved.campaign + saved.random.map(random => random.progress)
  }

  claim if succeeds {
    every round in result.rounds { round.playhead is none and not round.cut.is_holding }
  }

  levels = campaign.levels()
  if saved.campaign.size != levels.size { fail Flaw.missing_level }

  var rounds = List<Frozen<Round>>()
  for index, level in levels { add_round(edit rounds, level, saved.campaign[index]) }
  for random in saved.random {
    add_round(edit rounds, dealer.level_from(random.recipe), random.progress)
  }

  if saved.current >= rounds.size { fail Flaw.missing_level }
  App.resume(rounds, saved.current, seed)
}

fn add_round(edit rounds: List<Frozen<Round>>, made: Level?, progress: Progress) {
  level = made else fail Flaw.forbidden_level(rounds.size)
  round = Round.resume(level, progress) else fail Flaw.forbidden_level(rounds.size)
  rounds.push(Frozen.of(round))
}
