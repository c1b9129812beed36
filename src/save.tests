import ./clips { spell }
import ./cut { Move }

type Action =
  | move(Move)
  | send(clip: u8, place: u8)
  | win
  | screen
  | hint
  | deal
  | go_to(u8)
  | answer_yes(app.Question)

fn played(seed: Int, actions: [Action]) -> App {
  var game = App.new(seed)
  for action in actions.first_items(40) {
    match action {
      :move(move) => game.move(move)
      :send(clip, place) => send(edit game, Char('A' + clip % 7), place % 7)
      :win => {
        for place, clip in copy game.round().level.answer { send(edit game, clip.letter, place) }
        game.screen()
      }
      :screen => game.screen()
      :hint => game.take_hint()
      :deal => game.deal_level()
      :go_to(index) => game.choose_level(index % game.rounds.size)
      :answer_yes(question) => {
        game.ask(question)
        game.confirm()
      }
    }
  }

  game
}

fn send(edit game: App, letter: Char, place: Size) {
  game.move(:select(letter))
  game.move(:send_to(place))
}

test "any game comes back as it was left" (seed: Int, actions: List<Action>) {
  set_time_limit(120s)
  left = played(seed, actions)
  back = decode(encode(left).bytes, 0)
  expect back.current == left.current and back.page is :menu and back.question is none
  expect back.rounds.size == left.rounds.size
  for index, round in left.rounds {
    var settled = copy round.value
    settled.skip_playback()
    if settled.cut.is_holding { settled.move(:grab_or_drop) }
    expect back.rounds[index].value == settled
  }
}

// Level 1 is won, and the player is on a random level.
fn sample() -> Text {
  encode(played(1, [:win, :deal, :hint, :screen, :send(0, 1)]))
}

test "new levels differ from run to run" {
  contents = sample()
  var one = decode(contents.bytes, 1), other = decode(contents.bytes, 2)
  one.deal_level()
  other.deal_level()
  expect one.round().level != other.round().level
}

// The game wrote this before starting over shuffled the clips.
const old_save: [u8] = embed "golden/before_shuffling.json"

test "an old save loads as it was, and its levels can be started over" {
  var game = decode(old_save, 0)
  expect encode(game).bytes == old_save
  game.choose_level(each(0..13))
  game.ask(:start_over)
  game.confirm()
  expect game.round().cut.clips != game.round().level.clips
  expect decode(encode(game).bytes, 0).rounds == game.rounds
}

test "a save that's cut short anywhere is refused" {
  whole = sample()
  expect decode([], 0) fails :empty
  for size in 1..whole.size { expect decode(whole.bytes[..size], 0) fails :not_a_save }
}

test "other files are refused" {
  other = each("hello", "\n", `{}`, "[]", "null", sample() + "x", sample().replace("hints", "tips"))
  expect decode(other.bytes, 0) fails :not_a_save
}

test "a save that breaks a rule is refused, and its level is named" {
  fair = json.decode_saved<Save>(sample().bytes)
  var doubled = copy fair, unwinnable = copy fair
  doubled.campaign[2].cut[0] = 'B'
  unwinnable.random[0].recipe.answer = "AAAAAA".char_list()
  expect resume(doubled, 0) fails :forbidden_level(2)
  expect resume(unwinnable, 0) fails :forbidden_level(12)
  expect resume(Save { ..fair, current: 13 }, 0) fails :missing_level
  expect resume(Save { ..fair, campaign: fair.campaign[..11] }, 0) fails :missing_level
  expect resume(Save { ..fair, campaign: fair.campaign + fair.campaign }, 0) fails :missing_level
}

test "a save with any one byte changed is refused, or else can be played and saved" {
  whole = sample().into_bytes()
  byte: u8 = each('0', '9', 'A', 'H', '-', 0x1b)
  for at in 0..whole.size {
    var damaged = copy whole
    damaged[at] = byte
    game = decode(damaged, 0) catch _ { continue }
    for round in game.rounds {
      opening = spell(round.level.clips).char_list()
      expect spell(round.cut.clips).char_list().sorted() == opening
      expect round.level.is_won_by(round.level.answer)
    }

    expect decode(encode(game).bytes, 0).rounds == game.rounds
  }
}
