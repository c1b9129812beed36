// A clip is a line of description, and the few facts about it that viewers react to.

// The state of the thing that a story is about, such as a cake.
pub type State = whole | ruined

pub fn State.opposite(self) -> State {
  if self is :whole { :ruined } else { :whole }
}

pub type Subject = thing(State) | face(name: Text, looks_guilty: Bool) | scenery

// A clip keeps its letter wherever it's moved, so that comments can point to it.
pub data Clip { letter: Char, caption: Text, subject: Subject, is_dull: Bool = false }

// Returns who is in the clip, if anyone is.
pub fn Clip.face(self) -> Text? {
  if @subject is :face(name, _) { name } else { none }
}

// Returns the state that the clip shows the thing in, if it shows the thing.
pub fn Clip.state(self) -> State? {
  if @subject is :thing(state) { state } else { none }
}

pub spec fn are_lettered_from_a(clips: [Clip]) -> Bool {
  every place, clip in clips { Int(clip.letter) == 'A' + place }
}

// Spells out an order, as in "BCDA".
pub fn letters(clips: [Clip]) -> Text { clips.map(clip => "{clip.letter}").join("") }

pub fn letter_list(clips: [Clip]) -> List<Char> { clips.map(clip => clip.letter) }

// Puts the clips in the order of these letters. Returns none unless that uses each clip once.
pub fn arrange(clips: [Clip], order: [Char]) -> List<Clip>? {
  claim if result is some(video) { is_permutation(video, clips) and letter_list(video) == order }

  var unused = copy clips, video = List<Clip>()
  for letter in order {
    video.push(unused.remove(try unused.find_where(clip => clip.letter == letter)))
  }

  if unused.is_empty() { video } else { none }
}

pub fn every_order(clips: [Clip]) -> List<List<Clip>> {
  var orders: List<List<Clip>> = [[]]
  for clip in clips {
    var longer = List<List<Clip>>()
    for order in orders {
      for place in 0..=order.size { longer.push(order[..place] + [clip] + order[place..]) }
    }

    orders = longer
  }

  orders
}
