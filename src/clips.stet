// A clip is a line of description, and the few facts about it that viewers react to.

// The state of the thing that a story is about, such as a cake.
pub type State = whole | ruined

pub fn State.opposite(self) -> State {
  if self is :whole { :ruined } else { :whole }
}

pub type Subject = thing(State) | face(name: Text, looks_guilty: Bool) | scenery

// A clip keeps its letter wherever it's moved, so that comments can point to it.
pub data Clip { letter: Char, caption: Text, subject: Subject, is_dull: Bool = false }

// Returns who is in the clip, if anyone is.
pub fn Clip.face(self) -> Text? {
  if @subject is :face(name, _) { name } else { none }
}

// Returns the state that the clip shows the thing in, if it shows the thing.
pub fn Clip.state(self) -> State? {
  if @subject is :thing(state) { state } else { none }
}

pub spec fn are_lettered_from_a(clips: [Clip]) -> Bool {
  every place, clip in clips { Int(clip.letter) == 'A' + place }
}

// Says which clip goes in each place of a video, by its letter.
pub type Order = List<Char>

pub fn order_of(video: [Clip]) -> Order { video.map(clip => clip.letter) }

// Writes a video's order for the player to read, as in "BCDA". The game never reads this back.
pub fn spell(video: [Clip]) -> Text { video.map(clip => "{clip.letter}").join("") }

// Puts the clips in this order. Returns none unless it has each clip once.
pub fn arrange(clips: [Clip], order: Order) -> List<Clip>? {
  claim if result is some(video) { is_permutation(video, clips) and order_of(video) == order }
  claim if is_permutation(order, clips.map(clip => clip.letter)) { result is not none }

  var unused = copy clips, video = List<Clip>()
  for done, letter in order {
    invariant is_permutation(video + unused, clips)
    invariant video.map(clip => clip.letter) == order[..done]
    invariant if is_permutation(order, clips.map(clip => clip.letter)) {
      is_permutation(order[done..], unused.map(clip => clip.letter))
    }

    video.push(unused.remove(try unused.find_where(clip => clip.letter == letter)))
  }

  if unused.is_empty() { video } else { none }
}

// Where the letters all differ, an order's letters are enough to bring it back.
pub proof fn letters_keep_an_order(clips: [Clip], video: [Clip]) {
  require clips.all_distinct(clip => clip.letter), is_permutation(video, clips)

  claim if arrange(clips, order_of(video)) returns arranged { arranged == video }
}

pub fn every_order(clips: [Clip]) -> List<List<Clip>> {
  var orders: List<List<Clip>> = [[]]
  for clip in clips {
    var longer = List<List<Clip>>()
    for order in orders {
      for place in 0..=order.size { longer.push(order[..place] + [clip] + order[place..]) }
    }

    orders = longer
  }

  orders
}
