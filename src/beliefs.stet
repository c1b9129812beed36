// What a viewer concludes from the clips that they remember, and why.
part proofs/beliefs

import ./clips { Clip, State }
import ./habits {
  explains, explains_no_change, fits, follows, is_last_change, is_most_seen, is_named_by,
  shows_no_change,
}
import ./viewers { Hunch, Patience }

// `:made(:ruined, "the dog")` is that the dog ate the cake, and `:made(:whole, none)` is that it
// was baked, but who knows by whom.
pub type Belief = nothing_happened | made(State, by: Text?)

// One step in a viewer's thinking.
pub type Thought =
  | never_saw_it
  | only_saw(State)
  | first_saw(State)
  | then_saw(State)
  | picked(Hunch)
  | nobody_fits(Hunch)
  | tied
  | left(Patience)

pub data Reason { thought: Thought, clips: List<Clip> }

pub data Conclusion { belief: Belief, reasons: List<Reason> }

// The places of two shots of the thing, which the second shows in a new `state`.
data Change { before: Size, after: Size, state: State }

// With a tie there are clues but no name.
data Suspicion { name: Text?, clues: List<Clip> }

pub spec fn all_among(cited: [Clip], seen: [Clip]) -> Bool {
  every clip in cited { seen.has(clip) }
}

pub spec fn shows_face(seen: [Clip], name: Str) -> Bool {
  any clip in seen { clip.subject is :face(shown, _) and shown == name }
}

// Whether the thing is seen in the other state, and later in this one.
pub spec fn shows_becoming(seen: [Clip], state: State) -> Bool {
  any after in 0..seen.size {
    any before in 0..after {
      seen[after].subject == :thing(state)
        and seen[before].subject is :thing(earlier)
        and earlier != state
    }
  }
}

pub fn conclude(hunch: Hunch, remembered: [Clip]) -> Conclusion {
  claim follows(result.belief, hunch, remembered)
  claim explains(result.reasons, result.belief, hunch, remembered)
  claim every reason in result.reasons { all_among(reason.clips, remembered) }
  claim remembered.is_empty() or any reason in result.reasons { not reason.clips.is_empty() }
  claim if result.belief is :made(state, _) { shows_becoming(remembered, state) }
  claim if result.belief is :made(_, some(name)) { shows_face(remembered, name) }

  change = latest_change(remembered) else return Conclusion {
    belief: :nothing_happened,
    reasons: [why_nothing_happened(remembered)],
  }

  suspicion = suspect(hunch, remembered, change.after)
  verdict: Thought = if suspicion.name is not none {
    :picked(hunch)
  } else if suspicion.clues.is_empty() {
    :nobody_fits(hunch)
  } else {
    :tied
  }

  Conclusion {
    belief: :made(change.state, suspicion.name),
    reasons: [
      Reason { thought: :first_saw(change.state.opposite()), clips: [remembered[change.before]] },
      Reason { thought: :then_saw(change.state), clips: [remembered[change.after]] },
      Reason { thought: verdict, clips: suspicion.clues },
    ],
  }
}

// If the thing changes more than once, viewers go by the last change.
fn latest_change(remembered: [Clip]) -> Change? {
  claim if result is some(change) {
    is_last_change(remembered, change.before, change.after)
      and remembered[change.before].subject == :thing(change.state.opposite())
      and remembered[change.after].subject == :thing(change.state)
  }

  claim (result is none) == shows_no_change(remembered)

  state = try remembered.last_where(clip => clip.state() is not none)?.state()
  before = try remembered.find_last_where(clip => clip.state() == state.opposite())
  offset = try remembered[before..].find_where(clip => clip.state() == state)
  Change { before, after: before + offset, state }
}

fn why_nothing_happened(remembered: [Clip]) -> Reason {
  claim explains_no_change(result, remembered)
  claim all_among(result.clips, remembered)
  claim remembered.is_empty() or not result.clips.is_empty()

  shots = remembered.filter(clip => clip.state() is not none)
  if shots.first()?.state() is some(state) {
    return Reason { thought: :only_saw(state), clips: shots }
  }

  Reason { thought: :never_saw_it, clips: remembered }
}

fn suspect(hunch: Hunch, remembered: [Clip], change_at: Size) -> Suspicion {
  require change_at <= remembered.size
  claim result.clues == habits.clues(hunch, remembered, change_at)
  claim is_named_by(result.name, result.clues)
  claim all_among(result.clues, remembered)
  claim if result.name is some(name) { shows_face(remembered, name) }

  clue = match hunch {
    :last_face => remembered.last_where(clip => clip.face() is not none)
    :first_face => remembered.first_where(clip => clip.face() is not none)
    :face_before => remembered[..change_at].last_where(clip => clip.face() is not none)
    :face_after => remembered[change_at..].first_where(clip => clip.face() is not none)
    :guilty_look => remembered.first_where(clip => clip.subject is :face(_, true))
    :most_seen => {
      proof most_seen_clues(remembered, change_at)
      return most_seen(remembered)
    }
  }

  prove clue is not none
    or every place in 0..remembered.size { not fits(hunch, remembered, change_at, place) }
  prove if clue is some(clip) {
    any place in 0..remembered.size {
      fits(hunch, remembered, change_at, place) and remembered[place] == clip
    }
  }

  prove every place in 0..remembered.size {
    if fits(hunch, remembered, change_at, place) {
      habits.clues(hunch, remembered, change_at) == [remembered[place]]
    }
  } by {
    one_clue(hunch, remembered, change_at, place)
  }

  if clue is some(clip) {
    Suspicion { name: clip.face(), clues: [clip] }
  } else {
    Suspicion { name: none, clues: [] }
  }
}

fn most_seen(remembered: [Clip]) -> Suspicion {
  claim result.clues == remembered.filter(clip => is_most_seen(clip, remembered))
  claim is_named_by(result.name, result.clues)
  claim all_among(result.clues, remembered)
  claim if result.name is some(name) { shows_face(remembered, name) }

  faces = remembered.filter(clip => clip.face() is not none)
  top = faces.max_by(clip => appearances(clip, faces))
    else return Suspicion { name: none, clues: [] }

  proof ties_with_the_top(remembered, faces, top)
  clues = faces.filter(clip => appearances(clip, faces) == appearances(top, faces))
  is_tie = clues.any(clip => clip.face() != top.face())
  Suspicion { name: if is_tie { none } else { top.face() }, clues }
}

fn appearances(shot: Clip, faces: [Clip]) -> Size {
  faces.count(clip => clip.face() == shot.face())
}
