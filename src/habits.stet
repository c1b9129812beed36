// What each habit means, as the rules page states it. Claims hold the game to these definitions,
// so they call none of its code, and must stay apart from it however alike they look.
import ./beliefs { Belief, Reason }
import ./clips { Clip, State }
import ./viewers { Hunch, Patience, Viewer }

pub spec fn is_same_face(one: Clip, other: Clip) -> Bool {
  one.subject is :face(name, _) and other.subject is :face(other_name, _) and name == other_name
}

pub spec fn has_had_enough(patience: Patience, watched: [Clip]) -> Bool {
  match patience {
    :endless => false
    :two_dull_shots => watched.count(clip => clip.is_dull) >= 2
    :four_clips => watched.size >= 4
    :repeated_face => any second in 0..watched.size {
      any first in 0..second { is_same_face(watched[first], watched[second]) }
    }
    :any_ruin => any clip in watched { clip.subject is :thing(:ruined) }
  }
}

// The place of the first clip that the viewer is there for.
pub spec fn arrival(viewer: Viewer, video: [Clip]) -> Int {
  if viewer.quirk is :late and video.size > 0 { 1 } else { 0 }
}

// A viewer sees a clip if they've arrived, and the clips since then haven't driven them away.
pub spec fn sees(viewer: Viewer, video: [Clip], place: Int) -> Bool {
  arrival(viewer, video) <= place < video.size
    and not has_had_enough(viewer.patience, video[arrival(viewer, video)..place])
}

// The place after the last clip that the viewer sees.
pub spec fn departure(viewer: Viewer, video: [Clip]) -> Int {
  claim arrival(viewer, video) <= result <= video.size

  for place in arrival(viewer, video)..video.size {
    if not sees(viewer, video, place) { return place }
  }

  video.size
}

pub spec fn seen_by(viewer: Viewer, video: [Clip]) -> [Clip] {
  video[arrival(viewer, video)..departure(viewer, video)]
}

pub spec fn leaves(viewer: Viewer, video: [Clip]) -> Bool {
  has_had_enough(viewer.patience, seen_by(viewer, video))
}

// The place of the first clip that the viewer still remembers at the end of their visit.
pub spec fn earliest_memory(viewer: Viewer, video: [Clip]) -> Int {
  if viewer.quirk is not :forgetful { return arrival(viewer, video) }
  max(arrival(viewer, video), departure(viewer, video) - 3)
}

pub spec fn recalled_by(viewer: Viewer, video: [Clip]) -> [Clip] {
  video[earliest_memory(viewer, video)..departure(viewer, video)]
}

pub spec fn shows_thing(clip: Clip) -> Bool { clip.subject is :thing(_) }

// Whether these are two shots of the thing that differ, with no other shot of it between them.
pub spec fn is_change(recalled: [Clip], before: Int, after: Int) -> Bool {
  0 <= before < after < recalled.size
    and recalled[before].subject is :thing(was)
    and recalled[after].subject is :thing(now)
    and was != now
    and every place in before + 1..after { not shows_thing(recalled[place]) }
}

// It's the last change if every shot of the thing from then on shows it the same way.
pub spec fn is_last_change(recalled: [Clip], before: Int, after: Int) -> Bool {
  is_change(recalled, before, after) and every place in after..recalled.size {
    not shows_thing(recalled[place]) or recalled[place].subject == recalled[after].subject
  }
}

pub spec fn shows_no_change(recalled: [Clip]) -> Bool {
  every one in recalled {
    every other in recalled {
      not shows_thing(one) or not shows_thing(other) or one.subject == other.subject
    }
  }
}

spec fn is_face(clip: Clip) -> Bool { clip.subject is :face(_, _) }

spec fn looks_guilty(clip: Clip) -> Bool { clip.subject is :face(_, true) }

spec fn has_no_face(recalled: [Clip], from: Int, to: Int) -> Bool {
  every place, clip in recalled { not (from <= place < to and is_face(clip)) }
}

pub spec fn shots_of(face: Clip, recalled: [Clip]) -> Int {
  recalled.count(clip => is_same_face(clip, face))
}

pub spec fn is_most_seen(face: Clip, recalled: [Clip]) -> Bool {
  is_face(face)
    and every other in recalled { shots_of(other, recalled) <= shots_of(face, recalled) }
}

// Whether the clip at `place` is a face that fits the hunch, given the place of the change.
pub spec fn fits(hunch: Hunch, recalled: [Clip], change: Int, place: Int) -> Bool {
  0 <= place < recalled.size and is_face(recalled[place]) and match hunch {
    :last_face => has_no_face(recalled, place + 1, recalled.size)
    :first_face => has_no_face(recalled, 0, place)
    :face_before => place < change and has_no_face(recalled, place + 1, change)
    :face_after => place >= change and has_no_face(recalled, change, place)
    :guilty_look => looks_guilty(recalled[place])
      and every earlier in 0..place { not looks_guilty(recalled[earlier]) }
    :most_seen => is_most_seen(recalled[place], recalled)
  }
}

// The clips that fit the hunch, in the order that they were shown.
pub spec fn clues(hunch: Hunch, recalled: [Clip], change: Int) -> [Clip] {
  range_list(0, recalled.size)
    .filter(place => fits(hunch, recalled, change, place))
    .map(place => recalled[place])
}

// The clues name somebody if they all show the same face. Otherwise it was somebody unknown.
pub spec fn is_named_by(doer: Text?, evidence: [Clip]) -> Bool {
  match doer {
    some(name) => evidence.size > 0
      and every clip in evidence { clip.subject is :face(shown, _) and shown == name }
    none => evidence.size == 0 or any clip in evidence { not is_same_face(clip, evidence[0]) }
  }
}

// Whether a viewer with this hunch should believe this, from the clips that they recall.
pub spec fn follows(belief: Belief, hunch: Hunch, recalled: [Clip]) -> Bool {
  :made(state, doer) = belief else return shows_no_change(recalled)
  any after in 0..recalled.size {
    any before in 0..after {
      is_last_change(recalled, before, after)
        and recalled[after].subject == :thing(state)
        and is_named_by(doer, clues(hunch, recalled, after))
    }
  }
}

// The rules leave no choice, so a belief that follows from them is the only one that does.
pub proof fn one_belief_follows(one: Belief, other: Belief, hunch: Hunch, recalled: [Clip]) {
  require follows(one, hunch, recalled), follows(other, hunch, recalled)

  claim one == other
}

// Whether these are the reasons for the belief, each with just the clips that it rests on.
pub spec fn explains(reasons: [Reason], belief: Belief, hunch: Hunch, recalled: [Clip]) -> Bool {
  :made(_, doer) = belief else return reasons.size == 1 and explains_no_change(reasons[0], recalled)

  reasons.size == 3 and any after in 0..recalled.size {
    any before in 0..after {
      is_last_change(recalled, before, after)
        and reasons[0].thought is :first_saw(was)
        and cites_shot(reasons[0], recalled[before], was)
        and reasons[1].thought is :then_saw(now)
        and cites_shot(reasons[1], recalled[after], now)
        and explains_pick(reasons[2], doer, hunch, clues(hunch, recalled, after))
    }
  }
}

pub spec fn explains_no_change(reason: Reason, recalled: [Clip]) -> Bool {
  shots = recalled.filter(clip => shows_thing(clip))
  if shots.size == 0 {
    return reason.thought is :never_saw_it and reason.clips == recalled
  }

  reason.thought is :only_saw(state) and shots[0].subject == :thing(state) and reason.clips == shots
}

spec fn cites_shot(reason: Reason, shot: Clip, state: State) -> Bool {
  reason.clips == [shot] and shot.subject == :thing(state)
}

spec fn explains_pick(reason: Reason, doer: Text?, hunch: Hunch, evidence: [Clip]) -> Bool {
  if reason.clips != evidence { return false }
  if doer is not none { return reason.thought == :picked(hunch) }
  if evidence.size == 0 { reason.thought == :nobody_fits(hunch) } else { reason.thought is :tied }
}

// The clips to blame, for a viewer who left after seeing these.
pub spec fn drove_away(patience: Patience, seen: [Clip]) -> [Clip] {
  latest = seen.last() else return []
  match patience {
    :endless => []
    :two_dull_shots => seen.filter(clip => clip.is_dull)
    :four_clips | :any_ruin => [latest]
    :repeated_face => seen.filter(clip => is_same_face(clip, latest))
  }
}

// A viewer explains their belief, and then why they left, if they did.
pub spec fn are_real_reasons(
  reasons: [Reason],
  belief: Belief,
  viewer: Viewer,
  video: [Clip],
) -> Bool {
  recalled = recalled_by(viewer, video)
  if not leaves(viewer, video) { return explains(reasons, belief, viewer.hunch, recalled) }
  parting = reasons.last() else return false
  explains(reasons[..reasons.size - 1], belief, viewer.hunch, recalled)
    and parting.thought == :left(viewer.patience)
    and parting.clips == drove_away(viewer.patience, seen_by(viewer, video))
}
