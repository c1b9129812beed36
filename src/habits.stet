// What each habit means, as the rules page states it. Claims hold the game to these definitions,
// so they call none of its code, and must stay apart from it however alike they look.
import ./clips { Clip }
import ./viewers { Patience, Viewer }

pub spec fn is_same_face(one: Clip, other: Clip) -> Bool {
  one.subject is :face(name, _) and other.subject is :face(other_name, _) and name == other_name
}

pub spec fn has_had_enough(patience: Patience, watched: [Clip]) -> Bool {
  match patience {
    :endless => false
    :two_dull_shots => watched.count(clip => clip.is_dull) >= 2
    :four_clips => watched.size >= 4
    :repeated_face => any second in 0..watched.size {
      any first in 0..second { is_same_face(watched[first], watched[second]) }
    }
    :any_ruin => any clip in watched { clip.subject is :thing(:ruined) }
  }
}

// The place of the first clip that the viewer is there for.
pub spec fn arrival(viewer: Viewer, video: [Clip]) -> Int {
  if viewer.quirk is :late and video.size > 0 { 1 } else { 0 }
}

// A viewer sees a clip if they've arrived, and the clips since then haven't driven them away.
pub spec fn sees(viewer: Viewer, video: [Clip], place: Int) -> Bool {
  arrival(viewer, video) <= place < video.size
    and not has_had_enough(viewer.patience, video[arrival(viewer, video)..place])
}

// The place after the last clip that the viewer sees.
pub spec fn departure(viewer: Viewer, video: [Clip]) -> Int {
  claim arrival(viewer, video) <= result <= video.size

  for place in arrival(viewer, video)..video.size {
    if not sees(viewer, video, place) { return place }
  }

  video.size
}

pub spec fn seen_by(viewer: Viewer, video: [Clip]) -> [Clip] {
  video[arrival(viewer, video)..departure(viewer, video)]
}

pub spec fn leaves(viewer: Viewer, video: [Clip]) -> Bool {
  has_had_enough(viewer.patience, seen_by(viewer, video))
}

// The place of the first clip that the viewer still remembers at the end of their visit.
pub spec fn earliest_memory(viewer: Viewer, video: [Clip]) -> Int {
  if viewer.quirk is not :forgetful { return arrival(viewer, video) }
  max(arrival(viewer, video), departure(viewer, video) - 3)
}

pub spec fn recalled_by(viewer: Viewer, video: [Clip]) -> [Clip] {
  video[earliest_memory(viewer, video)..departure(viewer, video)]
}
