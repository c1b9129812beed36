// A viewer's whole response to a video: how much they watched, and what they made of it.
import ./beliefs { Belief, Reason, all_among, shows_becoming, shows_face }
import ./clips { Clip }
import ./habits { seen_by }
import ./viewers { Viewer, Visit }

// The viewer saw the clips before `remembers_from` but has forgotten them, or else came in late.
pub data Reaction { visit: Visit, remembers_from: Size, belief: Belief, reasons: List<Reason> }

// This uses no clock, chance or saved state, so the same order always gets the same reaction.
pub fn react(viewer: Viewer, video: [Clip]) -> Reaction uses nothing {
  spec seen = seen_by(viewer, video)
  claim result.visit == viewer.visit(video)

  // The reasons point to something, and only to clips that were seen.
  claim every reason in result.reasons { all_among(reason.clips, seen) }
  claim video.size < 2 or any reason in result.reasons { not reason.clips.is_empty() }

  // Nobody believes in a change that they didn't see, or names a face that they didn't see.
  claim if result.belief is :made(state, _) { shows_becoming(seen, state) }
  claim if result.belief is :made(_, some(name)) { shows_face(seen, name) }

  visit = viewer.visit(video)
  reflect(viewer, visit, video[visit.start..visit.end])
}

// This is given only the clips that were seen, so the rest can't sway it.
fn reflect(viewer: Viewer, visit: Visit, seen: [Clip]) -> Reaction {
  require seen.size == visit.end - visit.start

  forgotten = seen.size - viewer.memory(seen.size)
  conclusion = beliefs.conclude(viewer.hunch, seen[forgotten..])
  var reasons = conclusion.reasons
  if viewer.patience.last_straw(seen) is some(straw) {
    reasons.push(Reason { thought: :left(viewer.patience), clips: straw })
  }

  Reaction { visit, remembers_from: visit.start + forgotten, belief: conclusion.belief, reasons }
}

// Once a viewer has left, the rest of the video can be anything at all.
pub proof fn unseen_clips_change_nothing(viewer: Viewer, video: [Clip], other: [Clip]) {
  spec visit = viewer.visit(video)

  require visit.has_left, visit.end <= other.size
  require other[visit.start..visit.end] == video[visit.start..visit.end]

  claim react(viewer, other) == react(viewer, video)
}
