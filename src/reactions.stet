// A viewer's whole response to a video: how much they watched, and what they made of it.
import ./beliefs { Belief, Reason, all_among, shows_becoming, shows_face }
import ./clips { Clip }
import ./habits { are_real_reasons, earliest_memory, follows, leaves, recalled_by, seen_by, sees }
import ./viewers { Viewer, Visit }

// The viewer saw the clips before `remembers_from` but has forgotten them, or else came in late.
pub data Reaction { visit: Visit, remembers_from: Size, belief: Belief, reasons: List<Reason> }

// This uses no clock, chance or saved state, so the same order always gets the same reaction.
pub fn react(viewer: Viewer, video: [Clip]) -> Reaction uses nothing {
  spec seen = seen_by(viewer, video)
  spec recalled = recalled_by(viewer, video)
  claim result.visit == viewer.visit(video)
  claim result.remembers_from == earliest_memory(viewer, video)

  // They believe what their stated habits say, and point to the clips that made them believe it.
  claim follows(result.belief, viewer.hunch, recalled)
  claim are_real_reasons(result.reasons, result.belief, viewer, video)

  // The reasons point to something, and only to clips that were seen.
  claim every reason in result.reasons { all_among(reason.clips, seen) }
  claim video.size < 2 or any reason in result.reasons { not reason.clips.is_empty() }

  // Nobody believes in a change, or names a face, unless they saw it and still recall it.
  claim if result.belief is :made(state, _) { shows_becoming(recalled, state) }
  claim if result.belief is :made(_, some(name)) { shows_face(recalled, name) }

  // Nobody is named without a clip of them to point to.
  claim if result.belief is :made(_, some(name)) {
    any reason in result.reasons { shows_face(reason.clips, name) }
  }

  visit = viewer.visit(video)
  reflect(viewer, visit, video[visit.start..visit.end])
}

// This is given only the clips that were seen, so the rest can't sway it.
fn reflect(viewer: Viewer, visit: Visit, seen: [Clip]) -> Reaction {
  require seen.size == visit.end - visit.start

  forgotten = seen.size - viewer.memory(seen.size)
  conclusion = beliefs.conclude(viewer.hunch, seen[forgotten..])
  var reasons = conclusion.reasons
  if viewer.patience.last_straw(seen) is some(straw) {
    reasons.push(Reason { thought: :left(viewer.patience), clips: straw })
  }

  Reaction { visit, remembers_from: visit.start + forgotten, belief: conclusion.belief, reasons }
}

// A viewer holds a belief exactly when it follows from their stated habits.
pub proof fn believes_what_follows(viewer: Viewer, video: [Clip], belief: Belief) {
  spec recalled = recalled_by(viewer, video)
  claim if react(viewer, video) returns reaction {
    (reaction.belief == belief) == follows(belief, viewer.hunch, recalled)
  }
}

// Once a viewer has left, the rest of the video can be anything at all, of any length.
pub proof fn clips_after_leaving_change_nothing(viewer: Viewer, video: [Clip], other: [Clip]) {
  spec visit = viewer.visit(video)

  require leaves(viewer, video), visit.end <= other.size
  require other[visit.start..visit.end] == video[visit.start..visit.end]

  claim react(viewer, other) == react(viewer, video)
}

// Any clips that a viewer doesn't see, such as the one that a latecomer misses, can be swapped for
// others, whether or not the viewer leaves.
pub proof fn unseen_clips_change_nothing(viewer: Viewer, video: [Clip], other: [Clip]) {
  require other.size == video.size
  require every place, clip in video { not sees(viewer, video, place) or other[place] == clip }

  claim react(viewer, other) == react(viewer, video)

  // The two videos agree on the whole visit, so the viewer leaves both at the same place.
  spec visit = viewer.visit(video)
  prove other[visit.start..visit.end] == video[visit.start..visit.end]
  prove viewer.visit(other) == visit
}

// A forgotten clip can still help to drive a viewer away, and their reason for leaving may point to
// it. Otherwise it changes nothing.
pub proof fn only_recalled_clips_count(viewer: Viewer, video: [Clip], other: [Clip]) {
  require recalled_by(viewer, other) == recalled_by(viewer, video)

  claim react(viewer, other).belief == react(viewer, video).belief
  claim react(viewer, other).reasons.filter(reason => reason.thought is not :left(_))
    == react(viewer, video).reasons.filter(reason => reason.thought is not :left(_))
}

// For a forgetful viewer who stays to the end, all but the last three clips can be anything.
// This says more than `only_recalled_clips_count`: it compares all the reasons, with none left out,
// and it names the last three clips itself, so it doesn't take `recalled_by` on trust.
pub proof fn forgotten_clips_change_nothing(viewer: Viewer, video: [Clip], other: [Clip]) {
  require viewer.quirk is :forgetful, not leaves(viewer, video), not leaves(viewer, other)
  require other.last_items(3) == video.last_items(3)

  claim react(viewer, other).belief == react(viewer, video).belief
  claim react(viewer, other).reasons == react(viewer, video).reasons
}
