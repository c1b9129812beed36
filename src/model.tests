// The rules as the help screen gives them, followed a clip at a time. This calls none of the game's
// code, so that a slip there can't also be here.
import ./beliefs { Belief, Reason }
import ./clips { Clip, State }
import ./viewers { Hunch, Viewer }

pub data Outcome {
  seen: List<Clip>,
  recalled: List<Clip>,
  has_left: Bool,
  belief: Belief,
  reasons: List<Reason>,
}

pub fn outcome(viewer: Viewer, shown: [Clip]) -> Outcome {
  (seen, annoyances) = watch(viewer, shown)
  var recalled = copy seen
  while viewer.quirk is :forgetful and recalled.size > 3 { _ = recalled.remove(0) }

  (belief, thinking) = think(viewer.hunch, recalled)
  var reasons = thinking
  has_left = not annoyances.is_empty()
  if has_left {
    reasons.push(Reason { thought: :left(viewer.patience), clips: annoyances })
  }

  Outcome { seen, recalled, has_left, belief, reasons }
}

// Returns the clips that the viewer saw, and those that made them leave.
fn watch(viewer: Viewer, shown: [Clip]) -> (List<Clip>, List<Clip>) {
  var seen = List<Clip>(), dull = List<Clip>(), first_shots = Map<Text, Clip>()
  for place, clip in shown {
    if place == 0 and viewer.quirk is :late { continue }
    seen.push(clip)
    if clip.is_dull { dull.push(clip) }
    if viewer.patience is :two_dull_shots and dull.size == 2 { return (seen, dull) }
    if viewer.patience is :four_clips and seen.size == 4 { return (seen, [clip]) }
    if viewer.patience is :any_ruin and clip.subject is :thing(:ruined) { return (seen, [clip]) }
    if clip.subject is :face(name, _) {
      if viewer.patience is :repeated_face and first_shots.get(name) is some(first) {
        return (seen, [first, clip])
      }

      first_shots[name] = clip
    }
  }

  (seen, [])
}

// A clip that shows the thing.
data Sighting { place: Int, clip: Clip, state: State }
data Face { place: Int, clip: Clip, name: Text, looks_guilty: Bool }

fn think(hunch: Hunch, recalled: [Clip]) -> (Belief, List<Reason>) {
  var shots = List<Sighting>(), faces = List<Face>(), change: (Sighting, Sighting)? = none
  for place, clip in recalled {
    if clip.subject is :face(name, looks_guilty) {
      faces.push(Face { place, clip, name, looks_guilty })
    }

    if clip.subject is :thing(state) {
      shot = Sighting { place, clip, state }
      if shots.last() is some(previous) and previous.state != state { change = (previous, shot) }
      shots.push(shot)
    }
  }

  if shots.is_empty() {
    return (:nothing_happened, [Reason { thought: :never_saw_it, clips: recalled }])
  }

  some((before, after)) = change else {
    only = Reason { thought: :only_saw(shots[0].state), clips: shots.map(shot => shot.clip) }
    return (:nothing_happened, [only])
  }

  picked = pick(hunch, faces, after.place)
  names = Set.of(picked.map(face => face.name))
  verdict: beliefs.Thought = match names.size {
    0 => :nobody_fits(hunch)
    1 => :picked(hunch)
    else => :tied
  }

  reasons: List<Reason> = [
    Reason { thought: :first_saw(before.state), clips: [before.clip] },
    Reason { thought: :then_saw(after.state), clips: [after.clip] },
    Reason { thought: verdict, clips: picked.map(face => face.clip) },
  ]
  (:made(after.state, if names.size == 1 { picked[0].name } else { none }), reasons)
}

fn pick(hunch: Hunch, faces: [Face], change_at: Int) -> List<Face> {
  match hunch {
    :last_face => copy faces.last_items(1)
    :first_face => copy faces.first_items(1)
    :face_before => copy faces.filter(face => face.place < change_at).last_items(1)
    :face_after => copy faces.filter(face => face.place > change_at).first_items(1)
    :guilty_look => copy faces.filter(face => face.looks_guilty).first_items(1)
    :most_seen => faces.filter(face => faces.all(other => {
      faces.count(f => f.name == other.name) <= faces.count(f => f.name == face.name)
    }))
  }
}
