import ./clips { letters }
import ./samples { Shot, video, video_of }
import ./viewers { Hunch, Patience, Quirk }

test "a viewer who leaves early misses the twist" {
  shown = video("whole~ dog ruined~ child whole")
  stayer = Viewer { name: "Ann", hunch: :last_face }
  leaver = Viewer { ..stayer, patience: :two_dull_shots }
  expect react(stayer, shown).belief == :made(:whole, "child")
  expect react(leaver, shown).belief == :made(:ruined, "dog")
  expect react(leaver, shown).reasons.map(reason => letters(reason.clips)) == ["A", "C", "B", "AC"]
}

test "a latecomer misses the first clip" {
  viewer = Viewer { name: "Ann", hunch: :first_face, quirk: :late }
  expect react(viewer, video("dog whole child ruined")).belief == :made(:ruined, "child")
  expect react(viewer, video("whole dog child ruined")).belief == :nothing_happened
}

test "a forgetful viewer goes by the last three clips that they saw" {
  viewer = Viewer { name: "Ann", hunch: :first_face, patience: :any_ruin, quirk: :forgetful }
  reaction = react(viewer, video("dog whole child ruined cat"))
  expect reaction.belief == :made(:ruined, "child") and reaction.remembers_from == 1
  expect react(viewer, video("whole dog child ruined cat")).belief == :nothing_happened
}

// The rules as the help screen gives them, followed a clip at a time.
fn model_belief(viewer: Viewer, shown: [Clip]) -> Belief {
  var seen = List<Clip>(), dull_count = 0, names = List<Text>()
  for place, clip in shown {
    if place == 0 and viewer.quirk is :late { continue }
    seen.push(clip)
    if clip.is_dull { dull_count += 1 }
    if viewer.patience is :two_dull_shots and dull_count == 2 { break }
    if viewer.patience is :four_clips and seen.size == 4 { break }
    if viewer.patience is :any_ruin and clip.subject is :thing(:ruined) { break }
    if clip.subject is :face(name, _) {
      if viewer.patience is :repeated_face and names.has(name) { break }
      names.push(name)
    }
  }

  while viewer.quirk is :forgetful and seen.size > 3 { _ = seen.remove(0) }

  var state: clips.State? = none, change_at: Int? = none, faces = List<(Int, Text, Bool)>()
  for place, clip in seen {
    if clip.subject is :face(name, looks_guilty) { faces.push((place, name, looks_guilty)) }
    if clip.subject is :thing(now) {
      if state is not none and state != now { change_at = place }
      state = now
    }
  }

  (some(at), some(ending)) = (change_at, state) else return :nothing_happened
  picked = match viewer.hunch {
    :last_face => faces.reversed()
    :first_face => faces
    :face_before => faces.filter(face => face.0 < at).reversed()
    :face_after => faces.filter(face => face.0 > at)
    :guilty_look => faces.filter(face => face.2)
    :most_seen => faces.filter(face => faces.all(other => {
      other.1 == face.1 or faces.count(f => f.1 == other.1) < faces.count(f => f.1 == face.1)
    }))
  }

  :made(ending, picked.first().map(face => face.1))
}

test "every kind of viewer agrees with a plain model" (shots: List<Shot>) {
  shown = video_of(shots)
  for hunch in Hunch.all {
    for patience in Patience.all {
      for quirk in Quirk.all {
        viewer = Viewer { name: "Ann", hunch, patience, quirk }
        expect react(viewer, shown).belief == model_belief(viewer, shown)
      }
    }
  }
}
