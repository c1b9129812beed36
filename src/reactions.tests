import ./clips { spell }
import ./model
import ./samples { Sketch, video, video_of }
import ./viewers { Hunch, Patience, Quirk }

test "a viewer who leaves early misses the twist" {
  shown = video("whole~ dog ruined~ child whole")
  stayer = Viewer { name: "Ann", hunch: :last_face }
  leaver = Viewer { ..stayer, patience: :two_dull_shots }
  expect react(stayer, shown).belief == :made(:whole, "child")
  expect react(leaver, shown).belief == :made(:ruined, "dog")
  expect react(leaver, shown).reasons.map(reason => spell(reason.clips)) == ["A", "C", "B", "AC"]
}

test "a latecomer misses the first clip" {
  viewer = Viewer { name: "Ann", hunch: :first_face, quirk: :late }
  expect react(viewer, video("dog whole child ruined")).belief == :made(:ruined, "child")
  expect react(viewer, video("whole dog child ruined")).belief == :nothing_happened
}

test "a forgetful viewer goes by the last three clips that they saw" {
  viewer = Viewer { name: "Ann", hunch: :first_face, patience: :any_ruin, quirk: :forgetful }
  reaction = react(viewer, video("dog whole child ruined cat"))
  expect reaction.belief == :made(:ruined, "child") and reaction.remembers_from == 1
  expect react(viewer, video("whole dog child ruined cat")).belief == :nothing_happened
}

test "a forgotten clip can still drive a viewer away" {
  viewer = Viewer { name: "Ann", hunch: :first_face, patience: :two_dull_shots, quirk: :forgetful }
  reaction = react(viewer, video("dog~ whole child ruined~ cat"))
  expect reaction.belief == :made(:ruined, "child")
  expect reaction.reasons.map(reason => spell(reason.clips)) == ["B", "D", "C", "AD"]
}

fn every_viewer() -> List<Viewer> {
  Hunch.all.flat_map(hunch => Patience.all.flat_map(patience => {
    Quirk.all.map(quirk => Viewer { name: "Ann", hunch, patience, quirk })
  }))
}

test "every kind of viewer agrees with a plain model" (sketches: List<Sketch>) {
  shown = video_of(sketches)
  for viewer in every_viewer() {
    reaction = react(viewer, shown)
    expected = model.outcome(viewer, shown)
    expect reaction.belief == expected.belief
    expect reaction.reasons == expected.reasons
    expect shown[reaction.visit.start..reaction.visit.end] == expected.seen
    expect shown[reaction.remembers_from..reaction.visit.end] == expected.recalled
    expect reaction.visit.has_left == expected.has_left
  }
}

test "the clips given for a belief would convince a like mind by themselves" (
  sketches: List<Sketch>,
) {
  shown = video_of(sketches)
  for viewer in every_viewer() {
    reaction = react(viewer, shown)
    grounds = reaction.reasons.filter(reason => reason.thought is not :left(_))
    evidence = shown.filter(clip => grounds.any(reason => reason.clips.has(clip)))
    expect react(Viewer { name: "Bob", hunch: viewer.hunch }, evidence).belief == reaction.belief
  }
}

// Finds a viewer by the words that the player reads, so that those can't drift from the habits.
fn viewer_who(habits: Str) -> Viewer {
  every_viewer().first_where(viewer => viewer.habits() == habits) else panic("nobody {habits}")
}

fn blamed_by(hunch: Str) -> Text? {
  shown = video("ann bob! eve whole cat ruined dan eve! fay")
  :made(_, doer) = react(viewer_who("{hunch} Stays to the end."), shown).belief else return none
  doer
}

test blamed_by {
  "Picks the first face."             => "ann"
  "Picks the first guilty look."      => "bob"
  "Picks the face before the change." => "cat"
  "Picks the face after the change."  => "dan"
  "Picks the face seen most."         => "eve"
  "Picks the last face."              => "fay"
}

fn letters_recalled_by(habits: Str) -> Text {
  shown = video("dog~ ruined cat~ whole dog child")
  reaction = react(viewer_who("Picks the last face. {habits}"), shown)
  spell(shown[reaction.remembers_from..reaction.visit.end])
}

test letters_recalled_by {
  "Leaves at the sight of ruin."                     => "AB"
  "Leaves after two dull shots."                     => "ABC"
  "Leaves after four clips."                         => "ABCD"
  "Leaves at a face's second shot."                  => "ABCDE"
  "Stays to the end."                                => "ABCDEF"
  "Stays to the end. Misses clip 1."                 => "BCDEF"
  "Stays to the end. Recalls only the last 3 clips." => "DEF"
}
