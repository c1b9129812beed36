import ./clips { spell }
import ./samples { video }

// Returns the letters of the clips that such a viewer sees, and whether they leave.
fn watch(words: Str, patience: Patience, quirk: Quirk = :attentive) -> (Text, Bool) {
  shown = video(words)
  visit = Viewer { name: "Ann", hunch: :last_face, patience, quirk }.visit(shown)
  (spell(shown[visit.start..visit.end]), visit.has_left)
}

test "a patient viewer sits through anything" {
  expect watch("dog~ dog~ ruined~ whole scenery", :endless) == ("ABCDE", false)
}

test "two dull shots needn't be in a row, and the second is seen" {
  expect watch("scenery~ dog whole~ ruined", :two_dull_shots) == ("ABC", true)
  expect watch("scenery~ dog whole ruined", :two_dull_shots) == ("ABCD", false)
}

test "a hurried viewer sees four clips" {
  expect watch("dog cat whole ruined child", :four_clips) == ("ABCD", true)
  expect watch("dog cat whole", :four_clips) == ("ABC", false)
}

test "only a face counts as a repeat" {
  expect watch("dog whole whole cat dog! ruined", :repeated_face) == ("ABCDE", true)
  expect watch("scenery scenery dog cat", :repeated_face) == ("ABCD", false)
}

test "a squeamish viewer leaves at the first ruin" {
  expect watch("whole ruined dog", :any_ruin) == ("AB", true)
  expect watch("ruined whole dog", :any_ruin) == ("A", true)
}

test "the clip that a latecomer misses doesn't try their patience" {
  expect watch("ruined whole dog", :any_ruin, :late) == ("BC", false)
  expect watch("scenery~ dog~ whole", :two_dull_shots, :late) == ("BC", false)
  expect watch("a b c d e f", :four_clips, :late) == ("BCDE", true)
}

test "a video can be too short to see any of" {
  expect watch("", each(Patience.all), each(Quirk.all)) == ("", false)
  expect watch("ruined", each(Patience.all), :late) == ("", false)
}

test "habits are stated in a line" {
  viewer = Viewer { name: "Ann", hunch: :last_face, patience: :two_dull_shots }
  expect viewer.habits() == "Picks the last face. Leaves after two dull shots."
}
