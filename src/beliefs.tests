import ./clips { spell }
import ./samples { video }

fn belief(hunch: Hunch, words: Str) -> Belief { conclude(hunch, video(words)).belief }

// Returns the letters of each reason's clips.
fn cited(hunch: Hunch, words: Str) -> List<Text> {
  conclude(hunch, video(words)).reasons.map(reason => spell(reason.clips))
}

test "the same clips tell of harm or of help, by their order" {
  expect belief(:last_face, "dog! whole ruined child") == :made(:ruined, "child")
  expect belief(:last_face, "child whole ruined dog!") == :made(:ruined, "dog")
  expect belief(:last_face, "dog! ruined whole child") == :made(:whole, "child")
}

test "nothing happened unless the thing is seen both ways" {
  words = each("", "dog!", "whole dog!", "dog! ruined", "ruined dog! ruined")
  expect belief(each(Hunch.all), words) == :nothing_happened
  expect cited(:last_face, "ruined dog! ruined") == ["AC"]
  expect cited(:last_face, "dog! scenery") == ["AB"]
}

test "the last change counts, and a second shot of the same state isn't one" {
  expect belief(:face_before, "whole dog ruined cat whole") == :made(:whole, "cat")
  expect belief(:face_before, "whole dog ruined cat ruined") == :made(:ruined, "dog")
  expect cited(:face_before, "whole whole dog ruined ruined") == ["B", "D", "C"]
}

test "each hunch picks its own face" {
  words = "ann bob! eve whole cat scenery ruined scenery dan eve! fay"
  expect belief(:first_face, words) == :made(:ruined, "ann")
  expect belief(:guilty_look, words) == :made(:ruined, "bob")
  expect belief(:face_before, words) == :made(:ruined, "cat")
  expect belief(:face_after, words) == :made(:ruined, "dan")
  expect belief(:most_seen, words) == :made(:ruined, "eve")
  expect belief(:last_face, words) == :made(:ruined, "fay")
  expect cited(:most_seen, words) == ["D", "G", "CJ"]
}

test "it's a mystery if nobody fits the hunch" {
  expect belief(each(Hunch.all), "whole scenery ruined") == :made(:ruined, none)
  expect belief(:face_before, "whole ruined dog") == :made(:ruined, none)
  expect belief(:face_after, "whole dog ruined") == :made(:ruined, none)
  expect belief(:guilty_look, "ruined dog whole") == :made(:whole, none)
}

test "a tie for the face seen most is a mystery, and points to all who tied" {
  words = "dog cat whole ann cat ruined dog"
  expect belief(:most_seen, words) == :made(:ruined, none)
  expect conclude(:most_seen, video(words)).reasons[2].thought == :tied
  expect cited(:most_seen, words)[2] == "ABEG"
}
