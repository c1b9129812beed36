import ./samples { Sketch, video, video_of }
import ./viewers { Viewer }

fn Phrase.pointers(self) -> Text { @clips.map(clip => "[{clip.letter}]").join("") }

fn comment_on(words: Str, hunch: Hunch, patience: Patience = :endless) -> Text {
  comment = write(:cake, reactions.react(Viewer { name: "Ann", hunch, patience }, video(words)))
  phrases =
    comment.phrases.map(phrase => "{phrase.lead} {phrase.pointers()}".trim_end() + phrase.tail)
  "{comment.headline} {phrases.join(" ")}"
}

test "a comment says who did what, and why" {
  expect comment_on("Rex! whole ruined Mia", :last_face)
    == "Mia ate the cake! First cake [B], then crumbs [C]. It's always the last one you see [D]."
  expect comment_on("Rex! ruined whole Mia", :guilty_look)
    == "Rex baked the cake! First crumbs [B], then cake [C]. That look is hiding something [A]."
}

test "each hunch gives its own reason for the face that it picks" {
  words = "Ann Bob! Eve whole Cat ruined Dan Eve Fay"
  expect comment_on(words, :first_face).ends_with("I knew from the very first face [A].")
  expect comment_on(words, :guilty_look).ends_with("That look is hiding something [B].")
  expect comment_on(words, :face_before).ends_with("Look who was there just before [E].")
  expect comment_on(words, :face_after).ends_with("The next face said it all [G].")
  expect comment_on(words, :most_seen).ends_with("Why else get the most shots [C][H]?")
  expect comment_on(words, :last_face).ends_with("It's always the last one you see [I].")
}

test "a comment says why its writer left" {
  expect comment_on("whole~ Rex~ ruined", :last_face, :two_dull_shots)
    == "Nothing happened. I recall no crumbs, just cake [A]. Yawn [A][B]. I left."
  expect comment_on("Rex Mia Rex! whole", :last_face, :repeated_face)
    == "Nothing happened. What cake? All I recall is [A][B][C]. Them again [A][C]? I left."
  expect comment_on("Rex ruined whole", :last_face, :any_ruin).ends_with("Too sad [B]. I left.")
  expect comment_on("a b c d whole", :last_face, :four_clips).ends_with("Had to run after [D].")
}

test "a comment says why nobody is named" {
  expect comment_on("whole Rex ruined", :face_after)
    == "Somebody unknown ate the cake. First cake [A], then crumbs [C]. I recall no face after that."
  expect comment_on("whole Rex ruined Mia", :most_seen).ends_with("It's a tie [B][D].")
  expect comment_on("whole ruined Rex", :face_before).ends_with("I recall no face before that.")
  expect comment_on("whole ruined Rex", :guilty_look).ends_with("I recall no guilty looks.")
  expect comment_on("whole ruined", each(Hunch.last_face, :first_face, :most_seen))
    .ends_with("I can't recall a single face.")
}

test "every video gets a comment" (story: Story, viewer: Viewer, sketches: List<Sketch>) {
  expect not write(story, reactions.react(viewer, video_of(sketches))).phrases.is_empty()
}
