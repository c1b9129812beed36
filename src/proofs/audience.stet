// Follows a comment's letters from the screen back to the clips that its writer saw.
part of audience

// A drawn comment has at least one letter, and none of its letters is on a clip that its writer
// didn't see.
pub proof fn letters_are_of_seen_clips(round: Round, video: [Clip], viewer: Viewer, said: [Run]) {
  require round.screened is some(screened) and screened == video
  require is_comment_on(said, round.level.story, react(viewer, video))

  claim pointers_in(said[2..]).size > 0
  claim every drawn in pointers_in(said[2..]) {
    any clip in video { is_pointer_to(drawn, clip) }
  }

  claim every drawn in pointers_in(said[2..]) {
    every place, clip in video { not is_pointer_to(drawn, clip) or sees(viewer, video, place) }
  }

  spec cited = cited_by(react(viewer, video).reasons)
  permutation_distinct(video, round.level.clips, clip => clip.letter)
  prove every clip in video { 'A' <= clip.letter <= 'G' }
  prove every clip in cited { habits.seen_by(viewer, video).has(clip) }
  prove every clip in cited {
    any place in 0..video.size { video[place] == clip and sees(viewer, video, place) }
  }

  prove every drawn in pointers_in(said[2..]) {
    any place in 0..video.size {
      is_pointer_to(drawn, video[place]) and sees(viewer, video, place)
    }
  }

  prove every drawn in pointers_in(said[2..]) {
    every place, clip in video { not is_pointer_to(drawn, clip) or sees(viewer, video, place) }
  } by {
    look.a_pointer_names_one_place(drawn, video)
  }
}
