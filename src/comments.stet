// What a viewer writes under the video: what they think happened, and why.
import ./beliefs { Reason, Thought, all_among }
import ./clips { Clip }
import ./habits { seen_by }
import ./reactions { Reaction }
import ./stories { Story }
import ./viewers { Hunch, Patience }

// Some words, then pointers to clips, and then the rest of the sentence.
pub data Phrase { lead: Text, clips: List<Clip>, tail: Text }

pub data Comment { headline: Text, phrases: List<Phrase> }

pub spec fn pointed_to(phrases: [Phrase]) -> [Clip] { phrases.flat_map(phrase => phrase.clips) }

pub spec fn cited_by(reasons: [Reason]) -> [Clip] { reasons.flat_map(reason => reason.clips) }

pub fn write(story: Story, reaction: Reaction) -> Comment uses nothing {
  // A comment points to exactly the clips that the viewer's reasons rest on.
  claim result.phrases.size == reaction.reasons.size
  claim every index, phrase in result.phrases { phrase.clips == reaction.reasons[index].clips }
  claim pointed_to(result.phrases) == cited_by(reaction.reasons) by {
    flat_map_same(result.phrases, phrase => phrase.clips, reaction.reasons, reason => reason.clips)
  }

  claim result.headline.starts_with(story.statement(reaction.belief))
  claim every phrase in result.phrases { not phrase.tail.starts_with("[") }

  mark = if reaction.belief is :made(_, some(_)) { "!" } else { "." }
  Comment {
    headline: "{story.statement(reaction.belief)}{mark}",
    phrases: reaction.reasons.map(reason => {
      (lead, tail) = wording(story, reason.thought)
      Phrase { lead, clips: reason.clips, tail }
    }),
  }
}

// Every comment points to a clip, and only to clips that its writer saw.
pub proof fn comments_point_to_seen_clips(story: Story, viewer: viewers.Viewer, video: [Clip]) {
  spec seen = seen_by(viewer, video)
  claim if write(story, reactions.react(viewer, video)) returns comment {
    every phrase in comment.phrases { all_among(phrase.clips, seen) }
  }

  claim if write(story, reactions.react(viewer, video)) returns comment {
    video.size < 2 or any phrase in comment.phrases { not phrase.clips.is_empty() }
  }
}

// Returns the words before a thought's clips, and those after them.
fn wording(story: Story, thought: Thought) -> (Text, Text) {
  match thought {
    :never_saw_it => ("What {story.thing}? All I recall is", ".")
    :only_saw(state) =>
      ("I recall no {story.noun(state.opposite())}, just {story.noun(state)}", ".")
    :first_saw(state) => ("First {story.noun(state)}", ",")
    :then_saw(state) => ("then {story.noun(state)}", ".")
    :picked(hunch) => why_picked(hunch)
    :nobody_fits(hunch) => (why_nobody(hunch), ".")
    :tied => ("It's a tie", ".")
    :left(patience) => why_left(patience)
  }
}

table why_picked(hunch: Hunch) -> (Text, Text) {
  :last_face   => ("It's always the last one you see", ".")
  :first_face  => ("I knew from the very first face", ".")
  :face_before => ("Look who was there just before", ".")
  :face_after  => ("The next face said it all", ".")
  :most_seen   => ("Why else get the most shots", "?")
  :guilty_look => ("That look is hiding something", ".")
}

table why_nobody(hunch: Hunch) -> Str {
  :last_face or :first_face or :most_seen => "I can't recall a single face"
  :face_before                            => "I recall no face before that"
  :face_after                             => "I recall no face after that"
  :guilty_look                            => "I recall no guilty looks"
}

fn why_left(patience: Patience) -> (Text, Text) {
  match patience {
    :endless => panic("a viewer with endless patience never leaves")
    :two_dull_shots => ("Yawn", ". I left.")
    :four_clips => ("Had to run after", ".")
    :repeated_face => ("Them again", "? I left.")
    :any_ruin => ("Too sad", ". I left.")
  }
}
