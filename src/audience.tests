import random
import ./campaign
import ./beliefs { Belief, Reason, Thought }
import ./clips { State, every_order }
import ./footage { Shot }
import ./regulars { Regular }
import ./viewers { Visit }

// What's left of 80 columns after the margins, the scroll bar and the name.
const text_width = 71

test "every regular's habits fit on a line" {
  expect tui.display_width(each(Regular.all).viewer().habits()) <= text_width
}

test "every comment that the twelve levels can get fits on two lines" {
  for level in campaign.levels() {
    for order in every_order(level.clips) {
      for goal in level.goals {
        runs = quote(comments.write(level.story, reactions.react(goal.viewer, order)), look.plain)
        expect tui.wrap(runs, text_width).size <= 2
      }
    }
  }
}

// A comment's length depends only on its belief, its thoughts and how many clips each points to.
// This lists every such shape for a video of seven clips, and some that can't happen.
fn every_shape(story: Story, viewer: Viewer) -> List<Reaction> {
  names = Set.of(footage_of(story).filter_map(clip => clip.face()))
  var conclusions = List<(Belief, List<Reason>)>()
  for count in 1..=7 {
    conclusions.push((:nothing_happened, [reason(:never_saw_it, count)]))
    for state in State.all {
      conclusions.push((:nothing_happened, [reason(:only_saw(state), count)]))
    }
  }

  most_shots = names.map(name => footage_of(story).count(clip => clip.face() == name)).max() else 0
  for state in State.all {
    change: List<Reason> = [reason(:first_saw(state.opposite()), 1), reason(:then_saw(state), 1)]
    conclusions.push((:made(state, none), change + [reason(:nobody_fits(viewer.hunch), 0)]))

    // The change takes two of the clips, which leaves five to tie.
    is_counting = viewer.hunch is :most_seen
    for count in 2..=(if is_counting { 5 } else { 0 }) {
      conclusions.push((:made(state, none), change + [reason(:tied, count)]))
    }

    for name in names {
      for count in 1..=(if is_counting { most_shots } else { 1 }) {
        conclusions.push((:made(state, name), change + [reason(:picked(viewer.hunch), count)]))
      }
    }
  }

  var partings: List<List<Reason>> = [[]]
  if viewer.patience is not :endless {
    count = if viewer.patience is :two_dull_shots | :repeated_face { 2 } else { 1 }
    partings.push([reason(:left(viewer.patience), count)])
  }

  conclusions.flat_map(
    ((belief, reasons)) => partings.map(parting => shape(belief, reasons + parting))
  )
}

fn footage_of(story: Story) -> List<Clip> {
  footage.as_clips(Shot.all.filter(shot => shot.story == story))
}

fn reason(thought: Thought, clip_count: Size) -> Reason {
  Reason {
    thought,
    clips: List.filled(clip_count, Clip { letter: 'A', caption: "", subject: :scenery }),
  }
}

fn shape(belief: Belief, reasons: [Reason]) -> Reaction {
  Reaction {
    visit: Visit { start: 0, end: 0, has_left: false },
    remembers_from: 0,
    belief,
    reasons,
  }
}

test "every comment that a random level can get fits on two lines" {
  story = each(Story.all)
  for reaction in every_shape(story, each(Regular.all).viewer()) {
    expect tui.wrap(quote(comments.write(story, reaction), look.plain), text_width).size <= 2
  }
}

test "real reactions have the shapes that are listed" (story: Story, seed: Int) {
  var rng = random.new(seed)
  videos = List.filled_by(40, _ => rng.sample(footage_of(story), rng.between(4, 7)))
  for regular in Regular.all {
    shapes = every_shape(story, regular.viewer())
    for video in videos {
      real = react(regular.viewer(), video)
      expect shapes.has(
        shape(real.belief, real.reasons.map(given => reason(given.thought, given.clips.size)))
      )
    }
  }
}
