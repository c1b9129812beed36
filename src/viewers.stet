// Viewers' habits, and how much of a video each one watches.
import ./clips { Clip }
import ./habits { arrival, departure, drove_away, has_had_enough, leaves, sees }

// How a viewer decides who did it. The change is the shot in which the thing is first seen ruined,
// or first seen whole again.
pub table Hunch | habit: Str {
  last_face     | "Picks the last face."
  first_face    | "Picks the first face."
  face_before   | "Picks the face before the change."
  face_after    | "Picks the face after the change."
  most_seen     | "Picks the face seen most."
  guilty_look   | "Picks the first guilty look."
}

// What makes a viewer leave. They do see the clip that drives them away.
pub table Patience | habit: Str {
  endless          | "Stays to the end."
  two_dull_shots   | "Leaves after two dull shots."
  four_clips       | "Leaves after four clips."
  repeated_face    | "Leaves at a face's second shot."
  any_ruin         | "Leaves at the sight of ruin."
}

pub table Quirk | habit: Str {
  attentive     | ""
  late          | "Misses clip 1."
  forgetful     | "Recalls only the last 3 clips."
}

pub data Viewer {
  name: Text,
  hunch: Hunch,
  patience: Patience = :endless,
  quirk: Quirk = :attentive,
}

pub fn Viewer.habits(self) -> Text { "{@hunch.habit} {@patience.habit} {@quirk.habit}".trim_end() }

// The part of a video that a viewer saw, which is from `start` up to `end`.
pub data Visit { start: Size, end: Size, has_left: Bool } where start <= end

// Returns the clips that make a viewer leave right after seeing `seen`, or none if they stay.
pub fn Patience.last_straw(self, seen: [Clip]) -> List<Clip>? {
  claim if result is some(straw) { straw.all(clip => seen.has(clip)) }
  claim if result is some(straw) { straw == drove_away(self, seen) }
  claim if seen.is_empty() or not has_had_enough(self, seen[..seen.size - 1]) {
    (result is not none) == has_had_enough(self, seen)
  }

  latest = try seen.last()
  match self {
    :endless => none
    :two_dull_shots => {
      dull = seen.filter(clip => clip.is_dull)
      if dull.size >= 2 { dull } else { none }
    }
    :four_clips => if seen.size >= 4 { [latest] } else { none }
    :repeated_face => {
      name = try latest.face()
      shots = seen.filter(clip => clip.face() == name)
      if shots.size >= 2 { shots } else { none }
    }
    :any_ruin => if latest.subject is :thing(:ruined) { [latest] } else { none }
  }
}

pub fn Viewer.visit(self, video: [Clip]) -> Visit {
  // They see just the clips that their stated habits say, and leave just when those say.
  claim result.start == arrival(self, video) and result.end == departure(self, video)
  claim every place in 0..video.size {
    sees(self, video, place) == (result.start <= place < result.end)
  }

  claim result.has_left == leaves(self, video)

  // They leave at the first clip that's too much for them, and otherwise watch to the end.
  claim every end in result.start..result.end {
    @patience.last_straw(video[result.start..end]) is none
  }

  claim result.has_left == (@patience.last_straw(video[result.start..result.end]) is not none)
  claim result.has_left or result.end == video.size

  start = if @quirk is :late { min(1, video.size) } else { 0 }
  var end = start
  while @patience.last_straw(video[start..end]) is none {
    invariant every place in start..end { not has_had_enough(@patience, video[start..place]) }

    if end == video.size { return Visit { start, end, has_left: false } }
    end += 1
  }

  Visit { start, end, has_left: true }
}

// Returns how many of the last clips that a viewer saw they still remember.
pub fn Viewer.memory(self, seen_count: Size) -> Size {
  claim result <= seen_count

  if @quirk is :forgetful { min(seen_count, 3) } else { seen_count }
}
