// Lemmas that link the code that picks a face to the definitions in habits.stet.
part of beliefs

// Every hunch but the face seen most fits at most one clip.
proof fn one_clue(hunch: Hunch, recalled: [Clip], change: Int, place: Int) {
  require hunch is not :most_seen, fits(hunch, recalled, change, place)

  claim habits.clues(hunch, recalled, change) == [recalled[place]]

  prove every other in 0..recalled.size { fits(hunch, recalled, change, other) == (other == place) }

  prove every size in 0..=recalled.size {
    range_list(0, size).filter(other => other == place) == if size > place { [place] } else { [] }
  }
}

proof fn most_seen_clues(recalled: [Clip], change: Int) {
  claim habits.clues(:most_seen, recalled, change)
    == recalled.filter(clip => is_most_seen(clip, recalled))

  prove every size in 0..=recalled.size {
    range_list(0, size)
        .filter(place => fits(:most_seen, recalled, change, place))
        .map(place => recalled[place])
      == recalled[..size].filter(clip => is_most_seen(clip, recalled))
  }
}

// The clips that fit are those of any face with as many shots as the face that has the most.
proof fn ties_with_the_top(remembered: [Clip], faces: [Clip], top: Clip) {
  require faces == remembered.filter(clip => clip.face() is not none), faces.has(top)
  require every clip in faces { appearances(clip, faces) <= appearances(top, faces) }

  claim faces.filter(clip => appearances(clip, faces) == appearances(top, faces))
    == remembered.filter(clip => is_most_seen(clip, remembered))

  prove every clip in faces {
    appearances(clip, faces) == habits.shots_of(clip, remembered)
  }

  prove every clip in remembered {
    clip.face() is not none or habits.shots_of(clip, remembered) == 0
  }

  prove is_most_seen(top, remembered)

  filter_twice(
    remembered,
    clip => clip.face() is not none,
    clip => appearances(clip, faces) == appearances(top, faces),
    clip => is_most_seen(clip, remembered),
  )
}

proof fn filter_twice(
  items: [Clip],
  first: fn(Clip) -> Bool,
  second: fn(Clip) -> Bool,
  both: fn(Clip) -> Bool,
) {
  require every item in items { both(item) == (first(item) and second(item)) }

  claim items.filter(first).filter(second) == items.filter(both)
}
