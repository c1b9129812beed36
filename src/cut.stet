// The video that the player is arranging.
import ./clips { Clip }

// While `is_holding`, the clip under the cursor moves along with it.
pub type Cut {
  pub readonly clips: List<Clip>,
  pub readonly cursor: Size = 0,
  pub readonly is_holding: Bool = false,
}
  claim @cursor < @clips.size

// `:send_to` counts places from 0.
pub type Move = up | down | grab_or_drop | select(letter: Char) | send_to(place: Size)

pub fn Cut.new(clips: [Clip], cursor: Size = 0) -> Cut {
  require cursor < clips.size
  claim result.clips == clips

  Cut { clips, cursor }
}

spec fn unpicked(cut: Cut) -> [Clip] { cut.clips[..cut.cursor] + cut.clips[cut.cursor + 1..] }

// Whether the same clip is picked and is now at `place`, with the others in the order that they
// had.
spec fn is_carried(before: Cut, place: Int, after: Cut) -> Bool {
  after.cursor == place
    and after.clips[after.cursor] == before.clips[before.cursor]
    and unpicked(after) == unpicked(before)
}

// Any clip can be picked by its letter and sent to any place, so the player can make any order.
pub spec fn obeys(before: Cut, move: Move, after: Cut) -> Bool {
  match move {
    :select(letter) => after.clips == before.clips and every clip in before.clips {
      clip.letter != letter or after.clips[after.cursor].letter == letter
    }
    :send_to(place) => place >= before.clips.size or is_carried(before, place, after)
    :grab_or_drop => after.clips == before.clips
    :up | :down => if before.is_holding {
      is_carried(before, after.cursor, after)
    } else {
      after.clips == before.clips
    }
  }
}

// A move that leads off either end, or to a letter that no clip has, does nothing.
pub fn Cut.apply(edit self, move: Move) {
  // No clip is lost or doubled.
  claim is_permutation(@clips, old @clips)
  claim obeys(old self, move, self)

  match move {
    :up => if @cursor > 0 { @go_to(@cursor - 1) }
    :down => if @cursor + 1 < @clips.size { @go_to(@cursor + 1) }
    :grab_or_drop => @is_holding = not @is_holding
    :select(letter) => if @clips.find_where(clip => clip.letter == letter) is some(place) {
      @cursor = place
      @is_holding = false
    }
    :send_to(place) => if place < @clips.size { @carry_to(place) }
  }
}

fn Cut.go_to(edit self, place: Size) {
  require place < @clips.size

  if @is_holding { @carry_to(place) } else { @cursor = place }
}

fn Cut.carry_to(edit self, place: Size) {
  require place < @clips.size
  claim is_permutation(@clips, old @clips)
  claim is_carried(old self, place, self)

  clip = @clips.remove(@cursor)
  @clips.insert(place, clip)
  @cursor = place
}
