// The video that the player is arranging.
import ./clips { Clip }

// While `is_holding`, the clip under the cursor moves along with it.
pub type Cut {
  pub readonly clips: List<Clip>,
  pub readonly cursor: Size = 0,
  pub readonly is_holding: Bool = false,
}
  claim @cursor < @clips.size

// `:send_to` counts places from 0.
pub type Move = up | down | grab_or_drop | select(letter: Char) | send_to(place: Size)

pub fn Cut.new(clips: [Clip]) -> Cut {
  require not clips.is_empty()
  claim result.clips == clips

  Cut { clips }
}

// A move that leads off either end, or to a letter that no clip has, does nothing.
pub fn Cut.apply(edit self, move: Move) {
  // No clip is lost or doubled.
  claim is_permutation(@clips, old @clips)

  match move {
    :up => if @cursor > 0 { @go_to(@cursor - 1) }
    :down => if @cursor + 1 < @clips.size { @go_to(@cursor + 1) }
    :grab_or_drop => @is_holding = not @is_holding
    :select(letter) => if @clips.find_where(clip => clip.letter == letter) is some(place) {
      @cursor = place
      @is_holding = false
    }
    :send_to(place) => if place < @clips.size { @carry_to(place) }
  }
}

fn Cut.go_to(edit self, place: Size) {
  require place < @clips.size

  if @is_holding { @carry_to(place) } else { @cursor = place }
}

fn Cut.carry_to(edit self, place: Size) {
  require place < @clips.size
  claim is_permutation(@clips, old @clips)

  clip = @clips.remove(@cursor)
  @clips.insert(place, clip)
  @cursor = place
}
