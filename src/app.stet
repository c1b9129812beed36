// The state of the whole game. This module knows nothing about the screen.
import ./clips { Clip }
import ./cut { Cut }

pub data App { cut: Cut }

pub fn App.new() -> App {
  App {
    cut: Cut.new([
      Clip { letter: 'A', caption: "A dog looks guilty.", subject: :face("the dog", true) },
      Clip { letter: 'B', caption: "A cake stands whole.", subject: :thing(:whole) },
      Clip { letter: 'C', caption: "A plate lies empty.", subject: :thing(:ruined) },
      Clip { letter: 'D', caption: "A child licks a spoon.", subject: :face("the child", false) },
    ]),
  }
}
