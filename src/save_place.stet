// Where progress is kept, unless the player names a file.
import settings

// There's no home folder. `file` shows where in one the save would have gone.
pub data NoHome { file: Text, reason: LogLine }

pub fn usual_path() -> Path {
  if_absolute(settings.path("XDG_STATE_HOME/same-clips/save"))
    else if_absolute(settings.path("HOME/.local/state/same-clips/save"))
    else fail NoHome {
      file: "~/.local/state/same-clips/save",
      reason: "neither HOME nor XDG_STATE_HOME is an absolute path",
    }
}

// A relative path would lead to another save from each folder that the game is started in.
fn if_absolute(take path: Path?) -> Path? {
  if path is some(given) and given.display().starts_with("/") { path } else { none }
}
