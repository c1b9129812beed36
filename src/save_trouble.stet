// Why a save's file can't be used, in the words that the player reads.
import system { FsError }
import ./save { Flaw }

pub type Trouble =
  | flawed(Flaw)
  | in_use
  | changed
  | unreadable(FsError)
  | unwritable(FsError)
  | unconfirmed(FsError)  // The write failed, but it may have replaced the file first.

pub Trouble is Shown {
  fn text(self) -> LogLine {
    match self {
      :flawed(flaw) => "{flaw}"
      :in_use => "another game is using it"
      :changed => "something else has changed it"
      :unreadable(reason) => "it can't be read ({reason})"
      :unwritable(reason) | :unconfirmed(reason) => "it can't be written ({reason})"
    }
  }
}
