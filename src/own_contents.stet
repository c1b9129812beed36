// Tells what this game left in its save's file from what anything else has put there.

pub type OwnContents {
  pub readonly known: List<u8>,                // what this game last read or wrote there
  pub readonly unconfirmed: List<u8>? = none,  // what a failed save may have left there since
}

// Once the file is known to hold these bytes, an earlier save is no longer the game's own.
pub fn OwnContents.only(take known: List<u8>) -> OwnContents { OwnContents { known } }

pub fn OwnContents.allow_unconfirmed(edit self, take bytes: List<u8>) { @unconfirmed = bytes }

pub fn OwnContents.has(self, bytes: [u8]) -> Bool { @known == bytes or @unconfirmed == bytes }

// A larger file is somebody else's, so there's no need to read it.
pub fn OwnContents.max_size(self) -> Size { max(@known.size, @unconfirmed?.size else 0) }
