// Saves the game for the view, which can't own a file, since its state is copied at each key.
import ./save_file { SaveFile }
import ./saved_game { SavedGame }

// How the latest save went.
pub type Keeping = not_kept | saved(name: Text) | failed(reason: Text)

// A save waits for the disk, which a shared value can't do. So the file is lent out for each one.
pub shared port Kept = Slot { lend, give_back }

pub type Slot { pub file: SaveFile? = none }

pub fn Slot.lend(edit self) -> SaveFile? { @file.take() }

pub fn Slot.give_back(edit self, take file: SaveFile) { @file = file }

pub fn save(saved: SavedGame) -> Keeping {
  contents = saved_game.encode(saved)
  var file = Kept.lend() else return :not_kept
  var keeping = Keeping.saved(file.name)

  // A signal doesn't cut a save short.
  as_cleanup(() => save_file.explained(() => file.save(contents))) catch e {
    keeping = :failed("{e.reason}")
  }

  Kept.give_back(file)
  keeping
}
