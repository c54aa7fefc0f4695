// Saves the game for the view, which can't own a file, since its state is copied at each key.
import ./save_file { Problem, SaveFile }
import ./saved_game { SavedGame }

// How the latest save went.
pub type Keeping = not_kept | saved(name: Text) | failed(reason: Text)

// A save waits for the disk, which a shared value can't do. So the file is lent out for each one.
pub shared port Kept = Slot { lend, give_back }

pub type Slot { pub file: SaveFile? = none }

pub fn Slot.lend(edit self) -> SaveFile? { @file.take() }

pub fn Slot.give_back(edit self, take file: SaveFile) { @file = file }

// Saves to the game's file. If it has none yet, this makes one under the first free name.
pub fn save(saved: SavedGame) -> Keeping {
  contents = saved_game.encode(saved)
  var number = 1
  var file = Kept.lend() else numbered_file(saved.game.seed, number)
  loop {
    problem = try_saving(edit file, contents)
    keeping = keeping_after(file, problem)
    if file.contents() is not none {
      Kept.give_back(file)
      return keeping
    }

    if problem?.is_name_taken != true { return keeping }
    number += 1
    file = numbered_file(saved.game.seed, number)
  }
}

// Saves to the game's file, or if that fails, moves the game to the first free name. If that fails
// too, the game stays with its own file.
pub fn save_or_move(saved: SavedGame) -> Keeping {
  var own = Kept.lend() else return save(saved)
  problem = try_saving(edit own, saved_game.encode(saved))
  keeping = keeping_after(own, problem)
  if keeping is :failed(_) {
    // While its own file is lent out, it's saved as a game that has none.
    moved = save(saved)
    if moved is :saved(_) { return moved }

    // The new file has its name already if only the last sync failed.
    var made = Kept.lend()
    if edit made is some(file) {
      as_cleanup(() => file.remove()) catch _ {}
    }
  }

  Kept.give_back(own)
  keeping
}

fn keeping_after(file: SaveFile, problem: Problem?) -> Keeping {
  if problem is some(it) { :failed("{it.reason}") } else { :saved(file.name) }
}

fn numbered_file(seed: Int, number: Int) -> SaveFile {
  suffix = if number == 1 { "" } else { "-{number}" }
  SaveFile.new("./vowel-{seed}{suffix}.save", "vowel-{seed}{suffix}.save")
}

// A signal doesn't cut a save short.
fn try_saving(edit file: SaveFile, contents: [u8]) -> Problem? {
  as_cleanup(() => save_file.explained(() => file.save(contents))) catch problem { return problem }
  none
}
