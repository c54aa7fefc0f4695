// Decides which file a game is saved to, and holds that file for the app, which can't own one since
// its state is copied at each key.
import ./save_file { Problem, SaveFile }
import ./saved_game { SavedGame }

// How the latest save went.
pub type Keeping = not_kept | saved(name: Text) | failed(reason: Text)

// A save waits for the disk, which a shared value can't do. So the file is lent out for each one.
pub shared port Kept = Slot { lend, give_back }

pub type Slot { pub file: SaveFile? = none }

pub fn Slot.lend(edit self) -> SaveFile? { @file.take() }

pub fn Slot.give_back(edit self, take file: SaveFile) { @file = file }

// Locks the file, and returns it with the game that it holds, unless it's yet to be made.
pub fn open(path: Path, name: Str) -> (SaveFile, SavedGame?) {
  save_file.explained(() => {
    file = SaveFile.open(path, name)
    found = if file.contents() is some(contents) { some(saved_game.decode(contents)) } else { none }
    (file, found)
  })
}

// Makes the file that a new game was told to use. If that fails, nothing is left behind.
pub fn make(edit file: SaveFile, saved: SavedGame) {
  problem = try_saving(edit file, saved_game.encode(saved)) else return
  remove_if_made(edit file)
  fail problem
}

// Saves to the game's file. If it has none yet, this makes one under the first free name.
pub fn save(saved: SavedGame) -> Keeping {
  contents = saved_game.encode(saved)
  own = Kept.lend() else return settle_on(try_first_free_name(saved.game.seed, contents))
  settle_on(try_file(own, contents))
}

// Saves to the game's file, or if that fails, moves the game to the first free name. If that fails
// too, the game stays with its own file.
pub fn save_or_move(saved: SavedGame) -> Keeping {
  own = Kept.lend() else return save(saved)
  contents = saved_game.encode(saved)
  in_place = try_file(own, contents)
  if in_place.problem is none { return settle_on(in_place) }

  var moved = try_first_free_name(saved.game.seed, contents)
  if moved.problem is none { return settle_on(moved) }

  remove_if_made(edit moved.file)
  settle_on(in_place)
}

// A file that a save was tried on, and why that failed, if it did.
type Attempt { file: SaveFile, problem: Problem? }

fn try_file(take file: SaveFile, contents: [u8]) -> Attempt {
  problem = try_saving(edit file, contents)
  Attempt { file, problem }
}

fn try_first_free_name(seed: Int, contents: [u8]) -> Attempt {
  var number = 1
  loop {
    attempt = try_file(numbered_file(seed, number), contents)
    if attempt.file.is_made() or attempt.problem?.is_name_taken != true { return attempt }
    number += 1
  }
}

// Has later saves go to this attempt's file, unless that was never made, and says how it went.
fn settle_on(take attempt: Attempt) -> Keeping {
  Attempt { file, problem } = take attempt
  keeping: Keeping = if problem is some(it) { :failed("{it.reason}") } else { :saved(file.name) }
  if file.is_made() { Kept.give_back(file) }
  keeping
}

fn numbered_file(seed: Int, number: Int) -> SaveFile {
  suffix = if number == 1 { "" } else { "-{number}" }
  SaveFile.new("./vowel-{seed}{suffix}.save", "vowel-{seed}{suffix}.save")
}

// A signal doesn't cut a save short.
fn try_saving(edit file: SaveFile, contents: [u8]) -> Problem? {
  as_cleanup(() => save_file.explained(() => file.save(contents))) catch problem { return problem }
  none
}

// Clears up after a new file's first save has failed. The reason to report is still that failure.
fn remove_if_made(edit file: SaveFile) {
  if file.is_made() {
    as_cleanup(() => file.remove()) catch _ {}
  }
}
