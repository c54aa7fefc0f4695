// The rule for what counts as a hiding place.
import ./grid { Board, Direction, Spot }
import ./words { Vowel, Word, WordList }

// Returns the word that `vowel` would complete on `spot`. If there's one each way, a proofreader
// reads the one across.
pub fn word_at(board: Board, spot: Spot, vowel: Vowel, list: WordList) -> Word? {
  across = run_through(board, spot, vowel, :right)
  if list.all.has(across) { return across }
  down = run_through(board, spot, vowel, :down)
  if list.all.has(down) { down } else { none }
}

// Returns the entire unbroken run of letters that `vowel` would be part of.
fn run_through(board: Board, spot: Spot, vowel: Vowel, reading: Direction) -> Word {
  consonants_from(board, spot, reading.opposite()).reversed()
    + [vowel.letter]
    + consonants_from(board, spot, reading)
}

// Returns the consonants next to `spot` in one direction, nearest first, as far as the first gap.
fn consonants_from(board: Board, spot: Spot, direction: Direction) -> List<u8> {
  var letters = List<u8>()
  while board.at(spot.toward(direction, letters.size + 1)).letter() is some(letter) {
    letters.push(letter)
  }

  letters
}
