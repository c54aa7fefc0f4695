// The rule for what counts as a hiding place.
import ./grid { Board, Direction, Spot }
import ./words { Vowel, Word, WordList }

// Returns the consonant that's `steps` away from `spot`, if there is one. It doesn't call
// `Tile.letter`, so that a slip there can't change the claims along with the code.
spec fn consonant(board: Board, spot: Spot, direction: Direction, steps: Int) -> u8? {
  tile = board.tile(spot.x + direction.dx * steps, spot.y + direction.dy * steps)
  if tile is :fixed(letter) | :loose(letter) { letter } else { none }
}

// Says whether the board reads as `word`, with the vowel on `spot` as its letter at `index`, and
// with no other letter just before it or just after it.
spec fn spells(
  board: Board,
  spot: Spot,
  vowel: Vowel,
  reading: Direction,
  word: [u8],
  index: Int,
) -> Bool {
  0 <= index < word.size
    and word[index] == vowel.letter
    and every i in 0..word.size {
      i == index or consonant(board, spot, reading, i - index) == some(word[i])
    }
    and consonant(board, spot, reading, -index - 1) is none
    and consonant(board, spot, reading, word.size - index) is none
}

pub spec fn completes(board: Board, spot: Spot, vowel: Vowel, word: [u8]) -> Bool {
  any index in 0..word.size {
    spells(board, spot, vowel, :right, word, index)
      or spells(board, spot, vowel, :down, word, index)
  }
}

pub spec fn completes_across(board: Board, spot: Spot, vowel: Vowel, word: [u8]) -> Bool {
  any index in 0..word.size { spells(board, spot, vowel, :right, word, index) }
}

// Returns the word that `vowel` would complete on `spot`. If there's one each way, a proofreader
// reads the one across.
pub fn word_at(board: Board, spot: Spot, vowel: Vowel, list: WordList) -> Word? {
  claim if result is some(word) { list.all.has(word) and completes(board, spot, vowel, word) }
  claim if result is none {
    every word in list.all { not completes(board, spot, vowel, word) }
  }

  claim every word in list.all {
    if completes_across(board, spot, vowel, word) { result == some(word) }
  }

  across = run_through(board, spot, vowel, :right)
  if list.all.has(across) { return across }
  down = run_through(board, spot, vowel, :down)
  if list.all.has(down) { down } else { none }
}

// Returns the entire unbroken run of letters that `vowel` would be part of.
fn run_through(board: Board, spot: Spot, vowel: Vowel, reading: Direction) -> Word {
  claim any index in 0..result.size { spells(board, spot, vowel, reading, result, index) }
  claim every word: Word, index: Int {
    if spells(board, spot, vowel, reading, word, index) { word == result }
  }

  consonants_from(board, spot, reading.opposite()).reversed()
    + [vowel.letter]
    + consonants_from(board, spot, reading)
}

// Returns the consonants next to `spot` in one direction, nearest first, as far as the first gap.
fn consonants_from(board: Board, spot: Spot, direction: Direction) -> List<u8> {
  claim every i in 0..result.size { consonant(board, spot, direction, i + 1) == some(result[i]) }
  claim consonant(board, spot, direction, result.size + 1) is none

  var letters = List<u8>()
  while board.at(spot.toward(direction, letters.size + 1)).letter() is some(letter) {
    letters.push(letter)
  }

  letters
}
