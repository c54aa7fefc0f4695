// A game as the bytes of a file: a first line that says what it is, a record, and a checksum.
import bytes { Bytes }
import crc
import ./game { Game, Progress }
import ./words { WordList }

pub const first_line: [u8] = "A Vowel at Large: a saved game\n"

const checksum_size = 4

// Everything that carries on when a game is stopped and started again.
pub data SavedGame { game: Game, is_users_list: Bool = false, shows_hints: Bool = false }

// The streets aren't here, since the same seed and words always build the same ones.
data Record {
  seed: Int,
  words: List<u8>,
  left_out: Int,
  is_users_list: Bool,
  shows_hints: Bool,
  progress: Progress,
}

Record is Bytes { is_saved = true }

pub table Unusable | reason: LogLine {
  empty            | "it's empty"
  not_a_game       | "it isn't a saved game"
  damaged          | "it's damaged: it has been cut short or changed"
}

pub fn encode(saved: SavedGame) -> List<u8> {
  sealed(Record { ..without_words(saved), words: saved.game.list.spelled_out() })
}

// Compares two saves of one game. Its words never change, and there may be a million of them, so
// this is far quicker than `!=`.
pub fn has_changed(before: SavedGame, after: SavedGame) -> Bool {
  without_words(before) != without_words(after)
}

fn without_words(saved: SavedGame) -> Record {
  game = saved.game
  Record {
    seed: game.seed,
    words: [],
    left_out: game.list.left_out,
    is_users_list: saved.is_users_list,
    shows_hints: saved.shows_hints,
    progress: game.progress(),
  }
}

pub fn decode(contents: [u8]) -> SavedGame {
  record = unsealed(contents)
  list = WordList.restored(record.words, record.left_out)
  if list.with_vowel(:a).is_empty() { fail Unusable.damaged }
  fresh = Game.new(list, [record.seed]) catch _ { fail Unusable.damaged }
  game = fresh.with_progress(record.progress) else fail Unusable.damaged
  SavedGame { game, is_users_list: record.is_users_list, shows_hints: record.shows_hints }
}

// Refuses a file by its first bytes, so that a huge one of another kind needn't be read.
pub fn check_start(contents: [u8]) {
  if contents.is_empty() { fail Unusable.empty }
  if not first_line.starts_with(contents.first_items(first_line.size)) { fail Unusable.not_a_game }
}

// A record that was saved is never refused, and reads back as it was.
claim every record: Record { unsealed(sealed(record)) == record }

fn sealed(record: Record) -> List<u8> {
  var contents = concat([first_line, bytes.encode(record)])
  contents.put_be32(crc.crc32c(0, contents))
  contents
}

// A CRC is sure to notice any one byte that has changed, and a record that's cut short can't be
// read.
fn unsealed(contents: [u8]) -> Record {
  check_start(contents)
  end = contents.size - checksum_size
  if end < first_line.size or contents.be32(end) != crc.crc32c(0, contents[..end]) {
    fail Unusable.damaged
  }

  bytes.try_decode<Record>(contents[first_line.size..end]) else fail Unusable.damaged
}
