// What each move would lead to, for marking the cells and disguises that are safe.
import ./scene { Move, Scene }
import ./words { Word, WordList }

pub type Mark =
  | unseen
  | hidden(Word)
  // She'd be hidden, but someone who remembers `before` on that cell would grow suspicious.
  | suspicious(word: Word, before: Word)
  | caught

// Returns none if the move can't be made. It tries the move by the real rules, so that a mark can't
// disagree with them.
pub fn mark_for(scene: Scene, move: Move, list: WordList) -> Mark? {
  var next = copy scene
  next.play(move, list) catch _ { return none }
  if next.outcome is :caught { return Mark.caught }
  word = next.word(list) else return Mark.unseen
  for i, reader in scene.proofreaders {
    if next.proofreaders[i].suspicions > reader.suspicions {
      before = reader.memory.get(next.spot) else panic("suspicion needs a remembered word")
      return Mark.suspicious(word, before)
    }
  }

  Mark.hidden(word)
}
