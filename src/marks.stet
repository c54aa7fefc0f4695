// What each move would lead to, for marking the cells and disguises that are safe.
import ./scene { Move, Scene }
import ./words { Word, WordList }

pub type Mark =
  | unseen
  | hidden(Word)
  // She'd be hidden, but someone who remembers `before` on that cell would grow suspicious.
  | suspicious(word: Word, before: Word)
  | caught

// Says whether the mark describes the turn from `scene` to `next`. Only one kind of mark can.
spec fn Mark.is_true_of(self, scene: Scene, next: Scene, list: WordList) -> Bool {
  is_safe = next.outcome != :caught
  is_seen = any reader in scene.proofreaders { reader.has_in_sight(scene.board, next.spot) }
  is_calm = every i, reader in scene.proofreaders {
    next.proofreaders.get(i) is some(later) and later.suspicions == reader.suspicions
  }

  match self {
    :unseen => is_safe
      and is_calm
      and not next.is_in_a_word(list)
      and (not is_seen or next.outcome == :escaped)
    :hidden(word) => is_safe and is_calm and next.word(list) == some(word)
    :suspicious(word, before) => is_safe
      and not is_calm
      and next.word(list) == some(word)
      and before != word
      and any reader in scene.proofreaders {
        reader.has_in_sight(scene.board, next.spot) and reader.memory.get(next.spot) == some(before)
      }
    :caught => not is_safe and is_seen and not next.is_in_a_word(list)
  }
}

// Returns none if the move can't be made. It tries the move by the real rules, so that a mark can't
// disagree with them.
pub fn mark_for(scene: Scene, move: Move, list: WordList) -> Mark? {
  claim (result is not none) == scene.allows(move)
  claim if result is some(mark) {
    scene.after(move, list) is some(next) and mark.is_true_of(scene, next, list)
  }

  next = try scene.after(move, list)
  if next.outcome is :caught { return Mark.caught }
  word = next.word(list) else return Mark.unseen
  for i, reader in scene.proofreaders {
    if next.proofreaders[i].suspicions > reader.suspicions {
      // The claims say nothing of a call that panics, so this shows that the next line can't.
      prove reader.memory.has(next.spot)
      before = reader.memory.get(next.spot) else panic("suspicion needs a remembered word")
      return Mark.suspicious(word, before)
    }
  }

  Mark.hidden(word)
}

pub table symbol(mark: Mark) -> Char {
  :unseen           => '+'
  :hidden(_)        => '*'
  :suspicious(_, _) => '?'
  :caught           => 'x'
}
