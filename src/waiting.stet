// Waiting until something changes, which stands in for several single waits.
import ./marks
import ./scene { Move, Scene }
import ./words { WordList }

const most_turns = 10

pub type Turns = Int where 1 <= it <= most_turns

// `end` is the scene after the last of the turns.
pub data LongWait { turns: Turns, end: Scene }

// A change in the mark of any of these ends the wait.
const watched_moves: [Move] = [:step(:left), :step(:up), :step(:down), :step(:right), :wait]

// Returns none if it isn't safe to wait, or the street is over. Only the first turn has to be
// checked, since the wait ends as soon as its own mark changes.
pub fn until_a_change(start: Scene, list: WordList) -> LongWait? {
  claim (result is not none) == is_safe_to_wait(start, list)
  claim if result is some(wait) {
    identical(after_waits(start, wait.turns, list), some(wait.end)) and is_unharmed(wait.end, start)
  }

  // It ends at the first turn whose marks differ, or else at the tenth.
  claim if result is some(wait) {
    wait.turns <= 10
      and (wait.turns == 10 or not has_same_marks(wait.end, start, list))
      and every turn in 1..wait.turns {
        after_waits(start, turn, list) is some(earlier) and has_same_marks(earlier, start, list)
      }
  }

  if marks.mark_for(start, :wait, list) is not some(:unseen | :hidden(_)) { return none }
  at_first = symbols(start, list)
  var current = copy start, turns = 0
  loop {
    invariant 0 <= turns < most_turns
    invariant identical(after_waits(start, turns, list), some(current))
    invariant is_unharmed(current, start) and is_safe_to_wait(current, list)
    invariant every turn in 1..=turns {
      after_waits(start, turn, list) is some(earlier) and has_same_marks(earlier, start, list)
    }

    current = current.after(:wait, list) else panic("a wait that has a mark can be made")
    turns += 1
    if turns == most_turns or symbols(current, list) != at_first {
      return LongWait { turns, end: current }
    }
  }
}

// Returns the scene after that many single waits, or none if one of them is refused.
pub spec fn after_waits(start: Scene, turns: Int, list: WordList) -> Scene? {
  if turns <= 0 { return start }
  (try after_waits(start, turns - 1, list)).after(:wait, list)
}

pub spec fn is_safe_to_wait(current: Scene, list: WordList) -> Bool {
  marks.mark_for(current, :wait, list) is some(mark) and mark is not :caught | :suspicious(_, _)
}

// Says whether she's still at large, with nobody more suspicious than he was.
pub spec fn is_unharmed(later: Scene, start: Scene) -> Bool {
  later.outcome == :at_large
    and later.proofreaders.size == start.proofreaders.size
    and every i, reader in later.proofreaders {
      reader.suspicions == start.proofreaders[i].suspicions
    }
}

// This goes by the kinds of mark, and shares neither the list of moves nor the symbols.
spec fn has_same_marks(one: Scene, other: Scene, list: WordList) -> Bool {
  every move: Move {
    move is :wear(_) or match (marks.mark_for(one, move, list), marks.mark_for(other, move, list)) {
      (none, none) => true
      (some(:unseen), some(:unseen)) => true
      (some(:hidden(_)), some(:hidden(_))) => true
      (some(:suspicious(_, _)), some(:suspicious(_, _))) => true
      (some(:caught), some(:caught)) => true
      else => false
    }
  }
}

// A move that can't be made has no mark, and so no symbol.
fn symbols(current: Scene, list: WordList) -> List<Char?> {
  watched_moves.map(move => marks.mark_for(current, move, list).map(mark => marks.symbol(mark)))
}
