// Waiting until something changes, which stands in for several single waits.
import ./marks
import ./scene { Move, Scene }
import ./words { WordList }

const most_turns = 10

pub type Turns = Int where 1 <= it <= most_turns

// `end` is the scene after the last of the turns.
pub data LongWait { turns: Turns, end: Scene }

// A change in the mark of any of these ends the wait.
const watched_moves: [Move] = [:step(:left), :step(:up), :step(:down), :step(:right), :wait]

// Returns none if it isn't safe to wait, or the street is over. Only the first turn has to be
// checked, since the wait ends as soon as its own mark changes.
pub fn until_a_change(start: Scene, list: WordList) -> LongWait? {
  if marks.mark_for(start, :wait, list) is not some(:unseen | :hidden(_)) { return none }
  at_first = symbols(start, list)
  var current = copy start, turns = 0
  loop {
    current = current.after(:wait, list) else panic("a wait that has a mark can be made")
    turns += 1
    if turns == most_turns or symbols(current, list) != at_first {
      return LongWait { turns, end: current }
    }
  }
}

// A move that can't be made has no mark, and so no symbol.
fn symbols(current: Scene, list: WordList) -> List<Char?> {
  watched_moves.map(move => marks.mark_for(current, move, list).map(mark => marks.symbol(mark)))
}
