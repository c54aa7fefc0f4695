// One street as it stands, and the rules of a turn. This module knows nothing about the screen.
import ./grid { Board, Direction, Spot }
import ./hiding
import ./words { Word, WordList }

pub type Move = step(Direction) | wait

// Why a move can't be made. A refused move doesn't take a turn.
pub type Refusal = blocked

pub type Scene { pub readonly board: Board, pub readonly spot: Spot, pub readonly turns: Int = 0 }

pub fn Scene.new(take board: Board, start: Spot) -> Scene { Scene { board, spot: start } }

// Returns the word that she's hiding in.
pub fn Scene.word(self, list: WordList) -> Word? { hiding.word_at(@board, @spot, :a, list) }

pub fn Scene.play(edit self, move: Move) {
  match move {
    :step(direction) => @step(direction)
    :wait => {}
  }

  @turns += 1
}

fn Scene.step(edit self, direction: Direction) {
  next = @spot.toward(direction)
  match @board.at(next) {
    :pavement => {}
    :wall | :fixed(_) => fail Refusal.blocked
    :loose(_) => if not @board.push(next, direction) { fail Refusal.blocked }
  }

  @spot = next
}
