// Spots a dull street: one that she could cross without ever hiding, just by keeping out of sight.
import ./grid { Direction, Spot }
import ./scene { Scene }

// Nobody would call a street easy if it took longer than this.
const turns_to_try = 200

// Follows every cell that she could be on, turn by turn. To keep that cheap, it lets her walk
// through loose letters and proofreaders, and skip the cage. It misses a way that only opens once
// she has pushed a letter onto someone's beat.
pub fn can_pass_unseen(start: Scene) -> Bool {
  var readers = copy start.proofreaders, reached = Set.of([start.spot])
  for _ in 0..turns_to_try {
    var in_reach = copy reached
    for spot in reached {
      for direction in Direction.all {
        next = spot.toward(direction)
        match start.board.at(next) {
          :gate => return true
          :pavement | :loose(_) | :cage(_) => { in_reach.add(next) }
          :wall | :fixed(_) => {}
        }
      }
    }

    in_reach.retain(spot => not readers.any(reader => reader.sees(start.board, spot)))
    reached = in_reach
    for edit reader in readers { reader.take_turn(start.board, start.spot, none) }
  }

  false
}
