// Finds a way down a street by following its chain, and waiting in each hiding place until the
// coast is clear. It can miss a way that exists, which only means that the street isn't used.
import ./chain { Chain }
import ./grid { Board, Direction, Spot }
import ./scene { Move, Scene }
import ./words { Vowel, WordList }

// A player shouldn't have to wait much longer than a proofreader takes to walk his beat and back.
const longest_wait = 20

// The steps from one hiding place to the next, and the disguise that she needs there. The last leg
// ends at the gate.
pub data Leg { steps: List<Move>, vowel: Vowel? }

// Returns none if letters block the way. This leaves out the proofreaders, so that the same legs
// serve wherever they're posted.
pub fn legs_of(chain: Chain) -> List<Leg>? {
  var board = copy chain.board, here = chain.start, steps = List<Move>(), legs = List<Leg>()
  for stop in chain.stops {
    if stop is :hide(place) and place.push is some(push) {
      steps += try path(board, here, push.from)
      here = push.from
      for _ in 0..push.steps {
        here = here.toward(push.direction)
        if not board.push(here, push.direction) { return none }
        steps.push(:step(push.direction))
      }
    }

    steps += try path(board, here, stop.spot())
    here = stop.spot()
    match stop {
      :cage(spot) => board.put(spot, :pavement)
      :hide(place) => legs.push(Leg { steps: replace(edit steps, []), vowel: place.vowel })
      :gate(_) => legs.push(Leg { steps: replace(edit steps, []), vowel: none })
    }
  }

  legs
}

// Returns a shortest walk over pavement. The search starts from `to`, so that each cell that it
// reaches learns which way to go.
fn path(board: Board, from: Spot, to: Spot) -> List<Move>? {
  var toward_goal = Map<Spot, Direction>(), queue = Deque<Spot>()
  queue.push_back(to)
  while from != to and not toward_goal.has(from) {
    reached = try queue.pop_front()
    for direction in Direction.all {
      next = reached.toward(direction)
      if board.at(next) is :pavement and not toward_goal.has(next) {
        toward_goal[next] = direction.opposite()
        queue.push_back(next)
      }
    }
  }

  var moves = List<Move>(), here = from
  while here != to {
    direction = toward_goal.get(here) else panic("the search left a trail to the goal")
    moves.push(:step(direction))
    here = here.toward(direction)
  }

  moves
}

// `end` is the scene after all of the moves.
pub data Plan { moves: List<Move>, end: Scene }

// Returns moves that follow the legs without her being caught or suspected.
pub fn find(start: Scene, legs: [Leg], list: WordList) -> Plan? {
  var plan = Plan { moves: [], end: start }
  for leg in legs {
    rest = try cross(plan.end, leg, list)
    plan = Plan { moves: plan.moves + rest.moves, end: rest.end }
  }

  plan
}

// Sets out as soon as it's safe, and changes disguise either before leaving or on arrival.
fn cross(start: Scene, leg: Leg, list: WordList) -> Plan? {
  var ways: List<List<Move>> = [leg.steps]
  if leg.vowel is some(vowel) and vowel != start.worn {
    ways = [[Move.wear(vowel)] + leg.steps, leg.steps + [Move.wear(vowel)]]
  }

  var waiting = start
  for waits in 0..=longest_wait {
    for way in ways {
      if unnoticed_after(waiting, way, list) is some(end) {
        return Plan { moves: List.filled(waits, Move.wait) + way, end }
      }
    }

    waiting = try unnoticed_after(waiting, [:wait], list)
  }

  none
}

// Returns the scene after all of the moves, or none if one of them is refused.
pub spec fn played(start: Scene, moves: [Move], list: WordList) -> Scene? {
  last = moves.last() else return start
  (try played(start, moves[..moves.size - 1], list)).after(last, list)
}

// Says whether each move is accepted, and leaves her uncaught with nobody suspicious.
spec fn goes_unnoticed(start: Scene, moves: [Move], list: WordList) -> Bool {
  every turn in 1..=moves.size {
    played(start, moves[..turn], list) is some(scene)
      and scene.outcome != :caught
      and every reader in scene.proofreaders { reader.suspicions == 0 }
  }
}

// Says whether the moves take her through the gate, unnoticed all the way.
pub spec fn wins(start: Scene, moves: [Move], list: WordList) -> Bool {
  start.outcome == :at_large
    and goes_unnoticed(start, moves, list)
    and played(start, moves, list) is some(end)
    and end.outcome == :escaped
}

// Returns none if a move is refused, or she's caught or suspected.
pub fn unnoticed_after(start: Scene, moves: [Move], list: WordList) -> Scene? {
  claim (result is not none) == goes_unnoticed(start, moves, list)
  claim if result is not none { identical(result, played(start, moves, list)) }

  var current = copy start
  for turn, move in moves {
    // Playing one scene in place gives what `after` gives, copy by copy.
    invariant played(start, moves[..turn], list) is some(so_far) and identical(so_far, current)
    invariant goes_unnoticed(start, moves[..turn], list)

    prove identical(played(start, moves[..turn + 1], list), current.after(move, list))
    current.play(move, list) catch _ { return none }
    if current.outcome is :caught or current.suspicions() > 0 { return none }
  }

  current
}
