// The streets of the city, and how each is built: first a chain of hiding places, and then as many
// proofreaders as it calls for, each posted only where she can still get by.
import random { Rng }
import ./chain { Cast, Chain }
import ./grid { Board, Direction, Spot }
import ./plan { Leg }
import ./proofreader { Beat, Proofreader }
import ./route { CornerCount, Route }
import ./scene { Move, Scene }
import ./sneaking
import ./words { Vowel, WordList }

const tries_per_street = 1000
const tries_per_proofreader = 40
const shortest_beat = 4
const longest_beat = 9

pub table Street | title: Str | captive: Vowel? | corners: CornerCount | proofreaders: Int
    | loose_every: Int? {
  preface | "Preface Lane"  | none | 4  | 1 | none
  errata  | "Errata Row"    | :e   | 6  | 2 | 4
  italic  | "Italic Alley"  | :i   | 7  | 3 | 3
  octavo  | "Octavo Walk"   | :o   | 9  | 4 | 3
  uncial  | "Uncial Street" | :u   | 11 | 5 | 3
  margin  | "The Margin"    | none | 12 | 6 | 2
}

// A street as she first finds it, with moves that win it and the letters that a hint pencils in.
pub data Level { start: Scene, solution: List<Move>, hints: Map<Spot, u8> = Map() }

pub data Unbuildable {}

pub fn build(street: Street, list: WordList, seed: Int) -> Level {
  claim if succeeds { plan.wins(result.start, result.solution, list) }

  var rng = random.stream(seed, Int(street))
  for _ in 0..tries_per_street {
    level = try_to_build(street, list, edit rng) else continue
    if not is_won_by(level.start, level.solution, list) { panic("a plan didn't win its street") }
    return level
  }

  fail Unbuildable {}
}

fn is_won_by(start: Scene, moves: [Move], list: WordList) -> Bool {
  claim result == plan.wins(start, moves, list)

  start.outcome is :at_large
    and plan.unnoticed_after(start, moves, list) is some(end)
    and end.outcome is :escaped
}

fn try_to_build(street: Street, list: WordList, edit rng: Rng) -> Level? {
  freed = Street.all[..Int(street)].filter_map(earlier => earlier.captive)
  route = Route.new(street.corners, edit rng)
  chain =
    Chain.new(route, Cast { freed, captive: street.captive }, street.loose_every, list, rng.next())
  legs = try plan.legs_of(chain)
  var level = Level { start: Scene.new(chain.board, chain.start, freed), solution: [] }
  for section in 0..street.proofreaders {
    // Each guards his own section of the route.
    first = route.line.size * section / street.proofreaders
    end = route.line.size * (section + 1) / street.proofreaders
    level = try with_proofreader(level.start, route, (first, end), chain, legs, list, edit rng)
  }

  if sneaking.can_pass_unseen(level.start) {
    none
  } else {
    Level { ..level, hints: chain.missing_letters() }
  }
}

fn with_proofreader(
  start: Scene,
  route: Route,
  section: (Int, Int),
  chain: Chain,
  legs: [Leg],
  list: WordList,
  edit rng: Rng,
) -> Level? {
  for _ in 0..tries_per_proofreader {
    index = rng.between(section.0, section.1 - 1)
    beat = beat_through(
      route.spot_beside(index, edit rng),
      route.heading_at(index),
      spot => is_free(start, chain, spot),
    ) else continue
    var reader = Proofreader.new(beat), posted = copy start
    if watches(reader, start.board, start.spot) { continue }
    for _ in 0..rng.below(2 * beat.steps + 2) { reader.take_turn(start.board, start.spot, none) }
    posted.post(reader)
    found = plan.find(posted, legs, list) else continue

    // A proofreader who never sets eyes on her is only scenery.
    if found.end.proofreaders.all(met => not met.memory.is_empty()) {
      return Level { start: posted, solution: found.moves }
    }
  }

  none
}

// Beats don't cross each other, or any cell that she has to stop on.
fn is_free(start: Scene, chain: Chain, spot: Spot) -> Bool {
  start.board.at(spot) is :pavement
    and not chain.stops.any(stop => stop.spot() == spot)
    and not start.proofreaders.any(reader => reader.beat.covers(spot))
}

// Stretches a beat both ways from `middle`. Returns none if there's too little room.
fn beat_through(middle: Spot, heading: Direction, is_open: fn(Spot) -> Bool) -> Beat? {
  if not is_open(middle) { return none }
  var behind = 0, ahead = 0
  while behind < longest_beat / 2 and is_open(middle.toward(heading, -behind - 1)) { behind += 1 }
  while behind + ahead < longest_beat and is_open(middle.toward(heading, ahead + 1)) { ahead += 1 }
  if behind + ahead < shortest_beat { return none }
  Beat { start: middle.toward(heading, -behind), heading, steps: behind + ahead }
}

// Says whether he sees `spot` at any time on his way along his beat and back.
fn watches(reader: Proofreader, board: Board, spot: Spot) -> Bool {
  var walker = copy reader
  for _ in 0..2 * reader.beat.steps + 2 {
    if walker.sees(board, spot) { return true }
    walker.take_turn(board, spot, none)
  }

  false
}
