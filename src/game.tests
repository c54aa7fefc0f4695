import random
import ./drawings { drawn }
import ./grid { Direction }
import ./sample_games { game_on, seeded_game }

fn Game.solve_street(edit self) {
  for move in copy @level().solution { @play(move) }
}

// Follows the solution, and stops for good at the first cell where that gets her caught.
fn Game.get_caught(edit self) {
  for move in copy @level().solution {
    var idle = copy self
    for _ in 0..20 { idle.play(:wait) }
    if idle.scene.outcome is :caught {
      self = idle
      return
    }

    @play(move)
  }
}

test "the six streets free the four vowels, and win the game" {
  var game = seeded_game(1), turns = 0
  for street in Street.all {
    expect game.street == street and not game.is_won()
    game.solve_street()
    turns += game.level().solution.size
    game.enter_next_street()
  }

  expect game.is_won() and game.scene.freed == [:e, :i, :o, :u]
  expect game.tally == Tally { turns }
}

test "she can't move on early, or go back into a street that she has finished" {
  var game = seeded_game(1)
  game.enter_next_street()
  expect game.street == :preface
  game.solve_street()
  game.take_back()
  game.restart_street()
  expect game.scene.outcome == :escaped
}

test "a capture can be taken back or the street restarted, but it stays in the tally" {
  var game = seeded_game(1)
  game.get_caught()
  expect game.scene.outcome == :caught and game.tally.catches == 1
  game.take_back()
  expect game.scene.outcome == :at_large and game.tally.catches == 1
  game.restart_street()
  expect game.scene == game.level().start and game.tally.catches == 1
}

test "taking back each move restores the street as it was" (moves: List<Move>) {
  set_time_limit(120s)
  var game = seeded_game(1), past = List<Scene>()
  for move in moves {
    before = copy game.scene
    game.play(move)
    if game.refusal is none { past.push(before) } else { expect game.scene == before }
  }

  while game.scene.outcome is not :escaped and past.pop() is some(before) {
    game.take_back()
    expect game.scene == before
  }
}

// A push, a cage, suspicion, capture and the gate are all within a few moves of her.
fn eventful_game() -> Game { game_on(drawn(["$Os..", "C@T.<", "....."])) }

test "whatever she does, taking back goes through every scene that she has had on this street" (
  seed: u32,
) {
  moves: List<Move> = [:wait, :wear(:a), :wear(:o)] + Direction.all.map(way => Move.step(way))
  var game = eventful_game(), past = List<Scene>(), catches = 0, rng = random.new(seed)
  for _ in 0..200 {
    before = copy game.scene
    is_open = before.outcome is not :escaped
    match rng.below(11) {
      0 => {
        game.restart_street()
        if is_open and before.turns > 0 { past.push(before) }
        expect game.scene == if is_open { game.level().start } else { before }
      }
      1..=3 => {
        game.take_back()
        expect game.scene == if is_open { past.pop() else before } else { before }
      }
      4 => {
        game.enter_next_street()
        if not is_open { past.clear() }
      }
      5 => {
        game.wait_for_a_change()
        if game.scene != before { past.push(before) }
      }
      else => {
        game.play(moves[rng.below(moves.size)])
        if game.scene != before {
          past.push(before)
          if game.scene.outcome is :caught { catches += 1 }
        }
      }
    }

    expect game.tally.catches == catches
  }
}

test "a city that's given a game's progress is that game, whatever she has done" (seed: u32) {
  moves: List<Move> = [:wait, :wear(:a), :wear(:o)] + Direction.all.map(way => Move.step(way))
  var game = eventful_game(), rng = random.new(seed)
  for _ in 0..200 {
    match rng.below(11) {
      0 => game.restart_street()
      1 => game.take_back()
      2 => game.enter_next_street()
      3 => game.wait_for_a_change()
      else => game.play(moves[rng.below(moves.size)])
    }

    expect eventful_game().with_progress(game.progress()) == game
  }
}

test "progress with a move that can't be made is refused, even one that a restart set aside" {
  game = eventful_game()
  actions: List<Action> = [:single(:wear(:u))]
  expect game.with_progress(Progress { ..game.progress(), actions }) is none
  expect game.with_progress(Progress { ..game.progress(), abandoned: [Frozen.of(actions)] }) is none
}

test "progress with a long wait that goes on past her capture is refused" {
  game = eventful_game()
  actions: List<Action> = [:single(:step(:down)), :long_wait(10)]
  expect game.with_progress(Progress { ..game.progress(), actions: copy actions[..1] }) is not none
  expect game.with_progress(Progress { ..game.progress(), actions }) is none
}

test "each turn of a long wait counts in the tally" {
  var game = game_on(drawn(["@$"]))
  game.wait_for_a_change()
  game.play(:step(:right))
  expect game.tally == Tally { turns: 11 }
}
