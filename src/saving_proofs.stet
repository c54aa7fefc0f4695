// Proves that a game's progress is all that it takes to carry it on in the same city.
part of game

// `fresh` is any game in the same city, such as the one that its seed and words have built again.
pub proof fn progress_restores_a_game(game: Game, fresh: Game) {
  require identical(fresh.levels, game.levels),
    identical(fresh.list, game.list),
    fresh.seed == game.seed

  claim fresh.with_progress(game.progress()) is some(restored) and identical(restored, game)
}

// No later actions can make up for one that was refused.
proof fn a_refusal_is_final(start: Scene, actions: [Action], count: Int, list: WordList) {
  require 0 <= count <= actions.size, performed(start, actions[..count], list) is none

  claim performed(start, actions, list) is none

  if count < actions.size {
    a_refusal_is_final(start, actions[..actions.size - 1], count, list)
  }
}

proof fn a_refused_wait_is_final(start: Scene, count: Int, turns: Int, list: WordList) {
  require 0 <= count <= turns

  claim if waiting.after_waits(start, count, list) is none {
    waiting.after_waits(start, turns, list) is none
  }

  if count < turns { a_refused_wait_is_final(start, count, turns - 1, list) }
}
