// Proves that a game's progress is all that it takes to carry it on in the same city.
part of game

// `fresh` is any game in the same city, such as the one that its seed and words have built again.
pub proof fn progress_restores_a_game(game: Game, fresh: Game) {
  require identical(fresh.levels, game.levels),
    identical(fresh.list, game.list),
    fresh.seed == game.seed

  claim fresh.with_progress(game.progress()) is some(restored) and identical(restored, game)
}
