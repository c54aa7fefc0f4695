// Proves that taking back a move or a restart restores the game as it stood before it.
part of game

// Says whether two games have the same scene of the same city, and the same things to take back.
spec fn Game.stands_as(self, other: Game) -> Bool {
  identical(@levels, other.levels)
    and identical(@list, other.list)
    and @street == other.street
    and identical(@scene, other.scene)
    and @actions == other.actions
    and @abandoned == other.abandoned
}

// In each of these, she may have come back to `later` by taking back whatever she did next, so they
// hold however far back she goes.
pub fn a_move_is_taken_back(game: Game, move: Move, later: Game) -> ProofOnly<Bool> {
  claim result

  var moved = copy game, undone = copy later
  moved.play(move)
  undone.take_back()
  proof_only(
    if game.scene.allows(move) and moved.scene.outcome != :escaped and later.stands_as(moved) {
      undone.stands_as(game)
    } else {
      true
    }
  )
}

pub fn a_long_wait_is_taken_back(game: Game, later: Game) -> ProofOnly<Bool> {
  claim result

  var waited = copy game, undone = copy later
  waited.wait_for_a_change()
  undone.take_back()
  proof_only(
    if waiting.is_safe_to_wait(game.scene, game.list) and later.stands_as(waited) {
      undone.stands_as(game)
    } else {
      true
    }
  )
}

pub fn a_restart_is_taken_back(game: Game, later: Game) -> ProofOnly<Bool> {
  claim result

  var restarted = copy game, undone = copy later
  restarted.restart_street()
  undone.take_back()
  proof_only(
    if not game.actions.is_empty()
        and restarted.scene.outcome != :escaped
        and later.stands_as(restarted) {
      undone.stands_as(game)
    } else {
      true
    }
  )
}
