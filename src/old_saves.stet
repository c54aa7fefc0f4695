// Reads the progress that earlier versions saved.
part of game

pub Progress is Bytes {
  version = 2
  fn upgrade(take old: ProgressV1) -> Progress {
    Progress {
      street: old.street,
      actions: one_by_one(old.moves),
      abandoned: old.abandoned.map(moves => Frozen.of(one_by_one(moves.value))),
      refusal: old.refusal,
      tally: old.tally,
    }
  }
}

// This is what was saved before one key could take several turns.
data ProgressV1 {
  street: Street,
  moves: List<Move>,
  abandoned: List<Frozen<List<Move>>>,
  refusal: Refusal?,
  tally: Tally,
}

pub ProgressV1 is Bytes

fn one_by_one(moves: [Move]) -> List<Action> { moves.map(move => Action.single(move)) }
