// Reads the progress that earlier versions saved.
part of game

// This is what was saved before one key could take several turns.
data ProgressV1 {
  street: Street,
  moves: List<Move>,
  abandoned: List<Frozen<List<Move>>>,
  refusal: Refusal?,
  tally: Tally,
}

pub ProgressV1 is Bytes

fn ProgressV1.upgraded(take self) -> Progress {
  Progress {
    street: @street,
    actions: one_by_one(@moves),
    abandoned: @abandoned.map(moves => Frozen.of(one_by_one(moves.value))),
    refusal: @refusal,
    tally: @tally,
  }
}

fn one_by_one(moves: [Move]) -> List<Action> { moves.map(move => Action.single(move)) }
