// A whole game: the six streets in order, taking back moves and restarts, and the final tally.
import ./city { Level, Street }
import ./plan
import ./scene { Move, Refusal, Scene }
import ./words { WordList }

// `turns` and `suspicions` cover the streets that she has finished, as she finally played them.
pub data Tally { turns: Int = 0, suspicions: Int = 0, catches: Int = 0 }

pub type Game {
  pub readonly list: Frozen<WordList>,
  pub readonly seed: Int,
  pub readonly street: Street = :preface,
  pub readonly scene: Scene,
  pub readonly tally: Tally = Tally {},
  // Why her last move was refused, if it was.
  pub readonly refusal: Refusal? = none,
  // The view copies the game at each key, so what's large is frozen.
  levels: Frozen<List<Level>>,
  // Taking a move back replays the others, which keeps a long street cheap to remember.
  moves: List<Move> = [],
  // The moves that each restart of this street set aside, with the latest restart's last.
  abandoned: List<Frozen<List<Move>>> = [],
}
  // The streets and the words stay as they were when each street was checked.
  claim every method {
    identical(@levels, old @levels) and identical(@list, old @list)
  }

// All the streets are built now, so that a word list can't let the player down halfway through.
// The game has the first of `seeds` from which they can be.
pub fn Game.new(take list: WordList, seeds: [Int]) -> Game {
  claim if succeeds {
    every level in result.levels { plan.wins(level.start, level.solution, result.list) }
  }

  claim if succeeds { identical(result.scene, result.level().start) }

  for seed in seeds {
    levels = Street.all.map(street => city.build(street, list, seed)) catch _ { continue }
    return Game.of_levels(levels, list, seed)
  }

  fail city.Unbuildable {}
}

// `levels` has one for each street.
pub fn Game.of_levels(take levels: List<Level>, take list: WordList, seed: Int) -> Game {
  require levels.size == Street.all.size

  Game { list: Frozen.of(list), seed, scene: levels[0].start, levels: Frozen.of(levels) }
}

pub fn Game.level(self) -> read Level { @levels[Int(@street)] }

pub fn Game.is_won(self) -> Bool { @scene.outcome is :escaped and @next_street() is none }

pub fn Game.next_street(self) -> Street? { Street.all.get(Int(@street) + 1) }

pub fn Game.play(edit self, move: Move) {
  // A mark and a street's solution are both judged by `after`, so this ties them to the game.
  claim identical(@scene, (old @scene).after(move, @list) else old @scene)

  @scene.play(move, @list) catch refusal {
    @refusal = refusal
    return
  }

  @refusal = none
  @moves.push(move)
  match @scene.outcome {
    :at_large => {}
    :caught => @tally.catches += 1
    :escaped => {
      @tally.turns += @scene.turns
      @tally.suspicions += @scene.suspicions()
    }
  }
}

// Takes back her latest move or restart. A street that she has finished is already in the tally,
// so it stays finished.
pub fn Game.take_back(edit self) {
  if @scene.outcome is :escaped { return }
  if @moves.pop() is none {
    earlier = @abandoned.pop() else return
    @moves = earlier.value
  }

  @replay()
}

pub fn Game.restart_street(edit self) {
  // However she has spoiled a street, she can get back to the one that can be won.
  claim @street == old @street
  claim if old @scene.outcome != :escaped { identical(@scene, @level().start) }

  if @scene.outcome is :escaped or @moves.is_empty() { return }
  @abandoned.push(Frozen.of(replace(edit @moves, [])))
  @replay()
}

pub fn Game.enter_next_street(edit self) {
  claim if old @scene.outcome == :escaped and old @street != :margin {
    Int(@street) == Int(old @street) + 1 and identical(@scene, @level().start)
  } else {
    identical(self, old self)
  }

  if @scene.outcome is not :escaped { return }
  @street = @next_street() else return
  @moves.clear()
  @abandoned.clear()
  @replay()
}

fn Game.replay(edit self) {
  var current = copy @level().start
  for move in @moves {
    current.play(move, @list) catch _ { panic("this move was accepted before") }
  }

  @scene = current
  @refusal = none
}
