// A whole game: the six streets in order, taking back moves and restarts, and the final tally.
part old_saves, replay_proofs, undo_proofs, saving_proofs

import bytes { Bytes }
import ./city { Level, Street }
import ./plan
import ./scene { Move, Refusal, Scene }
import ./waiting
import ./words { WordList }

// `turns` and `suspicions` cover the streets that she has finished, as she finally played them.
pub data Tally { turns: Int = 0, suspicions: Int = 0, catches: Int = 0 }

// What one key did, and so what's taken back at once.
pub type Action = single(Move) | long_wait(waiting.Turns)

// All that she has done in a city. With its seed and its words, this is the whole of a game.
pub data Progress {
  street: Street,
  actions: List<Action>,
  abandoned: List<Frozen<List<Action>>>,
  refusal: Refusal?,
  tally: Tally,
}

pub Progress is Bytes {
  version = 2
  fn upgrade(take old: ProgressV1) -> Progress { old.upgraded() }
}

pub type Game {
  pub readonly list: Frozen<WordList>,
  pub readonly seed: Int,
  pub readonly street: Street = :preface,
  pub readonly scene: Scene,
  pub readonly tally: Tally = Tally {},
  // Why her last move was refused, if it was.
  pub readonly refusal: Refusal? = none,
  // The view copies the game at each key, so what's large is frozen.
  levels: Frozen<List<Level>>,
  // Taking a move back replays the others, which keeps a long street cheap to remember.
  actions: List<Action> = [],
  // The actions that each restart of this street set aside, with the latest restart's last.
  abandoned: List<Frozen<List<Action>>> = [],
}
  // The scene is always what her moves have made of this street.
  claim @levels.size == Street.all.size
  claim identical(performed(@levels[Int(@street)].start, @actions, @list), some(@scene))

  // What a restart set aside can be played again.
  claim every earlier in @abandoned {
    performed(@levels[Int(@street)].start, earlier.value, @list) is not none
  }

  // The streets and the words stay as they were when each street was checked.
  claim every method {
    identical(@levels, old @levels) and identical(@list, old @list)
  }

// All the streets are built now, so that a word list can't let the player down halfway through.
// The game has the first of `seeds` from which they can be.
pub fn Game.new(take list: WordList, seeds: [Int]) -> Game {
  claim if succeeds {
    every level in result.levels { plan.wins(level.start, level.solution, result.list) }
  }

  claim if succeeds { identical(result.scene, result.level().start) }

  // The seed that she's shown is one of those that were asked for, and builds this city.
  claim if succeeds {
    seeds.has(result.seed) and every i, street in Street.all {
      identical(result.levels[i], city.build(street, result.list, result.seed))
    }
  }

  for seed in seeds {
    levels = Street.all.map(street => city.build(street, list, seed)) catch _ { continue }
    return Game.of_levels(levels, list, seed)
  }

  fail city.Unbuildable {}
}

// `levels` has one for each street.
pub fn Game.of_levels(take levels: List<Level>, take list: WordList, seed: Int) -> Game {
  require levels.size == Street.all.size

  Game { list: Frozen.of(list), seed, scene: levels[0].start, levels: Frozen.of(levels) }
}

pub fn Game.level(self) -> read Level { @levels[Int(@street)] }

pub fn Game.is_won(self) -> Bool { @scene.outcome is :escaped and @next_street() is none }

pub fn Game.next_street(self) -> Street? { Street.all.get(Int(@street) + 1) }

pub fn Game.play(edit self, move: Move) {
  // A mark and a street's solution are both judged by `after`, so this ties them to the game.
  claim identical(@scene, (old @scene).after(move, @list) else old @scene)

  @scene.play(move, @list) catch refusal {
    @refusal = refusal
    return
  }

  @refusal = none
  @actions.push(:single(move))
  match @scene.outcome {
    :at_large => {}
    :caught => @tally.catches += 1
    :escaped => {
      @tally.turns += @scene.turns
      @tally.suspicions += @scene.suspicions()
    }
  }
}

// Waits until a mark changes. Once the street is over, this is refused as any other wait is.
pub fn Game.wait_for_a_change(edit self) {
  claim identical(@scene, waiting.until_a_change(old @scene, @list)?.end else old @scene)

  // It's just that many single waits, and does her no harm.
  claim identical(
    waiting.after_waits(old @scene, @scene.turns - old @scene.turns, @list),
    some(@scene),
  )
  claim if old @scene.outcome == :at_large { waiting.is_unharmed(@scene, old @scene) }
  claim @tally == old @tally

  wait = waiting.until_a_change(@scene, @list) else {
    @refusal = if @scene.outcome is :at_large { :unsafe_to_wait } else { :over }
    return
  }

  @scene = wait.end
  @refusal = none
  @actions.push(:long_wait(wait.turns))
}

// Takes back her latest action or restart. A street that she has finished is already in the tally,
// so it stays finished.
pub fn Game.take_back(edit self) {
  claim @tally == old @tally

  if @scene.outcome is :escaped { return }
  if not @actions.is_empty() {
    @return_to(@actions[..@actions.size - 1])
  } else if @abandoned.pop() is some(earlier) {
    @return_to(earlier.value)
  }
}

pub fn Game.restart_street(edit self) {
  // However she has spoiled a street, she can get back to the one that can be won.
  claim @street == old @street and @tally == old @tally
  claim if old @scene.outcome != :escaped { identical(@scene, @level().start) }

  if @scene.outcome is :escaped or @actions.is_empty() { return }
  @abandoned.push(Frozen.of(@actions))
  @return_to([])
}

pub fn Game.enter_next_street(edit self) {
  claim if old @scene.outcome == :escaped and old @street != :margin {
    Int(@street) == Int(old @street) + 1 and identical(@scene, @level().start)
  } else {
    identical(self, old self)
  }

  if @scene.outcome is not :escaped { return }
  @street = @next_street() else return
  @scene = @levels[Int(@street)].start
  @actions.clear()
  @abandoned.clear()
  @refusal = none
}

pub fn Game.progress(self) -> Progress {
  Progress {
    street: @street,
    actions: @actions,
    abandoned: @abandoned,
    refusal: @refusal,
    tally: @tally,
  }
}

// Returns this city with that progress, or none if it has a move that can't be made here.
pub fn Game.with_progress(self, take progress: Progress) -> Game? {
  Progress { street, actions, abandoned, refusal, tally } = take progress
  start = @levels[Int(street)].start
  if abandoned.any(earlier => replayed(start, earlier.value, @list) is none) { return none }

  scene = try replayed(start, actions, @list)
  Game {
    list: @list,
    seed: @seed,
    levels: @levels,
    street,
    scene,
    actions,
    abandoned,
    refusal,
    tally,
  }
}

// Puts the street as it was after those actions.
fn Game.return_to(edit self, take actions: List<Action>) {
  @scene = replayed(@level().start, actions, @list) else panic("these moves were accepted before")
  @actions = actions
  @refusal = none
}

// Returns the scene after all of the actions, or none if a move in one of them is refused.
spec fn performed(start: Scene, actions: [Action], list: WordList) -> Scene? {
  last = actions.last() else return start
  last.result_on(try performed(start, actions[..actions.size - 1], list), list)
}

spec fn Action.result_on(self, before: Scene, list: WordList) -> Scene? {
  match self {
    :single(move) => before.after(move, list)
    :long_wait(turns) => waiting.after_waits(before, turns, list)
  }
}

// Returns none if one of the moves is refused.
fn replayed(start: Scene, actions: [Action], list: WordList) -> Scene? {
  claim identical(result, performed(start, actions, list))

  var current = copy start
  for done, action in actions {
    invariant performed(start, actions[..done], list) is some(so_far) and identical(so_far, current)

    action.replay_on(edit current, list) catch _ {
      proof a_refusal_is_final(start, actions, done + 1, list)
      return none
    }
  }

  current
}

fn Action.replay_on(self, edit current: Scene, list: WordList) {
  claim if succeeds {
    identical(@result_on(old current, list), some(current))
  } else {
    @result_on(old current, list) is none
  }

  match self {
    :single(move) => current.play(move, list)
    :long_wait(turns) => for done in 0..turns {
      invariant identical(waiting.after_waits(old current, done, list), some(current))

      proof a_refused_wait_is_final(old current, done + 1, turns, list)
      current.play(:wait, list)
    }
  }
}
