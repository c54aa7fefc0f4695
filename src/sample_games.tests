// Builds the games that tests start from.
import random { Rng }
import ./city { Level, Street }
import ./drawings { drawn, few_words }
import ./game { Game }
import ./grid { Spot }
import ./scene { Scene }
import ./words { WordList }

// This is the game that `--seed` gives, with the built-in words.
pub fn seeded_game(seed: Int) -> Game {
  Game.new(WordList.built_in(), [seed]) catch _ { panic("it wasn't built") }
}

// Each of this game's six streets begins as `start`.
pub fn game_on(
  start: Scene,
  take list: WordList = few_words(),
  seed: Int = 0,
  hints: Map<Spot, u8> = Map(),
) -> Game {
  Game.of_levels(Street.all.map(_ => Level { start, solution: [], hints }), list, seed)
}

// She has played `progress` 256ths of the way through a real street.
pub fn game_partway_along(street: Street, seed: Int, progress: u8) -> Game {
  list = WordList.built_in()
  level = city.build(street, list, seed)
  var game = game_on(level.start, list, hints: level.hints)
  for move in level.solution[..level.solution.size * progress / 256] { game.play(move) }
  game
}

// Strays on a real street seldom meet a cage, a gate or suspicion. This crowds them all together.
pub fn crowded_game(edit rng: Rng, hints: Map<Spot, u8> = Map()) -> Game {
  symbols = "..........TTTSSts#E$><^v"
  rows = List.filled_by(5, y => {
    List
      .filled_by(5, x => if (x, y) == (2, 2) {
        "@"
      } else {
        "{Char(symbols[rng.below(symbols.size)])}"
      })
      .join("")
  })

  start = drawn(rows.map(row => row[..]), freed: [:i])
  game_on(start, WordList.parse("at it as is ta ti sat sit set tat tit"), hints: hints)
}
