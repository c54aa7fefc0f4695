import codec
import ./game { Action }
import ./grid { Direction }
import ./sample_games { seeded_game }
import ./scene { Move }

// She has restarted once, and her last move was refused.
fn game_under_way(words: Str = "cat, hat,pan boat") -> SavedGame {
  var game = Game.new(WordList.parse(words), [3]) catch _ { panic("it wasn't built") }
  game.play(:wait)
  game.restart_street()
  game.play(:wait)
  game.play(:wear(:u))
  SavedGame { game, is_users_list: true }
}

test "a game reads back as it was saved" {
  saved = SavedGame {
    ..game_under_way(),
    is_users_list: each(false, true),
    shows_hints: each(false, true),
  }

  expect saved.game.list.left_out == 1 and decode(encode(saved)) == saved
}

test "a game has changed exactly when its save would have other bytes" {
  before = game_under_way()
  var after = SavedGame { ..before, shows_hints: each(false, true) }

  // The first is refused for the same reason as her last move, and the second for another.
  after.game.play(each(Move.wear(:u), :wear(:a), :wait))
  expect has_changed(before, after) == (encode(before) != encode(after))
}

test "a file that the first version saved still opens" {
  hex = "4120566f77656c206174204c617267653a20612073617665642067616d650a86150d55177e4a4e85"
    + "e9ec3df60001018534071d565b72997da9e661c08ec5c0cc01c0709a83ff0970678a830000006161"
    + "c08ec5034c434154204841542050414e2033941234"
  expect decode(codec.from_hex(hex) else panic("it isn't hex")) == game_under_way()
}

test "any list reads back from its words" (text: List<u8>) {
  list = WordList.parse(concat([text, " dog, Cat sun it bed boat"]))
  expect WordList.restored(list.spelled_out(), list.left_out) == list
}

test "an empty file and a word list are told from a damaged game" {
  expect decode("") fails Unusable.empty
  expect decode(each("cat", "cat hat pan ".repeat(10)[..])) fails Unusable.not_a_game
}

test "a save that's cut at any length, or has grown, is refused" {
  whole = encode(game_under_way())
  for size in 1..whole.size { expect decode(whole[..size]) fails Unusable.damaged }
  expect decode(whole + [0]) fails Unusable.damaged
}

test "a save with any one byte changed to any other is refused" {
  whole = encode(game_under_way())
  for at in 0..whole.size {
    expected: Unusable = if at < first_line.size { :not_a_game } else { :damaged }
    for flipped in 1..=255 {
      var changed = copy whole
      changed[at] ^= u8(flipped)
      _ = decode(changed) catch problem {
        expect problem == expected
        continue
      }

      panic("byte {at} was changed unnoticed")
    }
  }
}

test "a record that no game could have saved is refused, even with the right checksum" {
  record = unsealed(encode(game_under_way()))
  progress = Progress { ..record.progress, actions: [Action.single(:wear(:u))] }
  forged = each(Record { ..record, progress }, Record { ..record, words: copy "dog".bytes })
  expect decode(sealed(forged)) fails Unusable.damaged
}

// She has finished a street, and on the next one has restarted twice and then moved.
fn game_on_its_second_street() -> SavedGame {
  var game = Game.new(WordList.parse("cat cot"), [1]) catch _ { panic("it wasn't built") }
  for move in copy game.level().solution { game.play(move) }
  game.enter_next_street()
  for count in [1, 2, 3] {
    game.restart_street()
    for move in copy game.level().solution[..count] { game.play(move) }
  }

  SavedGame { game, is_users_list: true, shows_hints: true }
}

test "a file from before long waits keeps its street, its tally and all that could be taken back" {
  hex = "4120566f77656c206174204c617267653a20612073617665642067616d650a86150d55177e4a4e85"
    + "e9ec3df60100018534071d565b72997da9e663c14bddc0ac84c14bddc0ac84c14bddc0ac84e0c080"
    + "9883ff0970678a8300182e006261c14bddc0ac8462c14bddc0ac84c14bddc0ac8401484341542043"
    + "4f5420168d9313"
  expect decode(codec.from_hex(hex) else panic("it isn't hex")) == game_on_its_second_street()
}

test "long waits, and one that was refused, read back as they were saved" {
  var game = seeded_game(11)
  game.wait_for_a_change()
  game.restart_street()
  for way in [Direction.up, :up] + List.filled(15, Direction.right) { game.play(:step(way)) }
  for _ in 0..2 { game.wait_for_a_change() }
  expect game.scene.turns == 18 and game.refusal == :unsafe_to_wait
  expect decode(encode(SavedGame { game })) == SavedGame { game }
}
