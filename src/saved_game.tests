import codec
import ./scene { Move }

// She has restarted once, and her last move was refused.
fn game_under_way(words: Str = "cat, hat,pan boat") -> SavedGame {
  var game = Game.new(WordList.parse(words), [3]) catch _ { panic("it wasn't built") }
  game.play(:wait)
  game.restart_street()
  game.play(:wait)
  game.play(:wear(:u))
  SavedGame { game, is_users_list: true }
}

test "a game reads back as it was saved" {
  saved = SavedGame {
    ..game_under_way(),
    is_users_list: each(false, true),
    shows_hints: each(false, true),
  }

  expect saved.game.list.left_out == 1 and decode(encode(saved)) == saved
}

test "a file that the first version saved still opens" {
  hex = "4120566f77656c206174204c617267653a20612073617665642067616d650a86150d55177e4a4e85"
    + "e9ec3df60001018534071d565b72997da9e661c08ec5c0cc01c0709a83ff0970678a830000006161"
    + "c08ec5034c434154204841542050414e2033941234"
  expect decode(codec.from_hex(hex) else panic("it isn't hex")) == game_under_way()
}

test "any list reads back from its words" (text: List<u8>) {
  list = WordList.parse(concat([text, " dog, Cat sun it bed boat"]))
  expect WordList.restored(list.spelled_out(), list.left_out) == list
}

test "an empty file and a word list are told from a damaged game" {
  expect decode("") fails Unusable.empty
  expect decode(each("cat", "cat hat pan ".repeat(10)[..])) fails Unusable.not_a_game
}

test "a save that's cut at any length, or has grown, is refused" {
  whole = encode(game_under_way())
  for size in 1..whole.size { expect decode(whole[..size]) fails Unusable.damaged }
  expect decode(whole + [0]) fails Unusable.damaged
}

test "a save with any one byte changed to any other is refused" {
  whole = encode(game_under_way())
  for at in 0..whole.size {
    expected: Unusable = if at < first_line.size { :not_a_game } else { :damaged }
    for flipped in 1..=255 {
      var changed = copy whole
      changed[at] ^= u8(flipped)
      _ = decode(changed) catch problem {
        expect problem == expected
        continue
      }

      panic("byte {at} was changed unnoticed")
    }
  }
}

test "a record that no game could have saved is refused, even with the right checksum" {
  record = unsealed(encode(game_under_way()))
  progress = Progress { ..record.progress, moves: [Move.wear(:u)] }
  forged = each(Record { ..record, progress }, Record { ..record, words: copy "dog".bytes })
  expect decode(sealed(forged)) fails Unusable.damaged
}
