// Presses w as a player would, and goes only by what the screen shows.
import ./city { Street }
import ./drawings { drawn }
import ./player { Player, turn_on }
import ./sample_games { game_on, game_partway_along, seeded_game }

const refusal = "It isn't safe to wait here."

// Returns the symbol after that label in the row of five marks.
fn mark_on(screen: Str, label: Str) -> Text? {
  row = screen.split('\n').list()[21].words().list()
  "{row[(try row.find(label)) + 1]}"
}

test "w or W waits ten turns if no mark changes, and each is taken back at once" {
  var player = Player.on_street(seeded_game(11))
  expect player.turns_after("wWz\x7f") == [10, 20, 10, 0]
}

test "single waits around a w still go back one at a time" {
  var player = Player.on_street(seeded_game(11))
  expect player.turns_after("  w.zzzz") == [1, 2, 12, 13, 12, 2, 1, 0]
}

test "w stops at each change while she hides, and takes no turn at the gate" {
  var player = Player.on_street(seeded_game(11))
  hidden = player.press("kllljklllljljkllljljkklllll")
  expect turn_on(hidden) == 27 and hidden.contains("hidden in FLAG")
  expect mark_on(hidden, "←") == "x" and mark_on(hidden, "→") == "x"
  var by_space = copy player
  first = player.press("w")
  expect turn_on(first) == 30 and mark_on(first, "←") == "+" and mark_on(first, "→") == "x"
  second = player.press("w")
  expect turn_on(second) == 31 and mark_on(second, "←") == "+" and mark_on(second, "→") == "+"
  expect second == by_space.press("    ")
  at_gate = player.press("lllll")
  expect turn_on(at_gate) == 36 and at_gate.contains("You slip through the gate.")
  expect player.press("w") == at_gate
}

test "w stops when a step stops being safe" {
  var player = Player.on_street(seeded_game(11))
  before = player.press("kk" + "l".repeat(13))
  waited = player.press("w")
  expect turn_on(before) == 15 and mark_on(before, "→") != "x"
  expect turn_on(waited) == 19 and mark_on(waited, "→") == "x"
  expect player.press("z") == before
}

test "w stops short of a capture and is then refused, though space isn't" {
  var player = Player.on_street(seeded_game(11))
  expect turn_on(player.press("kk" + "l".repeat(15))) == 17
  waited = player.press("w")
  expect turn_on(waited) == 18 and mark_on(waited, "wait") == "x" and not waited.contains("Caught")
  refused = player.press("w")
  expect turn_on(refused) == 18 and refused.contains(refusal)
  caught = player.press(" ")
  expect turn_on(caught) == 19 and caught.contains("Caught and deleted!")
  expect player.press("w") == caught
  expect player.turns_after("zz") == [18, 17]
}

test "z after a refused w takes back the one before it, and the message goes" {
  var player = Player.on_street(seeded_game(3))
  before = player.press("hhhhkhhhkkhh")
  waited = player.press("w")
  expect turn_on(before) == 12 and turn_on(waited) == 17
  expect mark_on(waited, "←") == "x" and mark_on(waited, "wait") == "x"
  refused = player.press("w")
  expect turn_on(refused) == 17 and refused.contains(refusal)
  expect player.press("z") == before and not before.contains(refusal)
}

test "however often w is pressed, it stops short of making him suspicious" {
  // He reads CAT and walks away, and behind his back she turns it into COT.
  var player = Player.on_street(game_on(drawn(["@O#......", "C.T.----<"])))
  expect player.press("lj     o").contains("hidden in COT")
  var by_space = copy player
  var first = by_space.press("")
  while not first.contains("wait  ? COT, was CAT") { first = by_space.press(" ") }
  screen = player.press("w".repeat(20))
  expect turn_on(screen) == turn_on(first) and screen.contains("wait  ? COT, was CAT")
  expect screen.contains(refusal) and player.app.game.scene.suspicions() == 0
  expect player.press(" ").contains("?¶?") and player.app.game.scene.suspicions() == 1
}

test "the refusal stays for just as long as That way is blocked does" {
  keys = each("p", "x", "?\r", "qn", "\r", "h", " ", "z", "r", "zz")
  var unsafe = Player.on_street(game_on(drawn(["@.....<"])))
  var blocked = Player.on_street(game_on(drawn(["@.....<"])))
  expect unsafe.press("llw").contains(refusal)
  expect blocked.press("llk").contains("That way is blocked.")
  expect unsafe.press(keys).contains(refusal)
    == blocked.press(keys).contains("That way is blocked.")
}

test "a w that's set aside by a restart comes back as one move" {
  var player = Player.on_street(game_on(drawn(["@."])))
  expect player.turns_after(".wwrwzzzzz") == [1, 11, 21, 0, 10, 0, 21, 11, 1, 0]
}

test "the ending counts every turn of a w, but not of one that was taken back" {
  var player = Player.on_street(game_on(drawn(["@$"])))
  expect player.press("wwz" + "l\r".repeat(5) + "wl").contains("after 26 turns")
}

test "w does nothing on the help, or at the question on quitting" {
  var player = Player.on_street(game_on(drawn(["@."])))
  expect turn_on(player.press(each("?w\r", "qwn"))) == 0
}

fn five_marks(screen: Str) -> List<Text?> {
  ["←", "↑", "↓", "→", "wait"].map(label => mark_on(screen, label))
}

// This is the slow model: what a player would do with the space bar, watching the row of marks.
fn wait_by_hand(edit player: Player) -> Text {
  at_first = five_marks(player.press(""))
  var screen = ""
  for _ in 0..10 {
    screen = player.press(" ")
    if five_marks(screen) != at_first { break }
  }

  screen
}

test "wherever she strays on a real street, w does what a watchful player does with space" (
  seed: u8,
  street: Street,
  progress: u8,
  strays: [u8; 6],
) {
  set_time_limit(120s)
  var player = Player.on_street(game_partway_along(street, seed, progress))
  keys = "hjklaeiow"
  for stray in strays {
    before = player.press("{Char(keys[stray % keys.size])}")
    if player.app.game.is_won() { return }
    var by_key = copy player, by_hand = copy player
    screen = by_key.press("w")
    if mark_on(before, "wait") is some("x" | "?") {
      expect screen.contains(refusal) and by_key.app.game.scene == player.app.game.scene
    } else {
      expect screen == wait_by_hand(edit by_hand)
        and by_key.app.game.scene == by_hand.app.game.scene
    }

    expect by_key.app.game.tally == player.app.game.tally
      and by_key.app.game.scene.outcome == player.app.game.scene.outcome
    expect by_key.app.game.scene.suspicions() == player.app.game.scene.suspicions()
  }
}
