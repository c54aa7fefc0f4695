// Presses w as a player would, and goes only by what the screen shows.
import extra/term_ui as ui
import ./app { App }
import ./city { Street }
import ./drawings { drawn }
import ./game { Game }
import ./sample_games { game_on, game_partway_along, seeded_game }
import ./view

const refusal = "It isn't safe to wait here."

fn on_street(take game: Game) -> App { App { game, page: :street } }

// Returns the screen once the keys have been typed.
fn press(edit app: App, keys: Str) -> Text {
  var session = ui.Session.new((80, 24))
  session.send_keys(keys)
  session.render((edit provider) => with ui.View = edit provider { view.show(edit app) }).text()
}

fn turn_on(screen: Str) -> Int? { (try screen.cut_text("turn ").1).cut(' ').0.to_int() }

// Returns the turn that's shown after each of the keys.
fn turns_after(edit app: App, keys: Str) -> List<Int?> {
  keys.char_list().map(key => turn_on(press(edit app, "{key}")))
}

// Returns the symbol after that label in the row of five marks.
fn mark_on(screen: Str, label: Str) -> Text? {
  row = screen.split('\n').list()[21].words().list()
  "{row[(try row.find(label)) + 1]}"
}

test "w or W waits ten turns if no mark changes, and each is taken back at once" {
  var app = on_street(seeded_game(11))
  expect turns_after(edit app, "wWz\x7f") == [10, 20, 10, 0]
}

test "Backspace takes a move back whether it's sent as 0x08 or 0x7f" {
  var app = on_street(seeded_game(11))
  start = press(edit app, "")
  expect turns_after(edit app, "ww \x08\x7f") == [10, 20, 21, 20, 10]
  expect press(edit app, "\x08") == start
  waited = press(edit app, "w")
  expect press(edit app, each("?\x08\r", "q\x08n")) == waited
}

test "single waits around a w still go back one at a time" {
  var app = on_street(seeded_game(11))
  expect turns_after(edit app, "  w.zzzz") == [1, 2, 12, 13, 12, 2, 1, 0]
}

test "w stops at each change while she hides, and takes no turn at the gate" {
  var app = on_street(seeded_game(11))
  hidden = press(edit app, "kllljklllljljkllljljkklllll")
  expect turn_on(hidden) == 27 and hidden.contains("hidden in FLAG")
  expect mark_on(hidden, "←") == "x" and mark_on(hidden, "→") == "x"
  var by_space = copy app
  first = press(edit app, "w")
  expect turn_on(first) == 30 and mark_on(first, "←") == "+" and mark_on(first, "→") == "x"
  second = press(edit app, "w")
  expect turn_on(second) == 31 and mark_on(second, "←") == "+" and mark_on(second, "→") == "+"
  expect second == press(edit by_space, "    ")
  at_gate = press(edit app, "lllll")
  expect turn_on(at_gate) == 36 and at_gate.contains("You slip through the gate.")
  expect press(edit app, "w") == at_gate
}

test "w stops when a step stops being safe" {
  var app = on_street(seeded_game(11))
  before = press(edit app, "kk" + "l".repeat(13))
  waited = press(edit app, "w")
  expect turn_on(before) == 15 and mark_on(before, "→") != "x"
  expect turn_on(waited) == 19 and mark_on(waited, "→") == "x"
  expect press(edit app, "z") == before
}

test "w stops short of a capture and is then refused, though space isn't" {
  var app = on_street(seeded_game(11))
  expect turn_on(press(edit app, "kk" + "l".repeat(15))) == 17
  waited = press(edit app, "w")
  expect turn_on(waited) == 18 and mark_on(waited, "wait") == "x" and not waited.contains("Caught")
  refused = press(edit app, "w")
  expect turn_on(refused) == 18 and refused.contains(refusal)
  caught = press(edit app, " ")
  expect turn_on(caught) == 19 and caught.contains("Caught and deleted!")
  expect press(edit app, "w") == caught
  expect turns_after(edit app, "zz") == [18, 17]
}

test "z after a refused w takes back the one before it, and the message goes" {
  var app = on_street(seeded_game(3))
  before = press(edit app, "hhhhkhhhkkhh")
  waited = press(edit app, "w")
  expect turn_on(before) == 12 and turn_on(waited) == 17
  expect mark_on(waited, "←") == "x" and mark_on(waited, "wait") == "x"
  refused = press(edit app, "w")
  expect turn_on(refused) == 17 and refused.contains(refusal)
  expect press(edit app, "z") == before and not before.contains(refusal)
}

test "however often w is pressed, it stops short of making him suspicious" {
  // He reads CAT and walks away, and behind his back she turns it into COT.
  var app = on_street(game_on(drawn(["@O#......", "C.T.----<"])))
  expect press(edit app, "lj     o").contains("hidden in COT")
  var by_space = copy app
  var first = press(edit by_space, "")
  while not first.contains("wait  ? COT, was CAT") { first = press(edit by_space, " ") }
  screen = press(edit app, "w".repeat(20))
  expect turn_on(screen) == turn_on(first) and screen.contains("wait  ? COT, was CAT")
  expect screen.contains(refusal) and app.game.scene.suspicions() == 0
  expect press(edit app, " ").contains("?¶?") and app.game.scene.suspicions() == 1
}

test "the refusal stays for just as long as That way is blocked does" {
  keys = each("p", "x", "?\r", "qn", "\r", "h", " ", "z", "r", "zz")
  var unsafe = on_street(game_on(drawn(["@.....<"])))
  var blocked = on_street(game_on(drawn(["@.....<"])))
  expect press(edit unsafe, "llw").contains(refusal)
  expect press(edit blocked, "llk").contains("That way is blocked.")
  expect press(edit unsafe, keys).contains(refusal)
    == press(edit blocked, keys).contains("That way is blocked.")
}

test "a w that's set aside by a restart comes back as one move" {
  var app = on_street(game_on(drawn(["@."])))
  expect turns_after(edit app, ".wwrwzzzzz") == [1, 11, 21, 0, 10, 0, 21, 11, 1, 0]
}

test "the ending counts every turn of a w, but not of one that was taken back" {
  var app = on_street(game_on(drawn(["@$"])))
  expect press(edit app, "wwz" + "l\r".repeat(5) + "wl").contains("after 26 turns")
}

test "w does nothing on the help, or at the question on quitting" {
  var app = on_street(game_on(drawn(["@."])))
  expect turn_on(press(edit app, each("?w\r", "qwn"))) == 0
}

fn five_marks(screen: Str) -> List<Text?> {
  ["←", "↑", "↓", "→", "wait"].map(label => mark_on(screen, label))
}

// This is the slow model: what a player would do with the space bar, watching the row of marks.
fn wait_by_hand(edit app: App) -> Text {
  at_first = five_marks(press(edit app, ""))
  var screen = ""
  for _ in 0..10 {
    screen = press(edit app, " ")
    if five_marks(screen) != at_first { break }
  }

  screen
}

test "wherever she strays on a real street, w does what a watchful player does with space" (
  seed: u8,
  street: Street,
  progress: u8,
  strays: [u8; 6],
) {
  set_time_limit(120s)
  var app = on_street(game_partway_along(street, seed, progress))
  keys = "hjklaeiow"
  for stray in strays {
    before = press(edit app, "{Char(keys[stray % keys.size])}")
    if app.game.is_won() { return }
    var by_key = copy app, by_hand = copy app
    screen = press(edit by_key, "w")
    if mark_on(before, "wait") is some("x" | "?") {
      expect screen.contains(refusal) and by_key.game.scene == app.game.scene
    } else {
      expect screen == wait_by_hand(edit by_hand) and by_key.game.scene == by_hand.game.scene
    }

    expect by_key.game.tally == app.game.tally
      and by_key.game.scene.outcome == app.game.scene.outcome
    expect by_key.game.scene.suspicions() == app.game.scene.suspicions()
  }
}
