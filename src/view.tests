// Presses keys on each page, and reads what the screen then shows.
import system { FakeDisk }
import ./drawings { drawn }
import ./grid { Spot }
import ./keeper { Kept }
import ./player { Player }
import ./sample_games { game_on, seeded_game }
import ./words { WordList }

// Plays a game whose streets are all this drawing. Returns the screen, and whether it has quit.
fn played(rows: [Str], keys: Str, size: (Int, Int)) -> (Text, Bool) {
  hints = Map.of_pairs([(Spot { x: 4, y: 0 }, u8('O'))])
  game = game_on(drawn(rows), WordList.parse("cat cot dog"), 123456, hints)
  var player = Player.on_street(game, size)
  screen = with Kept = keeper.Slot {}, Fs, Disk, FileInfo, FileControl = FakeDisk.new() {
    player.press(keys)
  }

  (screen, player.session.has_quit())
}

fn screen_after(rows: [Str], keys: Str, size: (Int, Int) = (80, 24)) -> Text {
  played(rows, keys, size).0
}

test "the arrows and h, j, k and l move her" {
  expect screen_after(["#@..#"], "").contains("▒(A) +    ▒")
  expect screen_after(["#@..#"], each("l", "\x1b[C", "llh")).contains("▒ + (A) + ▒")
}

test "the screen names the word that she's in" {
  expect screen_after([".@.", "C.T"], "j").contains("hidden in CAT")
  expect screen_after([".@.", "C.T"], "jk").contains("Slip from word to word")
}

test "a vowel's key puts on that disguise, once it's free" {
  expect screen_after(["#@O$"], "o").contains("(A)+O+###")
  expect screen_after(["#@O$"], "lo").contains(" + (O)+++")
}

test "a proofreader's beat and sight are shown" {
  expect screen_after(["#@.>--...#"], "").contains("(A) +  ¶>╌╌╌╌╌╌ ·  ·    ▒")
  expect screen_after(["#@.>--...#"], "  ").contains("(A) + ╌╌╌╌╌╌ ¶> ·  ·  · ▒")
  expect screen_after(["#@.<#"], " ").contains("Caught and deleted!")
}

test "her neighbors are marked on the map, and described below it" {
  screen = screen_after(["#..#....", "#.t@...<", "#.C.T..."], "")
  expect screen.contains("+T+(A) x ") and screen.contains(" C  *  T ")
  expect screen.contains("←  +   ↓  * CAT   →  x   wait  x")
}

test "a disguise that would be noticed says what he remembers" {
  expect screen_after(["@O.......", "C.T.----<"], "lj  ").contains("O  ? COT, was CAT")
}

test "a gap is underlined once one of her disguises would fill it" {
  screen = screen_after(["@O..C.T.D.G.C.TX#"], "")
  expect screen.contains(" C  _  T     D     G     C     T  X ")
  expect screen_after(["@O..C.T.D.G.C.TX#"], "l").contains(" C  _  T     D  _  G     C     T  X ")
}

test "p pencils in the hints, and rubs them out again" {
  expect screen_after(["@..C.T"], "p").contains(" C  o  T ")
  expect screen_after(["@..C.T"], "pp").contains(" C  _  T ")
}

test "a small screen scrolls to follow her" {
  expect screen_after(["@" + ".".repeat(23)], "l".repeat(23), (20, 8)).contains(" + (A)▒▒▒")
}

test "a narrow screen shows the whole seed" {
  expect screen_after(["@..."], "", (each(38, 49, 51), 8)).lines()[0].ends_with("seed 123456")
}

test "no word or number is cut short without an ellipsis" {
  // These show the street after 12 turns, in a word and at the gate, the help, and the ending.
  (keys, has_map) = each(
    (" ".repeat(12), true),
    ("j", true),
    ("l", true),
    ("?", false),
    ("  l\r".repeat(5) + "l", false),
  )

  rows = [".@$", "C.T"]
  var whole = screen_after(rows, keys)
  if not has_map { whole.add(" more ↓") }  // A card says this once it no longer fits.
  for row, line in screen_after(rows, keys, (each(1..80), 24)).lines() {
    if has_map and 1 <= row <= grid.height { continue }
    for word in line.words() { expect whole.words().has(word) or word.ends_with("…") }
  }
}

test "z takes a move back, and r restarts the street" {
  expect screen_after(["@..."], each("llz", "ll\x7f")).contains("turn 1")
  expect screen_after(["@..."], "llr").contains("turn 0")
}

test "a refused move says why" {
  expect screen_after(["E@$"], "l").contains("Open the cage first")
  expect screen_after(["E@$"], "e").contains("haven't freed")
}

test "Enter goes on to the next street, but only from the gate" {
  expect screen_after(["@$"], "\r").contains("Preface Lane")
  expect screen_after(["@$"], "l\r").contains("Errata Row   street 2 of 6   turn 0")
}

test "? shows the whole of the help, during which keys don't move her" {
  help = screen_after(["@..."], "?")
  expect help.contains("the other four.") and help.contains("Press Enter to play.")
  expect screen_after(["@..."], "?", (40, 10)).contains("Press Enter to play.")
  expect screen_after(["@..."], "?ll\r").contains("turn 0")
}

test "q asks first, and n goes back to the street" {
  expect screen_after(["@..."], "q").contains("Leave the city?")
  expect screen_after(["@..."], "qlnl").contains("turn 1")
}

test "the whole question on quitting shows on a small screen" {
  (keys, question) = each(
    (
      "q",
      "This game will be lost. Press y to quit, or n to stay. Press s to save it and then quit.",
    ),
    ("sq", "This game is saved. Press y to quit, or n to stay."),
  )

  inside =
    screen_after(["@..."], keys, (38, 8)).lines().filter_map(row => row.split_text("│").get(1))
  expect inside.join(" ").words().list().join(" ") == question
}

test "? also closes the help, and q there asks first" {
  expect screen_after(["@..."], "??") == screen_after(["@..."], "")
  expect screen_after(["@..."], "?q").contains("Leave the city?")
}

test "only Enter and q leave the ending" {
  key = each("\r", "q", "j", "k", "y", "z", " ")
  (_, has_quit) = played(["@$"], "l\r".repeat(5) + "l" + key, (80, 24))
  expect has_quit == (key == "\r" or key == "q")
}

test "the last gate leads to the ending" {
  ending = screen_after(["@$"], "l\r".repeat(5) + "l")
  expect ending.contains("after 6 turns") and ending.contains("clean copy")
}

test "the ending counts the suspicions of every street, and its verdict goes by them" {
  // On the second and third streets, she lets him read CAT and then turns it into COT.
  (unnoticed, suspected) = ("ljj\r", "lj  oj\r")
  keys = "{unnoticed}{suspected}{suspected}{unnoticed}{unnoticed}ljj"
  ending = screen_after(["@O.......", "C.T.----<", "#$"], keys)
  expect ending.contains("You were caught 0 times, and raised suspicion 2 times.")
  expect ending.contains("a few small corrections.")
}

test "every page can be drawn on a screen of any size" (columns: u8, rows: u8) {
  _ = screen_after(["@$"], each("", "?", "q", "l\r".repeat(6)), (Int(columns), Int(rows)))
}

test "a step into a word that has changed is marked as suspicious" {
  rows = ["@O#......", "C.T.----<"]
  expect screen_after(rows, "lj     ko    ").contains(" C  ?  T ")
}

test "a hint doesn't cover a mark" {
  expect screen_after(["...C.T", "....@."], "p").contains(" C  *  T ")
}

test "z brings back a capture that r undid, and it isn't counted again" {
  rows = ["$@...<"]
  expect screen_after(rows, "lrz") == screen_after(rows, "l")
  expect screen_after(rows, "lrz").contains("Caught and deleted!")
  expect screen_after(rows, "lrzz") == screen_after(rows, "")
  expect screen_after(rows, "lrzz" + "h\r".repeat(5) + "h").contains("caught 1 time,")
}

test "z does nothing on a new street, even if she restarted the last one" {
  expect screen_after(["@.$"], "lrll\rz") == screen_after(["@.$"], "ll\r")
}

// Expects two keys to do the same on every page.
fn expect_alike(key: Str, other: Str) {
  // These reach the street, where she can go any way and wear any vowel, the help and the ending,
  // both scrolled a little, and the question on quitting.
  rows = ["......", "@EIOU.", "$....."]
  (opening, sign) = each(
    ("llll", "turn 4"),
    ("llllo", "(O)"),
    ("?j", "play.   more ↑↓"),
    ("q", "Leave the city?"),
    ("llllhhhhj\r".repeat(5) + "llllhhhhjj", "leave.   more ↑↓"),
  )
  expect screen_after(rows, opening, (38, 8)).contains(sign)
  expect played(rows, "{opening}{other}", (38, 8)) == played(rows, "{opening}{key}", (38, 8))
}

test "on every page, every capital does just what its small letter does" {
  letter = "{Char(u8(each(Int('a')..=Int('z'))))}"
  expect_alike(letter, letter.upper_ascii())
}

test "on every page, each byte for Backspace does just what z does" {
  expect_alike("z", each("\x7f", "\x08"))
}

test "Backspace takes a move back whether it's sent as 0x08 or 0x7f" {
  var player = Player.on_street(seeded_game(11))
  start = player.press("")
  expect player.turns_after("ww \x08\x7f") == [10, 20, 21, 20, 10]
  expect player.press("\x08") == start
  waited = player.press("w")
  expect player.press(each("?\x08\r", "q\x08n")) == waited
}
