// A Session runs the view with no terminal.
import ./drawings { drawn }

// Returns the text on the screen after these keys are typed.
fn screen_after(rows: [Str], keys: Str, size: (Int, Int) = (80, 24)) -> Text {
  var current = drawn(rows), session = ui.Session.new(size)
  list = WordList.parse("cat cot")
  session.send_keys(keys)
  frame =
    session.render((edit provider) => with ui.View = edit provider { show(edit current, list) })
  frame.text()
}

test "the arrows and h, j, k and l move her" {
  expect screen_after(["#@..#"], "").contains("▒(A) +    ▒")
  expect screen_after(["#@..#"], each("l", "\x1b[C", "llh")).contains("▒ + (A) + ▒")
}

test "the screen names the word that she's in" {
  expect screen_after([".@.", "C.T"], "j").contains("hidden in CAT")
  expect screen_after([".@.", "C.T"], "jk").contains("in the open")
}

test "a vowel's key puts on that disguise, once it's free" {
  expect screen_after(["#@O$"], "o").contains("(A)+O+###")
  expect screen_after(["#@O$"], "lo").contains(" + (O)+++")
}

test "a proofreader's beat and sight are shown" {
  expect screen_after(["#@.>--...#"], "").contains("(A) +  ¶> :  :  ·  ·    ▒")
  expect screen_after(["#@.>--...#"], "  ").contains("(A) +  -  -  ¶> ·  ·  · ▒")
  expect screen_after(["#@.<#"], " ").contains("Caught!")
}

test "her neighbors are marked on the map, and described below it" {
  screen = screen_after(["#..#....", "#.t@...<", "#.C.T..."], "")
  expect screen.contains("+T+(A) x ") and screen.contains(" C  *  T ")
  expect screen.contains("←  +   ↓  * CAT   →  x   wait  x")
}

test "a disguise that would be noticed says what he remembers" {
  expect screen_after(["@O.......", "C.T.----<"], "lj  ").contains("O  ? COT, was CAT")
}

test "a small screen scrolls to follow her" {
  expect screen_after(["@" + ".".repeat(23)], "l".repeat(23), (20, 8)).contains(" + (A)▒▒▒")
}
