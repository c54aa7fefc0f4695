// Reads the help and the ending as a player would, by scrolling through them.
import extra/term_ui as ui
import ./app { App }
import ./drawings { drawn }
import ./sample_games { game_on }
import ./view

// A game on a screen. Each of its streets is won by one step to the right.
type Player { app: App, session: ui.Session }

fn Player.new(size: (Int, Int), seed: Int = 123456) -> Player {
  game = game_on(drawn(["@$"]), WordList.parse("cat cot boat"), seed)
  Player { app: App { game, is_users_list: true }, session: ui.Session.new(size) }
}

// Returns the rows on the screen once the keys have been typed.
fn Player.press(edit self, keys: Str) -> List<Text> {
  @session.send_keys(keys)
  frame = @session.render((edit provider) => with ui.View = edit provider { view.show(edit @app) })
  frame.text().split('\n').map(row => "{row}")
}

// Scrolls down a row at a time, and returns all the words that were shown above the bottom row.
fn Player.read_on(edit self) -> Text {
  var screen = @press("")
  var rows = copy screen[..screen.size - 1]
  loop {
    next = @press("j")
    if next == screen { return rows.join(" ").words().list().join(" ") }
    rows.push(next[next.size - 2])
    screen = next
  }
}

const winning_keys: Text = "\r" + "l\r".repeat(5) + "l"

test "all of the help can be read on a small screen" {
  help = Player(each((50, 12), (38, 8))).read_on()
  expect help == Player((80, 24)).read_on()
  expect help.contains("he stops to look all around, and from then on he sees further.")
  expect help.contains("* hidden ? hidden, but he'll be suspicious x caught")
  expect help.ends_with("p pencil in hints q quit s save the game w wait until something changes")
}

test "the ending's tally, verdict and seed can be read on a small screen" {
  var player = Player(each((50, 12), (38, 8)))
  (is_users_list, advice) =
    each((false, "--seed 123456."), (true, "--seed 123456 and the same --words."))
  player.app.is_users_list = is_users_list
  _ = player.press(winning_keys)
  ending = player.read_on()
  expect ending.contains("after 6 turns. You were caught 0 times, and raised suspicion 0 times.")
  expect ending.contains("verdict: clean copy.")
  expect ending.ends_with("For this city again, use {advice}")
}

test "a failed save is on the bottom row of each card, and hides none of it" {
  (size, keys) = (each((80, 24), (38, 8)), each("", winning_keys[..]))
  var usual = Player(size), unsaved = Player((size.0, size.1 + 1))
  _ = (usual.press(keys), unsaved.press(keys))
  unsaved.app.keeping = :failed("no room")
  for _ in 0..50 {
    expect unsaved.press("j").map(row => "{row.trim()}")
      == usual.press("j").map(row => "{row.trim()}") + ["Not saved: no room"]
  }
}

test "scrolling stops at each end, so that one key turns it back" {
  var player = Player(each((50, 12), (38, 8)))
  (down, up) = each(("j", "k"), ("\x1b[B", "\x1b[A"))
  top = player.press("")
  expect player.press(up.repeat(100)) == top and player.press(down)[0] == top[1]
  end = player.press(down.repeat(100))
  expect player.press(down.repeat(100)) == end and player.press(up)[1] == end[0]
  expect player.press(down) == end and end != top
}

test "Enter starts the game from anywhere in the help, which opens again at its top" {
  var player = Player(each((50, 12), (38, 8)))
  top = player.press("")
  expect player.press("j".repeat(each(0, 3, 100)) + "\r")[0].contains("turn 0")
  expect player.press("?") == top
}

test "the ending opens at its top, wherever the help was left" {
  expect Player((38, 8)).press("jjj" + winning_keys) == Player((38, 8)).press(winning_keys)
}

type Columns = Int where 38 <= it <= 130
type Rows = Int where 8 <= it <= 40

test "on any screen of at least 38 by 8, every word of each card can be read, whole and in order" (
  columns: Columns,
  rows: Rows,
  seed: Int,
) {
  set_time_limit(120s)
  keys = each("", winning_keys[..])
  var small = Player((columns, rows), seed), large = Player((200, 60), seed)
  _ = small.press(keys)
  whole = large.press(keys)
  expect small.read_on() == whole[..59].join(" ").words().list().join(" ")
}

test "the bottom row says what Enter does, and exactly which ways there's more to scroll to" (
  sizes: [(Columns, Rows); 2],
) {
  set_time_limit(120s)
  (keys, prompt) = each(("", "Press Enter to play."), (winning_keys[..], "Press Enter to leave."))
  var player = Player(sizes[0])
  _ = player.press(keys)

  // The second size is that of a terminal that's resized while she's at the end.
  for size in sizes {
    player.session.resize(size)
    loop {
      screen = player.press("")
      var turned_back = copy player
      has_more_above = turned_back.press("k") != screen
      has_more_below = player.press("j") != screen
      bottom = screen[size.1 - 1].trim()
      expect bottom.starts_with(prompt) and not bottom.contains("…")
      expect bottom.contains("more") == (has_more_above or has_more_below)
      expect bottom.contains("↑") == has_more_above and bottom.contains("↓") == has_more_below
      if not has_more_below { break }
    }
  }
}

test "the verdict goes by captures plus suspicions" {
  (total, expected) = each(
    (0, "clean copy."),
    (1, "a few small corrections."),
    (5, "a few small corrections."),
    (6, "needs another draft."),
    (15, "needs another draft."),
    (16, "more red ink than black."),
  )

  for catches in 0..=total {
    expect verdict(Tally { catches, suspicions: total - catches }) == expected
  }
}
