// Reads the help and the ending as a player would, by scrolling through them.
import ./app { App }
import ./drawings { drawn }
import ./player { Player }
import ./sample_games { game_on }

// Opens a game at its help. Each of its streets is won by one step to the right.
fn at_the_help(size: (Int, Int), seed: Int = 123456) -> Player {
  game = game_on(drawn(["@$"]), WordList.parse("cat cot boat"), seed)
  Player(App { game, is_users_list: true }, size)
}

fn Player.rows_after(edit self, keys: Str) -> List<Text> {
  @press(keys).split('\n').map(row => "{row}")
}

// Scrolls down a row at a time, and returns all the words that were shown above the bottom row.
fn Player.read_on(edit self) -> Text {
  var screen = @rows_after("")
  var rows = copy screen[..screen.size - 1]
  loop {
    next = @rows_after("j")
    if next == screen { return rows.join(" ").words().list().join(" ") }
    rows.push(next[next.size - 2])
    screen = next
  }
}

const winning_keys: Text = "\r" + "l\r".repeat(5) + "l"

test "all of the help can be read on a small screen" {
  help = at_the_help(each((50, 12), (38, 8))).read_on()
  expect help == at_the_help((80, 24)).read_on()
  expect help.contains("he stops to look all around, and from then on he sees further.")
  expect help.contains("* hidden ? hidden, but he'll be suspicious x caught")
  expect help.ends_with("p pencil in hints q quit s save the game w wait until something changes")
}

test "the ending's tally, verdict and seed can be read on a small screen" {
  var player = at_the_help(each((50, 12), (38, 8)))
  (is_users_list, advice) =
    each((false, "--seed 123456."), (true, "--seed 123456 and the same --words."))
  player.app.is_users_list = is_users_list
  _ = player.press(winning_keys)
  ending = player.read_on()
  expect ending.contains("after 6 turns. You were caught 0 times, and raised suspicion 0 times.")
  expect ending.contains("verdict: clean copy.")
  expect ending.ends_with("For this city again, use {advice}")
}

test "a failed save is on the bottom row of each card, and hides none of it" {
  (size, keys) = (each((80, 24), (38, 8)), each("", winning_keys[..]))
  var usual = at_the_help(size), unsaved = at_the_help((size.0, size.1 + 1))
  _ = (usual.press(keys), unsaved.press(keys))
  unsaved.app.keeping = :failed("no room")
  for _ in 0..50 {
    expect unsaved.rows_after("j").map(row => "{row.trim()}")
      == usual.rows_after("j").map(row => "{row.trim()}") + ["Not saved: no room"]
  }
}

test "scrolling stops at each end, so that one key turns it back" {
  var player = at_the_help(each((50, 12), (38, 8)))
  (down, up) = each(("j", "k"), ("\x1b[B", "\x1b[A"))
  top = player.rows_after("")
  expect player.rows_after(up.repeat(100)) == top and player.rows_after(down)[0] == top[1]
  end = player.rows_after(down.repeat(100))
  expect player.rows_after(down.repeat(100)) == end and player.rows_after(up)[1] == end[0]
  expect player.rows_after(down) == end and end != top
}

test "Enter starts the game from anywhere in the help, which opens again at its top" {
  var player = at_the_help(each((50, 12), (38, 8)))
  top = player.rows_after("")
  expect player.rows_after("j".repeat(each(0, 3, 100)) + "\r")[0].contains("turn 0")
  expect player.rows_after("?") == top
}

test "the ending opens at its top, wherever the help was left" {
  expect at_the_help((38, 8)).rows_after("jjj" + winning_keys)
    == at_the_help((38, 8)).rows_after(winning_keys)
}

type Columns = Int where 38 <= it <= 130
type Rows = Int where 8 <= it <= 40

test "on any screen of at least 38 by 8, every word of each card can be read, whole and in order" (
  columns: Columns,
  rows: Rows,
  seed: Int,
) {
  set_time_limit(120s)
  keys = each("", winning_keys[..])
  var small = at_the_help((columns, rows), seed), large = at_the_help((200, 60), seed)
  _ = small.press(keys)
  whole = large.rows_after(keys)
  expect small.read_on() == whole[..59].join(" ").words().list().join(" ")
}

test "the bottom row says what Enter does, and exactly which ways there's more to scroll to" (
  sizes: [(Columns, Rows); 2],
) {
  set_time_limit(120s)
  (keys, prompt) = each(("", "Press Enter to play."), (winning_keys[..], "Press Enter to leave."))
  var player = at_the_help(sizes[0])
  _ = player.press(keys)

  // The second size is that of a terminal that's resized while she's at the end.
  for size in sizes {
    player.session.resize(size)
    loop {
      screen = player.rows_after("")
      var turned_back = copy player
      has_more_above = turned_back.rows_after("k") != screen
      has_more_below = player.rows_after("j") != screen
      bottom = screen[size.1 - 1].trim()
      expect bottom.starts_with(prompt) and not bottom.contains("…")
      expect bottom.contains("more") == (has_more_above or has_more_below)
      expect bottom.contains("↑") == has_more_above and bottom.contains("↓") == has_more_below
      if not has_more_below { break }
    }
  }
}

test "the verdict goes by captures plus suspicions" {
  (total, expected) = each(
    (0, "clean copy."),
    (1, "a few small corrections."),
    (5, "a few small corrections."),
    (6, "needs another draft."),
    (15, "needs another draft."),
    (16, "more red ink than black."),
  )

  for catches in 0..=total {
    expect verdict(Tally { catches, suspicions: total - catches }) == expected
  }
}
