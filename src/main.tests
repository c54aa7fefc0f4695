// These tests run the real main on a fake terminal. Time is simulated, so waiting takes no time.
import sockets { FakeSignals }
import system { FakeDisk, FakeEnv, FakeLog, FakeStdin, FakeStdout }
import unix { FakeTerminal }
import extra/tui

with Env = FakeEnv.new(),
  Fs, Disk = FakeDisk.new(),
  Log = FakeLog.new(),
  Signals = FakeSignals.new(),
  Stdin = FakeStdin { input: [], stays_open: true },
  Stdout, Console = FakeStdout.new(),
  Terminal = FakeTerminal.new()

// Runs the program, and returns what its screen shows once the keys have been typed.
fn screen_after(keys: Str) -> Text { screen_after_pauses([keys]) }

// Pauses after each group of keys, since Escape and a quick second key are read as one key.
fn screen_after_pauses(groups: [Str]) -> Text {
  Stdout.out.clear()
  for i, keys in groups { Stdin.after(1s * (i + 1), keys) }
  Stdin.after(1s * (groups.size + 1), "\x03")
  expect main() == 130
  var pane = tui.Pane.new(80, 24, 0)
  _ = pane.push(Stdout.out.cut_bytes("\x1b[?1049l").0)  // This leaves the full screen.
  pane.frame(0).text()
}

test "q and y quit, and the terminal is put back" {
  // If the q were lost, the program would rightly keep running.
  run_as_written()
  Stdin.after(1s, "\r")
  Stdin.after(2s, "qy")
  expect main() == 0 and Terminal.mode is :normal
  expect Stdout.out.contains("(A)")
}

test "Ctrl-C isn't a success" {
  run_as_written()
  Stdin.after(1s, "\x03")
  expect main() == 130
}

test "the terminal is put back after SIGTERM" {
  run_as_written()  // If the signal were lost, the program would rightly keep running.
  Signals.after(1s, :term)
  _ = main()
  expect Terminal.mode is :normal and Signals.exit_signal == :term
}

test "it says so if there's no terminal" {
  Terminal.attached = false
  expect main() == 1 and Log.lines.any(line => line.contains("can't use the terminal"))
}

fn give_words(text: [u8], seed: Int? = 42) {
  Fs.files["mine.txt"] = copy text
  Env.arguments = ["--words", "mine.txt"]
  if seed is some(given) { Env.arguments += ["--seed", "{given}"] }
}

test "the streets are built from a user's list, and from the seed" {
  run_as_written()
  give_words("Zzzaz\r\n")
  Stdin.after(1s, "\r")
  Stdin.after(2s, "qy")
  expect main() == 0 and Stdout.out.contains("seed 42") and Stdout.out.contains(" Z  Z  Z ")
}

test "a list that she can't start with is refused before the screen is taken" {
  run_as_written()
  give_words(each("", "dog boat a"))
  expect main() == 2 and Stdout.out.is_empty()
  expect Log.lines.any(line => line.contains("only vowel is A"))
}

test "a list whose words don't fit a street is refused" {
  run_as_written()
  give_words("a" + "h".repeat(30))
  expect main() == 2 and Log.lines.any(line => line.contains("can't build streets"))
}

test "a list that can't be read is reported" {
  run_as_written()
  Env.arguments = ["--words", "missing.txt"]
  expect main() == 2 and Log.lines.any(line => line.contains("can't read the word list"))
}

test "z takes back a restart, after the moves since it and before those that it undid" {
  run_as_written()
  Env.arguments = ["--seed", "11"]
  (keys, turn) = each(("rr", 0), ("rrz", 5), ("rrzz", 4), ("rrzzrlz", 0), ("rrzzrlzz", 4))
  screen = screen_after("\r....." + keys)
  expect screen.contains("turn {turn} ") and screen == screen_after("\r" + ".".repeat(turn))
  expect screen_after("\r.....rrzzrl").contains("turn 1 ")
}

const untidy_list = "cat, hat,pan boat CAT don't,,"

test "an untidy list builds the city of its playable words" {
  run_as_written()
  give_words(untidy_list, 3)
  screen = screen_after("\r")
  give_words("cat hat pan", 3)
  expect screen == screen_after("\r")
}

test "the help says how much of a user's list is used, and all of it shows at 80 by 24" {
  run_as_written()
  usual = screen_after("")
  expect not usual.contains("Your list") and not usual.contains("A word needs")
  give_words(untidy_list, 3)
  help = screen_after("")
  expect help.contains("Your list: 3 used, 2 left out") and help.contains("A word needs")
  for line in usual.lines() { expect help.contains(line.trim()) }
}

// `word` is what the game should make of the entry, if it can be played.
table Entry  | text: Str | word: Str? {
  small      | "cat"     | "CAT"
  capitals   | "CAT"     | "CAT"
  another    | "Dog"     | "DOG"
  two_vowels | "boat"    | none
  no_vowel   | "shy"     | none
  one_letter | "a"       | none
  punctuated | "don't"   | none
  accented   | "café"    | none
  number     | "12"      | none
  nothing    | ""        | none
}

table Separator  | text: Str {
  space          | " "
  comma          | ","
  spaced_comma   | " , "
  line_break     | "\r\n"
  no_break_space | "\u{a0}"
}

test "every entry of a list is either used or counted as left out" (
  entries: [(Separator, Entry); 8],
) {
  run_as_written()
  set_time_limit(120s)
  var text = "hat", used = Set<Text>.of(["HAT"]), left_out = 0
  for (separator, entry) in entries {
    text.add("{separator.text}{entry.text}")
    if entry.word is some(word) { used.add(word) } else if entry != :nothing { left_out += 1 }
  }

  give_words(text)
  expect screen_after("").contains("Your list: {used.size} used, {left_out} left out")
}

test "a list in UTF-16 is refused by saying to save it as UTF-8" {
  run_as_written()
  is_big_endian = each(false, true)
  var file = List<u8>()
  for unit in "\u{feff}cat hat pan".char_list().map(letter => u16(Int(letter))) {
    if is_big_endian { file.put_be16(unit) } else { file.put_le16(unit) }
  }

  give_words(file)
  expect main() == 2 and Stdout.out.is_empty()
  expect Log.lines.any(line => line.contains("save it as UTF-8"))
}

test "a game without --seed gets a fresh city, which the seed on its screen builds again" {
  run_as_written()
  set_time_limit(120s)
  screens = List.filled_by(10, _ => screen_after("\r"))
  seeds = screens.map(screen => "{screen.lines()[0].cut_last(' ').1 else ""}")
  expect seeds.any(seed => seed != seeds[0])
  Env.arguments = ["--seed", seeds[9]]
  expect screen_after("\r") == screens[9]
}

test "a list that no seed can build is refused without --seed too" {
  run_as_written()
  set_time_limit(300s)
  give_words("a" + "h".repeat(30), none)
  expect main() == 2 and Log.lines.any(line => line.contains("can't build streets"))
}

// These words can't be built from seed 49, and can from 50.
const long_words = "scratchy strength"

test "a fresh seed that can't be built gives way to another, which is shown" {
  run_as_written()
  set_time_limit(120s)
  give_words(long_words, none)
  Random.below.answer_next(49)
  Random.below.answer_next(50)
  screen = screen_after("\r")
  expect screen.lines()[0].ends_with("seed 50")
  give_words(long_words, 50)
  expect screen == screen_after("\r")
}

test "a list is refused only after five fresh seeds have failed" {
  run_as_written()
  set_time_limit(300s)
  give_words(long_words, none)
  for _ in 0..4 { Random.below.answer_next(49) }
  fifth = each(49, 50)
  Random.below.answer_next(fifth)
  if fifth == 50 {
    expect screen_after("\r").lines()[0].ends_with("seed 50")
  } else {
    expect main() == 2 and Stdout.out.is_empty() and Random.below.calls.size == 5
    expect Log.lines.any(line => line.contains("can't build streets around these words"))
  }
}

test "a given seed is never swapped, and its refusal names it" {
  run_as_written()
  set_time_limit(120s)
  give_words(long_words, 49)
  expect main() == 2 and Stdout.out.is_empty()
  expect Log.lines.any(line => line.contains("seed 49: try another seed, or shorter words"))
}

test "capitals move her, take back, and answer the question on quitting" {
  run_as_written()
  Env.arguments = ["--seed", "11"]
  expect screen_after("\rL.").contains("turn 2 ")
  screen = screen_after("\rL.Z")
  expect screen.contains("turn 1 ") and screen.contains("▒▒▒ + (A)")
  expect screen_after("\rL.ZQ").contains("Leave the city?") and screen_after("\rL.ZQN") == screen
  Stdin.after(1s, "\rL.ZQNQY")
  expect main() == 0
}

test "Escape closes the help and the question on quitting, and does nothing on the street" {
  run_as_written()
  Env.arguments = ["--seed", "11"]
  escape = "\x1b"
  opening = screen_after(escape)
  expect opening.contains("turn 0 ") and opening == screen_after("\r")
  street = screen_after_pauses([escape, " "])
  expect street.contains("turn 1 ")
  expect screen_after_pauses([escape, " q"]).contains("Leave the city?")
  expect screen_after_pauses([escape, " q", escape]) == street
  expect screen_after_pauses([escape, " ", escape]) == street
}

test "the street says that she's already in a disguise, or about to be seen" {
  run_as_written()
  Env.arguments = ["--seed", "11"]
  refused = screen_after("\ra")
  expect refused.contains("turn 0 ") and refused.contains("You're already wearing that vowel.")
  lit = screen_after("\rakk" + "l".repeat(15) + " ")
  expect lit.contains("turn 18 ")
  expect lit.contains("He's about to see you. Hide, or get out of the light!")
}

test "the street sends her to the cage, and then to the gate" {
  run_as_written()
  Env.arguments = ["--seed", "11"]
  to_second_street = "\rkllljklllljljkllljljkklllll....lllll\r"
  expect screen_after(to_second_street).contains("Reach the cage, and free E.")
  freed = screen_after(to_second_street + "lllj..........klllllllkhjh....hjjjlj......jjjllljkk")
  expect freed.contains("turn 51 ")
  expect freed.contains("E is free! Press e for that disguise, and reach the way OUT.")
}
