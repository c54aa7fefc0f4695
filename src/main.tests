// These tests run the real main on a fake terminal. Time is simulated, so waiting takes no time.
import sockets { FakeSignals }
import system { FakeDisk, FakeEnv, FakeLog, FakeStdin, FakeStdout }
import unix { FakeTerminal }
import extra/tui

with Env = FakeEnv.new(),
  Fs, Disk = FakeDisk.new(),
  Log = FakeLog.new(),
  Signals = FakeSignals.new(),
  Stdin = FakeStdin { input: [], stays_open: true },
  Stdout, Console = FakeStdout.new(),
  Terminal = FakeTerminal.new()

// Runs the program, and returns what its screen shows once the keys have been typed.
fn screen_after(keys: Str) -> Text {
  Stdout.out.clear()
  Stdin.after(1s, keys)
  Stdin.after(2s, "\x03")
  expect main() == 130
  var pane = tui.Pane.new(80, 24, 0)
  _ = pane.push(Stdout.out.cut_bytes("\x1b[?1049l").0)  // This leaves the full screen.
  pane.frame(0).text()
}

test "q and y quit, and the terminal is put back" {
  // If the q were lost, the program would rightly keep running.
  run_as_written()
  Stdin.after(1s, "\r")
  Stdin.after(2s, "qy")
  expect main() == 0 and Terminal.mode is :normal
  expect Stdout.out.contains("(A)")
}

test "Ctrl-C isn't a success" {
  run_as_written()
  Stdin.after(1s, "\x03")
  expect main() == 130
}

test "the terminal is put back after SIGTERM" {
  run_as_written()  // If the signal were lost, the program would rightly keep running.
  Signals.after(1s, :term)
  _ = main()
  expect Terminal.mode is :normal and Signals.exit_signal == :term
}

test "it says so if there's no terminal" {
  Terminal.attached = false
  expect main() == 1 and Log.lines.any(line => line.contains("can't use the terminal"))
}

fn give_words(text: Str) {
  Fs.files["mine.txt"] = copy text.bytes
  Env.arguments = ["--words", "mine.txt", "--seed", "42"]
}

test "the streets are built from a user's list, and from the seed" {
  run_as_written()
  give_words("Zzzaz\r\n")
  Stdin.after(1s, "\r")
  Stdin.after(2s, "qy")
  expect main() == 0 and Stdout.out.contains("seed 42") and Stdout.out.contains(" Z  Z  Z ")
}

test "a list that she can't start with is refused before the screen is taken" {
  run_as_written()
  give_words(each("", "dog boat a"))
  expect main() == 2 and Stdout.out.is_empty()
  expect Log.lines.any(line => line.contains("only vowel is A"))
}

test "a list whose words don't fit a street is refused" {
  run_as_written()
  give_words("a" + "h".repeat(30))
  expect main() == 2 and Log.lines.any(line => line.contains("can't build streets"))
}

test "a list that can't be read is reported" {
  run_as_written()
  Env.arguments = ["--words", "missing.txt"]
  expect main() == 2 and Log.lines.any(line => line.contains("can't read the word list"))
}

test "z takes back a restart, after the moves since it and before those that it undid" {
  run_as_written()
  Env.arguments = ["--seed", "11"]
  (keys, turn) = each(("rr", 0), ("rrz", 5), ("rrzz", 4), ("rrzzrlz", 0), ("rrzzrlzz", 4))
  screen = screen_after("\r....." + keys)
  expect screen.contains("turn {turn} ") and screen == screen_after("\r" + ".".repeat(turn))
  expect screen_after("\r.....rrzzrl").contains("turn 1 ")
}
