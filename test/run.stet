// Plays a whole game in the built program, PROGRAM, on a terminal of its own. It finds the moves by
// building the same city from the seed on the screen, which a failure prints.
import exec
import net
import settings
import tasks
import extra/tui
import /src/city { Street }
import /src/scene { Move }
import /src/words { WordList }

// Plays the program's output on `screen`, which is a terminal emulator, until that shows `text`.
fn wait_for(terminal: net.Conn, edit screen: tui.Pane, text: Str) {
  while not screen.frame(0).text().contains(text) {
    output = tasks.limit_waits(30s, () => terminal.next()) catch _ { none }
    _ = screen.push(output else panic("it didn't show {text}, but {screen.frame(0).text()}"))
  }
}

table key_for(move: Move) -> Str {
  :step(:left)  => "\x1b[D"
  :step(:right) => "\x1b[C"
  :step(:up)    => "\x1b[A"
  :step(:down)  => "\x1b[B"
  :wear(vowel)  => vowel.name
  :wait         => " "
}

fn seed_on(screen: tui.Pane) -> Int {
  text = screen.frame(0).text()
  (_, some(rest)) = text.cut_text("seed ") else panic("there's no seed in {text}")
  rest.cut('\n').0.to_int() else panic("the seed isn't a number in {text}")
}

fn main() {
  program = settings.program("PROGRAM") else panic("PROGRAM isn't set")
  options = exec.Start {
    input: :terminal,
    output: :terminal,
    rows: 24,
    columns: 80,
    input_permit: exec.any_input(),
  }

  :started(child) = exec.start(program, options) else panic("it didn't start")
  terminal = Exec.stream(child, :input) else panic("it has no terminal")
  var screen = tui.Pane.new(80, 24, 0)
  wait_for(terminal, edit screen, "Press Enter to play.")
  terminal.add("\r".bytes)

  // This is on the last row, so the whole frame has arrived by then.
  wait_for(terminal, edit screen, "? help")
  seed = seed_on(screen)
  list = WordList.built_in()
  for street in Street.all {
    for turn, move in city.build(street, list, seed).solution {
      wait_for(terminal, edit screen, "street {Int(street) + 1} of 6   turn {turn} ")
      terminal.add(key_for(move).bytes)
    }

    wait_for(terminal, edit screen, if street is :margin { "clean copy." } else { "Press Enter." })
    terminal.add("\r".bytes)
  }

  // Read to the end, since it can't end while the terminal's buffer is full.
  while tasks.limit_waits(10s, () => terminal.next()) is not none {}
  if not exec.wait_for_end(child) is :exited(0) { panic("it didn't end cleanly") }
}
