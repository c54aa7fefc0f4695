// Runs the real main on a simulated machine, for the tests that start, stop or save games.
import io
import extra/tui
import server/scenarios { HostProcess, main_host, read_file_bytes, start_command, wait }
import ./city { Street }
import ./main
import ./scene { Move }
import ./words { WordList }

with scenarios

pub fn on_a_machine(scene: fn()) { scenarios.run(main.main, autostart: false, scene) }

pub fn launch(arguments: Str) -> HostProcess {
  program = start_command(arguments, has_terminal: true)
  wait(1s)
  program
}

fn screen_of(program: HostProcess) -> Text {
  var pane = tui.Pane.new(80, 24, 0)
  _ = pane.push(program.terminal_output().bytes)
  pane.frame(0).text()
}

// Types the keys, gives each a tenth of a second, and returns the screen.
pub fn press(program: HostProcess, keys: Str) -> Text {
  program.type_text(keys)
  wait(100ms * keys.size)
  screen_of(program)
}

pub fn bottom_row(screen: Str) -> Text { screen.lines()[23].trim() }

// Returns what a program that has quit printed once it had left the screen.
pub fn last_words(program: HostProcess) -> Text {
  expect program.exit_code() == 0
  screen_of(program).trim()
}

// Starts a game that's kept in that file, and waits twice.
pub fn at_turn_two(file: Str = "g.save") -> HostProcess {
  program = launch("--seed 11 --save {file}")
  expect press(program, "\r  ").contains("turn 2 ")
  program
}

// Kills the program and starts it on that file again, as far as the end of the help.
pub fn carry_on(program: HostProcess, file: Str = "g.save") -> HostProcess {
  program.signal(:kill)
  again = launch("--save {file}")
  expect press(again, "").contains("Press Enter to carry on.")
  _ = press(again, "\r")
  again
}

// Returns the message, once it's sure that the screen and the file were left alone.
pub fn refusal(file: Str, options: Str = "") -> Text {
  before = read_file_bytes(file)
  program = launch("--save {file} {options}")
  expect program.exit_code() == 2 and read_file_bytes(file) == before
  expect not program.terminal_output().contains("\x1b")
  program.terminal_output()
}

pub fn names_here() -> List<Text> {
  main_host().run_function(() => io.list_names(".") catch e { panic("{e}") })
}

pub fn rename(from: Path, to: Path) {
  main_host().run_function(() => io.rename(from, to) catch e { panic("{e}") })
}

pub fn remove_folder(folder: Path) {
  main_host().run_function(() => io.remove_tree(folder) catch e { panic("{e}") })
}

pub table key_for(move: Move) -> Str {
  :step(:left)  => "h"
  :step(:right) => "l"
  :step(:up)    => "k"
  :step(:down)  => "j"
  :wear(vowel)  => vowel.name
  :wait         => "."
}

pub fn keys_for(moves: [Move]) -> Text { moves.map(move => key_for(move)).join("") }

pub fn winning_keys(list: WordList, seed: Int) -> Text {
  Street.all.map(street => keys_for(city.build(street, list, seed).solution)).join("\r")
}
