// vowel
//
// A Vowel at Large: sneak a lone vowel past the proofreaders by hiding in words.
import cli
import io
import screen_io { ScreenIo }
import terminal
import extra/term_ui as ui
import ./game { Game }
import ./view
import ./words { WordList }

// Sneak a lone vowel past the proofreaders by hiding in words.
data Options is cli.Cli {}

// How long the program has to finish after a signal such as SIGTERM.
const time_to_stop = 5s

// Takes over the terminal, runs the view until it ends, and then puts the terminal back.
fn run_on_screen(edit game: Game) -> ui.Ending {
  (ending, received) = terminal.full_screen(time_to_stop, screen => with ScreenIo = screen.io() {
    ui.run(edit game, (edit draft, edit provider) => with ui.View = edit provider {
      view.show(edit draft)
    })
  })

  // If a signal stopped the program, it exits by that signal once main has returned.
  if received is some(signal) { Signals.exit_with_signal(signal) }
  ending
}

fn main() -> u8 {
  _ = cli.read<Options>("vowel") catch e { return cli.report(e) }
  var game = Game.new(WordList.built_in(), Random.below(1_000_000)) catch e {
    return io.report(1, "vowel: can't build {e.street.title}")
  }

  ending = run_on_screen(edit game) catch e {
    return io.report(1, "vowel: can't use the terminal: {e}")
  }

  match ending {
    :quit => 0
    :interrupted => 130  // as a shell reports Ctrl-C
  }
}
