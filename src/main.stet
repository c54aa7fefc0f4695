// vowel [--words FILE] [--seed N]
//
// A Vowel at Large: sneak a lone vowel past the proofreaders by hiding in words.
import cli
import error
import io
import screen_io { ScreenIo }
import terminal
import extra/term_ui as ui
import ./game { Game }
import ./view { App }
import ./words { WordList }

// Sneak a lone vowel past the proofreaders by hiding in words.
data Options {
  words: cli.File?,  // hide in the words from this file, in place of the game's own
  seed: Int?,        // build the same city as before
}

Options is cli.Cli { words as "-w --words FILE", seed as "-s --seed N" }

// A seed is shown on the screen, so a fresh one is kept short enough to type.
const fresh_seeds = 1_000_000

// With only long words, a few seeds in a hundred can't be built.
const fresh_tries = 5

// How long the program has to finish after a signal such as SIGTERM.
const time_to_stop = 5s

// Takes over the terminal, runs the view until it ends, and then puts the terminal back.
fn run_on_screen(edit app: App) -> ui.Ending {
  (ending, received) = terminal.full_screen(time_to_stop, screen => with ScreenIo = screen.io() {
    ui.run(
      edit app,
      ui.Options { uses_mouse: false },
      (edit draft, edit provider) => with ui.View = edit provider { view.show(edit draft) },
    )
  })

  // If a signal stopped the program, it exits by that signal once main has returned.
  if received is some(signal) { Signals.exit_with_signal(signal) }
  ending
}

fn load_words(file: cli.File?) -> WordList {
  given = file else return WordList.built_in()
  text = io.read(given.path())
  if words.is_utf16(text) { fail error.other("it's in UTF-16, so save it as UTF-8") }
  WordList.parse(text)
}

// A seed that the user gave is never swapped for another.
fn seeds_to_try(given: Int?) -> List<Int> {
  if given is some(seed) {
    [seed]
  } else {
    List.filled_by(fresh_tries, _ => Random.below(fresh_seeds))
  }
}

fn main() -> u8 {
  options = cli.read<Options>("vowel") catch e { return cli.report(e) }
  list = load_words(options.words) catch e {
    return io.report(2, "vowel: can't read the word list: {e}")
  }

  if list.with_vowel(:a).is_empty() {
    return io.report(2, "vowel: the word list needs a word whose only vowel is A, such as cat")
  }

  game = Game.new(list, seeds_to_try(options.seed)) catch _ {
    advice: LogLine = if options.seed is some(seed) {
      " with seed {seed}: try another seed, or shorter words"
    } else {
      ": add some short ones"
    }

    return io.report(2, "vowel: can't build streets around these words{advice}")
  }

  var app = App { game, is_users_list: options.words is not none }
  ending = run_on_screen(edit app) catch e {
    return io.report(1, "vowel: can't use the terminal: {e}")
  }

  match ending {
    :quit => 0
    :interrupted => 130  // as a shell reports Ctrl-C
  }
}
