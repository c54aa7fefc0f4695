// vowel [--words FILE] [--seed N] [--save FILE]
//
// A Vowel at Large: sneak a lone vowel past the proofreaders by hiding in words.
import cli
import error
import io
import printf
import screen_io { ScreenIo }
import terminal
import extra/term_ui as ui
import ./app { App }
import ./game { Game }
import ./keeper { Kept }
import ./save_file { SaveFile }
import ./saved_game { SavedGame }
import ./view
import ./words { WordList }

// Sneak a lone vowel past the proofreaders by hiding in words.
data Options {
  words: cli.File?,  // hide in the words from this file, in place of the game's own
  seed: Int?,        // build the same city as before
  save: cli.File?,   // keep the game in this file, or carry on with the one that's there
}

Options is cli.Cli {
  words as "-w --words FILE", seed as "-s --seed N", save as "--save FILE"
}

// A seed is shown on the screen, so a fresh one is kept short enough to type.
const fresh_seeds = 1_000_000

// With only long words, a few seeds in a hundred can't be built.
const fresh_tries = 5

// How long the program has to finish after a signal such as SIGTERM.
const time_to_stop = 5s

// Takes over the terminal, runs the view until it ends, and then puts the terminal back.
fn run_on_screen(edit app: App) -> ui.Ending {
  (ending, received) = terminal.full_screen(time_to_stop, screen => with ScreenIo = screen.io() {
    ui.run(
      edit app,
      ui.Options { uses_mouse: false },
      (edit draft, edit provider) => with ui.View = edit provider { view.show(edit draft) },
    )
  })

  // If a signal stopped the program, it exits by that signal once main has returned.
  if received is some(signal) { Signals.exit_with_signal(signal) }
  ending
}

// Why the program won't start.
data Refused { message: LogLine }

fn load_words(file: cli.File?) -> WordList {
  given = file else return WordList.built_in()
  read_words(given.path()) catch e { fail Refused { message: "can't read the word list: {e}" } }
}

fn read_words(path: Path) -> WordList {
  text = io.read(path)
  if words.is_utf16(text) { fail error.other("it's in UTF-16, so save it as UTF-8") }
  WordList.parse(text)
}

// A seed that the user gave is never swapped for another.
fn seeds_to_try(given: Int?) -> List<Int> {
  if given is some(seed) {
    [seed]
  } else {
    List.filled_by(fresh_tries, _ => Random.below(fresh_seeds))
  }
}

fn new_game(options: Options) -> App {
  list = load_words(options.words)
  if list.with_vowel(:a).is_empty() {
    fail Refused { message: "the word list needs a word whose only vowel is A, such as cat" }
  }

  game = Game.new(list, seeds_to_try(options.seed)) catch _ {
    advice: LogLine = if options.seed is some(seed) {
      " with seed {seed}: try another seed, or shorter words"
    } else {
      ": add some short ones"
    }

    fail Refused { message: "can't build streets around these words{advice}" }
  }

  App { game, is_users_list: options.words is not none }
}

// Refuses a --seed or a --words that isn't the saved game's own.
fn check_options(options: Options, game: Game) {
  has_other_words = options.words is not none and load_words(options.words).all != game.list.all
  has_other_seed = options.seed is some(seed) and seed != game.seed
  message: LogLine = match (has_other_seed, has_other_words) {
    (false, false) => return
    (true, false) => "its seed is {game.seed}, which differs from --seed"
    (false, true) => "its words differ from those of --words"
    (true, true) => "its seed is {game.seed}, and both --seed and --words differ from its own"
  }

  fail Refused { message }
}

fn carried_on_game(options: Options, take saved: SavedGame, name: Str) -> App {
  check_options(options, saved.game) catch e {
    fail Refused { message: "can't carry on from {name}: {e.message}" }
  }

  App { ..App.of(saved), is_carried_on: true }
}

fn new_game_in(edit file: SaveFile, options: Options) -> App {
  app = new_game(options)
  keeper.make(edit file, app.to_save()) catch e {
    fail Refused { message: "can't make {file.name}: {e.reason}" }
  }

  app
}

// Carries on the game that's in the file, or else starts a new one and saves it there.
fn kept_game(options: Options, given: cli.File) -> App {
  name = given.text()
  var (file, found) = keeper.open(given.path(), name) catch e {
    fail Refused { message: "can't use {name}: {e.reason}" }
  }

  app = match take found {
    some(saved) => carried_on_game(options, saved, name)
    none => new_game_in(edit file, options)
  }

  Kept.give_back(file)
  App { ..app, keeping: :saved(name) }
}

fn opening_game(options: Options) -> App {
  if options.save is some(file) { kept_game(options, file) } else { new_game(options) }
}

fn play(options: Options) -> u8 {
  var app = opening_game(options) catch e { return io.report(2, "vowel: {e.message}") }
  ending = run_on_screen(edit app) catch e {
    return io.report(1, "vowel: can't use the terminal: {e}")
  }

  if ending is :quit and app.keeping is :saved(name) and not app.game.is_won() {
    Console.print("To carry on, use --save {printf.replace_control_chars(name)}")
  }

  match ending {
    :quit => 0
    :interrupted => 130  // as a shell reports Ctrl-C
  }
}

fn main() -> u8 {
  options = cli.read<Options>("vowel") catch e { return cli.report(e) }
  with Kept = keeper.Slot {} { play(options) }
}
