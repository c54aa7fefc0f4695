// The lines of text above and below the street.
import extra/tui { Run, Style }
import ./city { Street }
import ./game { Game }
import ./marks { Mark }
import ./scene { Move, Refusal, Scene }
import ./street_view
import ./words { Vowel, WordList }

const strong = Style { bold: true }
const faint = Style { dim: true }
pub const good = Style { color: :green, bold: true }
const wary = Style { color: :yellow, bold: true }
pub const bad = Style { color: :red, bold: true }

// The street's title is left out if it would push the seed off the screen.
pub fn heading(game: Game, columns: Int) -> List<Run> {
  brief: List<Run> = [
    Run { text: "street {Int(game.street) + 1} of {Street.all.size}   turn {game.scene.turns}" },
    Run { text: "   seed {game.seed}", style: faint },
  ]
  full = [Run { text: "{game.street.title}   ", style: strong }] + brief
  if tui.row_width(full) <= columns { full } else { brief }
}

// Says the most pressing thing about where she stands.
pub fn message(game: Game) -> Run {
  current = game.scene
  match current.outcome {
    :caught => return Run {
      text: "Caught and deleted! Press z to take that back, or r to restart the street.",
      style: bad,
    }
    :escaped => return Run { text: "You slip through the gate. Press Enter.", style: good }
    :at_large => {}
  }

  if game.refusal is some(refusal) { return Run { text: explanation(refusal) } }
  if current.proofreaders.any(reader => reader.staring > 0) {
    return Run {
      text: "\"That's not the word I saw there.\" He stops, and looks all around.",
      style: wary,
    }
  }

  if current.word(game.list) is some(word) {
    return Run { text: "You're hidden in {word.utf8_lossy()}.", style: good }
  }

  if current.is_watched(current.spot) {
    return Run { text: "He's about to see you. Hide, or get out of the light!", style: wary }
  }

  Run { text: goal(game) }
}

table explanation(refusal: Refusal) -> Str {
  :blocked        => "That way is blocked."
  :gate_locked    => "You can't leave a vowel behind. Open the cage first."
  :not_freed      => "You haven't freed that vowel yet."
  :already_worn   => "You're already wearing that vowel."
  :over           => "This street is over."
  :unsafe_to_wait => "It isn't safe to wait here."
}

fn goal(game: Game) -> Text {
  if game.scene.board.captive() is some(vowel) { return "Reach the cage, and free {vowel.text()}." }
  vowel = game.street.captive else return "Slip from word to word, and reach the way OUT."
  "{vowel.text()} is free! Press {vowel.name} for that disguise, and reach the way OUT."
}

pub fn step_marks(current: Scene, list: WordList, columns: Int) -> List<Run> {
  moves: List<(Text, Move)> = [
    ("←", :step(:left)),
    ("↑", :step(:up)),
    ("↓", :step(:down)),
    ("→", :step(:right)),
    ("wait", :wait),
  ]
  row_of_marks(moves, current, list, columns)
}

pub fn disguise_marks(current: Scene, list: WordList, columns: Int) -> List<Run> {
  row_of_marks(Vowel.all.map(vowel => (vowel.text(), Move.wear(vowel))), current, list, columns)
}

// The words are left out if they would push a mark off the screen, or be cut into other words.
fn row_of_marks(moves: [(Text, Move)], current: Scene, list: WordList, columns: Int) -> List<Run> {
  var full = List<Run>(), brief = List<Run>()
  for (name, move) in moves {
    mark = marks.mark_for(current, move, list) else continue
    full += labeled(name, mark, caption_for(mark))
    brief += labeled(name, mark, "")
  }

  if tui.row_width(full) <= columns { full } else { brief }
}

fn caption_for(mark: Mark) -> Text {
  match mark {
    :hidden(word) => " {word.utf8_lossy()}"
    :suspicious(word, before) => " {word.utf8_lossy()}, was {before.utf8_lossy()}"
    :unseen | :caught => ""
  }
}

fn labeled(name: Str, mark: Mark, words: Str) -> List<Run> {
  [
    Run { text: " {name} ", style: strong },
    Run { text: " {marks.symbol(mark)}{words} ", style: street_view.mark_style(mark) },
    Run { text: " " },
  ]
}
