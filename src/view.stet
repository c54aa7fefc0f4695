// What the screen shows, and what each key does.
import extra/term_ui as ui
import extra/tui { Key, Run, Style }
import ./marks { Mark }
import ./scene { Move, Scene }
import ./street_view
import ./words { Vowel, WordList }

// This runs again after every key, so the state only changes inside a handler.
pub fn show(edit current: Scene, list: WordList) {
  ui.label("A Vowel at Large   turn {current.turns}", align: :center)
  ui.canvas((edit frame) => street_view.draw(edit frame, current, list))
  ui.label(status(current, list), align: :center)
  centered(step_marks(current, list))
  centered(disguise_marks(current, list))
  ui.label("arrows move   a e i o u disguise   space wait   q quit", align: :center)

  if ui.is_pressed(:char('q')) { ui.quit() }
  ui.intercept_keys(event => {
    :key(key, :plain) = event else return false
    move = move_for(key) else return false
    current.play(move, list) catch _ {}
    true
  })
}

fn status(current: Scene, list: WordList) -> Text {
  if current.outcome is :caught { return "Caught!" }
  word = current.word(list) else return "You're in the open."
  "You're hidden in {word.utf8_lossy()}."
}

fn centered(runs: [Run]) {
  ui.canvas(height: :fixed(1), (edit frame) => {
    frame.put_row(max(frame.columns - tui.row_width(runs), 0) / 2, 0, runs)
  })
}

fn step_marks(current: Scene, list: WordList) -> List<Run> {
  moves = [
    ("←", Move.step(:left)),
    ("↑", :step(:up)),
    ("↓", :step(:down)),
    ("→", :step(:right)),
    ("wait", :wait),
  ]
  moves.flat_map(((name, move)) => labeled(name, marks.mark_for(current, move, list)))
}

fn disguise_marks(current: Scene, list: WordList) -> List<Run> {
  Vowel.all.flat_map(vowel => labeled(vowel.text(), marks.mark_for(current, :wear(vowel), list)))
}

// Returns nothing for a move that can't be made.
fn labeled(name: Str, mark: Mark?) -> List<Run> {
  known = mark else return []
  words = match known {
    :hidden(word) => " {word.utf8_lossy()}"
    :suspicious(word, before) => " {word.utf8_lossy()}, was {before.utf8_lossy()}"
    :unseen | :caught => ""
  }

  [
    Run { text: " {name} ", style: Style { bold: true } },
    Run { text: " {street_view.symbol(known)}{words} ", style: street_view.mark_style(known) },
    Run { text: " " },
  ]
}

table move_for(key: Key) -> Move? {
  :left or :char('h')      => Move.step(:left)
  :right or :char('l')     => Move.step(:right)
  :up or :char('k')        => Move.step(:up)
  :down or :char('j')      => Move.step(:down)
  :char('a')               => Move.wear(:a)
  :char('e')               => Move.wear(:e)
  :char('i')               => Move.wear(:i)
  :char('o')               => Move.wear(:o)
  :char('u')               => Move.wear(:u)
  :char(' ') or :char('.') => Move.wait
  else                     => none
}
