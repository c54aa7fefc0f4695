// What the screen shows, and what each key does.
import extra/term_ui as ui
import extra/tui { Key }
import ./scene { Move, Scene }
import ./street_view
import ./words { WordList }

// This runs again after every key, so the state only changes inside a handler.
pub fn show(edit current: Scene, list: WordList) {
  ui.label("A Vowel at Large   turn {current.turns}", align: :center)
  ui.canvas((edit frame) => street_view.draw(edit frame, current))
  ui.label(status(current, list), align: :center)
  ui.label("arrows move   a e i o u disguise   space wait   q quit", align: :center)

  if ui.is_pressed(:char('q')) { ui.quit() }
  ui.intercept_keys(event => {
    :key(key, :plain) = event else return false
    move = move_for(key) else return false
    current.play(move, list) catch _ {}
    true
  })
}

fn status(current: Scene, list: WordList) -> Text {
  if current.outcome is :caught { return "Caught!" }
  word = current.word(list) else return "You're in the open."
  "You're hidden in {word.utf8_lossy()}."
}

table move_for(key: Key) -> Move? {
  :left or :char('h')      => Move.step(:left)
  :right or :char('l')     => Move.step(:right)
  :up or :char('k')        => Move.step(:up)
  :down or :char('j')      => Move.step(:down)
  :char('a')               => Move.wear(:a)
  :char('e')               => Move.wear(:e)
  :char('i')               => Move.wear(:i)
  :char('o')               => Move.wear(:o)
  :char('u')               => Move.wear(:u)
  :char(' ') or :char('.') => Move.wait
  else                     => none
}
