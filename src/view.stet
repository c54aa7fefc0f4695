// What the screen shows, and what each key does.
import extra/term_ui as ui
import extra/tui { Key, Run, Style }
import ./game { Game }
import ./scene { Move }
import ./status_view
import ./street_view

const key_line = "arrows move  space wait  a e i o u disguise  z undo  r restart  q quit"

// This runs again after every key, so the state only changes inside a handler.
pub fn show(edit game: Game) {
  centered(status_view.heading(game))
  ui.canvas((edit frame) => street_view.draw(edit frame, game.scene, game.list))
  centered([status_view.message(game)])
  centered(status_view.step_marks(game.scene, game.list))
  centered(status_view.disguise_marks(game.scene, game.list))
  centered([Run { text: key_line, style: Style { dim: true } }])

  if ui.is_pressed(:char('q')) { ui.quit() }
  if ui.is_pressed(:char('z')) or ui.is_pressed(:backspace) { game.take_back() }
  if ui.is_pressed(:char('r')) { game.restart_street() }
  if ui.is_pressed(:enter) {
    if game.is_won() { ui.quit() } else { game.enter_next_street() }
  }

  ui.intercept_keys(event => {
    :key(key, :plain) = event else return false
    game.play(move_for(key) else return false)
    true
  })
}

fn centered(runs: [Run]) {
  ui.canvas(height: :fixed(1), (edit frame) => {
    frame.put_row(max(frame.columns - tui.row_width(runs), 0) / 2, 0, runs)
  })
}

table move_for(key: Key) -> Move? {
  :left or :char('h')      => Move.step(:left)
  :right or :char('l')     => Move.step(:right)
  :up or :char('k')        => Move.step(:up)
  :down or :char('j')      => Move.step(:down)
  :char('a')               => Move.wear(:a)
  :char('e')               => Move.wear(:e)
  :char('i')               => Move.wear(:i)
  :char('o')               => Move.wear(:o)
  :char('u')               => Move.wear(:u)
  :char(' ') or :char('.') => Move.wait
  else                     => none
}
