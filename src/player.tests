// Types keys into the app and draws it, with no terminal.
import extra/term_ui as ui
import extra/tui { Frame }
import ./app { App }
import ./game { Game }
import ./view

pub data Player { app: App, session: ui.Session }

// `size` is the screen's columns and rows.
pub fn Player.new(take app: App, size: (Int, Int) = (80, 24)) -> Player {
  Player { app, session: ui.Session.new(size) }
}

// Starts with the opening help closed.
pub fn Player.on_street(take game: Game, size: (Int, Int) = (80, 24)) -> Player {
  Player(App { game, page: :street }, size)
}

// Returns the screen, with its colors, once the keys have been typed.
pub fn Player.frame_after(edit self, keys: Str) -> Frame {
  @session.send_keys(keys)
  @session.render((edit provider) => with ui.View = edit provider { view.show(edit @app) })
}

pub fn Player.press(edit self, keys: Str) -> Text { @frame_after(keys).text() }

pub fn turn_on(screen: Str) -> Int? { (try screen.cut_text("turn ").1).cut(' ').0.to_int() }

// Returns the turn that's shown after each of the keys.
pub fn Player.turns_after(edit self, keys: Str) -> List<Int?> {
  keys.char_list().map(key => turn_on(@press("{key}")))
}
