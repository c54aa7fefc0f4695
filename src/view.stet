// What each page shows, and what each key does there.
import extra/term_ui as ui
import extra/tui { Key, Run, Style }
import ./app { App }
import ./card_view
import ./cards { Card }
import ./keeper { Keeping }
import ./keyboard { on_key }
import ./scene { Move }
import ./status_view
import ./street_view
import ./text_rows { centered, fitted }

const key_line = "arrows move  space wait  aeiou disguise  z undo  p hints  ? help  q quit"

// This runs again after every key, so the state only changes inside a handler.
pub fn show(edit app: App) {
  end_saved_notice_at_any_key(edit app)
  match app.page {
    _ if app.game.is_won() => show_ending(edit app)
    :help => show_help(edit app)
    :street => show_street(edit app)
    :confirming_quit => show_question(edit app)
  }
}

// Returns what the bottom row has to say about saving, on every page.
fn notice_for(app: App) -> Run? {
  match app.keeping {
    :failed(reason) => Run { text: "Not saved: {reason}", style: status_view.bad }
    :saved(name) if app.has_asked_to_save => Run {
      text: "Saved in {name}",
      style: status_view.good,
    }
    :saved(_) | :not_kept => none
  }
}

// This sees every key, even one that `on_key` would ignore, and passes it on to the page.
fn end_saved_notice_at_any_key(edit app: App) {
  // Don't narrow this to when "Saved in" is showing. The handler would then remove itself while it
  // was passing a key on, and the page would never get that key.
  if app.keeping is :not_kept { return }
  ui.intercept_keys(_ => {
    app.has_asked_to_save = false
    false
  })
}

// On any card, s only tries a failed save again. `handle` has the keys of this one.
fn show_card(edit app: App, card: Card, handle: fn(edit App, Key) -> Bool) {
  card_view.show(card, notice_for(app), edit app.scrolled)
  on_key(key => {
    match key {
      :char('s') if app.keeping is :failed(_) => app.save_on_request()
      else => return handle(edit app, key)
    }

    true
  })
}

fn show_help(edit app: App) {
  help = cards.how_to_play(app.game.list, app.is_users_list, app.is_carried_on)
  show_card(edit app, help, handle_help_key)
}

fn handle_help_key(edit app: App, key: Key) -> Bool {
  match key {
    :enter | :escape | :char('?') => app.turn_to(:street)
    :char('q') => app.ask_to_quit()
    else => return false
  }

  true
}

fn show_ending(edit app: App) {
  show_card(edit app, cards.ending(app.game, app.is_users_list), handle_ending_key)
}

fn handle_ending_key(edit _app: App, key: Key) -> Bool {
  if key is not :enter | :char('q') { return false }
  ui.quit()
  true
}

fn show_street(edit app: App) {
  draw_street(app)
  on_key(key => handle_street_key(edit app, key))
}

fn draw_street(app: App) {
  game = app.game
  hints = if app.shows_hints { game.level().hints } else { Map() }
  fitted(columns => status_view.heading(game, columns))
  ui.canvas((edit frame) => street_view.draw(edit frame, game.scene, game.list, hints))
  centered([status_view.message(game)])
  fitted(columns => status_view.step_marks(game.scene, game.list, columns))
  fitted(columns => status_view.disguise_marks(game.scene, game.list, columns))
  centered([notice_for(app) else Run { text: key_line, style: Style { dim: true } }])
}

fn handle_street_key(edit app: App, key: Key) -> Bool {
  before = app.to_save()
  match key {
    :char('q') => app.ask_to_quit()
    :char('?') => app.turn_to(:help)
    :char('z') | :backspace => app.game.take_back()
    :char('p') => app.shows_hints = not app.shows_hints
    :char('r') => app.game.restart_street()
    :char('s') => app.save_on_request()
    :char('w') => app.game.wait_for_a_change()
    :enter => app.game.enter_next_street()
    else => app.game.play(move_for(key) else return false)
  }

  // The screen isn't drawn until this handler has returned.
  app.save_if_changed(before)
  true
}

table move_for(key: Key) -> Move? {
  :left or :char('h')      => Move.step(:left)
  :right or :char('l')     => Move.step(:right)
  :up or :char('k')        => Move.step(:up)
  :down or :char('j')      => Move.step(:down)
  :char('a')               => Move.wear(:a)
  :char('e')               => Move.wear(:e)
  :char('i')               => Move.wear(:i)
  :char('o')               => Move.wear(:o)
  :char('u')               => Move.wear(:u)
  :char(' ') or :char('.') => Move.wait
  else                     => none
}

fn show_question(edit app: App) {
  draw_street(app)
  ui.dialog("quit", "Leave the city?", () => {
    ui.text("{on_quitting(app.keeping)} Press y to quit, or n to stay.")
    if app.keeping is not :saved(_) { ui.text("Press s to save it and then quit.") }
    on_key(key => handle_question_key(edit app, key))
  })
}

table on_quitting(keeping: Keeping) -> Str {
  :saved(_)  => "This game is saved."
  :failed(_) => "This game will be lost, as it isn't saved."
  :not_kept  => "This game will be lost."
}

fn handle_question_key(edit app: App, key: Key) -> Bool {
  match key {
    :char('y') if app.keeping is not :saved(_) => ui.quit()
    // The file may have gone or changed since the question called the game saved.
    :char('y') => {
      app.make_sure_of_save()
      quit_if_saved(edit app)
    }
    :char('s') => {
      app.save_on_request()
      quit_if_saved(edit app)
    }
    :char('n') | :escape => app.turn_to(:street)
    else => return false
  }

  true
}

// If the save didn't work, the street says why.
fn quit_if_saved(edit app: App) {
  if app.keeping is :saved(_) { ui.quit() } else { app.turn_to(:street) }
}
