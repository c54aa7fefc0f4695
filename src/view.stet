// What the screen shows, and what each key does.
import extra/term_ui as ui
import extra/tui { Frame, Key, Run, Style }
import ./app { App }
import ./cards { Card }
import ./keeper { Keeping }
import ./scene { Move }
import ./status_view
import ./street_view

const key_line = "arrows move  space wait  aeiou disguise  z undo  p hints  ? help  q quit"

// A card's text wraps here even on a wider screen, so that its rows stay easy to read.
const widest_card = 76

// If the save didn't work, the street says why.
fn quit_if_saved(edit app: App) {
  if app.keeping is :saved(_) { ui.quit() } else { app.turn_to(:street) }
}

// Returns what the bottom row has to say about saving, on every page.
fn notice_for(app: App) -> Run? {
  match app.keeping {
    :failed(reason) => Run { text: "Not saved: {reason}", style: status_view.bad }
    :saved(name) if app.has_asked_to_save => Run {
      text: "Saved in {name}",
      style: status_view.good,
    }
    :saved(_) | :not_kept => none
  }
}

// This runs again after every key, so the state only changes inside a handler.
pub fn show(edit app: App) {
  // Any key at all ends "Saved in", and then goes on to its own handler. It would be lost on the
  // way if this one went when it had run, so this is here for as long as the game is kept.
  if app.keeping is not :not_kept {
    ui.intercept_keys(_ => {
      app.has_asked_to_save = false
      false
    })
  }

  if app.game.is_won() {
    show_card(cards.ending(app.game, app.is_users_list), notice_for(app), edit app.scrolled)
    on_key(key => {
      match key {
        :enter | :char('q') => ui.quit()
        :char('s') if app.keeping is :failed(_) => app.save_on_request()
        else => return false
      }

      true
    })

    return
  }

  match app.page {
    :help => {
      help = cards.how_to_play(app.game.list, app.is_users_list, app.is_carried_on)
      show_card(help, notice_for(app), edit app.scrolled)
      on_key(key => {
        match key {
          :enter | :escape | :char('?') => app.turn_to(:street)
          :char('q') => app.ask_to_quit()
          :char('s') if app.keeping is :failed(_) => app.save_on_request()
          else => return false
        }

        true
      })
    }
    :street => {
      street(app)
      street_keys(edit app)
    }
    :confirming_quit => {
      street(app)
      ui.dialog("quit", "Leave the city?", () => {
        ui.text("{on_quitting(app.keeping)} Press y to quit, or n to stay.")
        if app.keeping is not :saved(_) { ui.text("Press s to save it and then quit.") }
        on_key(key => {
          match key {
            :char('y') if app.keeping is not :saved(_) => ui.quit()
            // The file may have gone or changed since the question called the game saved.
            :char('y') => {
              app.make_sure_of_save()
              quit_if_saved(edit app)
            }
            :char('s') => {
              app.save_on_request()
              quit_if_saved(edit app)
            }
            :char('n') | :escape => app.turn_to(:street)
            else => return false
          }

          true
        })
      })
    }
  }
}

table on_quitting(keeping: Keeping) -> Str {
  :saved(_)  => "This game is saved."
  :failed(_) => "This game will be lost, as it isn't saved."
  :not_kept  => "This game will be lost."
}

fn street(app: App) {
  game = app.game
  hints = if app.shows_hints { game.level().hints } else { Map() }
  fitted(columns => status_view.heading(game, columns))
  ui.canvas((edit frame) => street_view.draw(edit frame, game.scene, game.list, hints))
  centered([status_view.message(game)])
  fitted(columns => status_view.step_marks(game.scene, game.list, columns))
  fitted(columns => status_view.disguise_marks(game.scene, game.list, columns))
  centered([notice_for(app) else Run { text: key_line, style: Style { dim: true } }])
}

fn street_keys(edit app: App) {
  on_key(key => {
    before = app.to_save()
    match key {
      :char('q') => app.ask_to_quit()
      :char('?') => app.turn_to(:help)
      :char('z') | :backspace => app.game.take_back()
      :char('p') => app.shows_hints = not app.shows_hints
      :char('r') => app.game.restart_street()
      :char('s') => app.save_on_request()
      :char('w') => app.game.wait_for_a_change()
      :enter => app.game.enter_next_street()
      else => app.game.play(move_for(key) else return false)
    }

    // The screen isn't drawn until this handler has returned.
    app.save_if_changed(before)
    true
  })
}

// Every key is read through here, so that a capital acts as its small letter. `handle` returns
// whether it took the key. Each one that's asked costs a run of the view, so a page has few.
fn on_key(handle: fn(Key) -> Bool) {
  ui.intercept_keys(event => match event {
    :key(:char(letter), :plain) => handle(:char(letter.lower_ascii()))
    :key(key, :plain) => handle(key)
    :key(:char('h'), :ctrl) => handle(:backspace)  // Some terminals send it as this.
    else => false
  })
}

// Draws the card as one block, in the middle of the screen if it fits, and otherwise scrolls it.
// Its prompt is always at the bottom, with only a notice below it.
fn show_card(card: Card, notice: Run?, edit scrolled: Int) {
  ui.with_size((columns, screen_rows) => {
    rows = card.paragraphs.flat_map(paragraph => paragraph.rows(min(columns, widest_card)))
    room = max(screen_rows - (if notice is none { 1 } else { 2 }), 0)
    furthest = max(rows.size - room, 0)
    first = min(scrolled, furthest)  // The screen may have grown since she scrolled.
    on_key(key => {
      match key {
        :up | :char('k') => scrolled = max(first - 1, 0)
        :down | :char('j') => scrolled = min(first + 1, furthest)
        else => return false
      }

      true
    })

    left = max(columns - (rows.map(row => tui.row_width(row)).max() else 0), 0) / 2
    top = max(room - rows.size, 0) / 2
    ui.canvas((edit frame) => {
      for i, row in rows[first..].first_items(room) { put_text(edit frame, left, top + i, row) }
    })

    more = scroll_hint(first > 0, first < furthest)
    centered([Run { text: card.prompt, style: Style { bold: true } }, Run { text: more }])
    if notice is some(run) { centered([run]) }
  })
}

table scroll_hint(has_more_above: Bool, has_more_below: Bool) -> Str {
  false | false => ""
  false | true  => "   more ↓"
  true  | true  => "   more ↑↓"
  true  | false => "   more ↑"
}

fn centered(runs: [Run]) { fitted(_ => copy runs) }

// Centers a row that depends on how many columns there are.
fn fitted(row_for: fn(Int) -> List<Run>) {
  ui.canvas(height: :fixed(1), (edit frame) => {
    runs = row_for(frame.columns)
    put_text(edit frame, max(frame.columns - tui.row_width(runs), 0) / 2, 0, runs)
  })
}

// A row that's cut off ends in an ellipsis, so that part of a number can't pass for all of it.
fn put_text(edit frame: Frame, column: Int, row: Int, runs: [Run]) {
  frame.put_row(column, row, runs)
  if column + tui.row_width(runs) > frame.columns {
    frame.put(frame.columns - 1, row, "…", Style {})
  }
}

table move_for(key: Key) -> Move? {
  :left or :char('h')      => Move.step(:left)
  :right or :char('l')     => Move.step(:right)
  :up or :char('k')        => Move.step(:up)
  :down or :char('j')      => Move.step(:down)
  :char('a')               => Move.wear(:a)
  :char('e')               => Move.wear(:e)
  :char('i')               => Move.wear(:i)
  :char('o')               => Move.wear(:o)
  :char('u')               => Move.wear(:u)
  :char(' ') or :char('.') => Move.wait
  else                     => none
}
