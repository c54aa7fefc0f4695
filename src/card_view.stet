// Lays a card out on the screen, and scrolls it.
import extra/term_ui as ui
import extra/tui { Run, Style }
import ./cards { Card }
import ./keyboard { on_key }
import ./text_rows { centered, put_text }

// A card's text wraps here even on a wider screen, so that its rows stay easy to read.
const widest_card = 76

// Draws the card as one block, in the middle of the screen if it fits, and otherwise scrolls it.
// Its prompt is always at the bottom, with only a notice below it.
pub fn show(card: Card, notice: Run?, edit scrolled: Int) {
  ui.with_size((columns, screen_rows) => {
    rows = card.paragraphs.flat_map(paragraph => paragraph.rows(min(columns, widest_card)))
    room = max(screen_rows - (if notice is none { 1 } else { 2 }), 0)
    furthest = max(rows.size - room, 0)
    first = min(scrolled, furthest)  // The screen may have grown since she scrolled.
    on_key(key => {
      match key {
        :up | :char('k') => scrolled = max(first - 1, 0)
        :down | :char('j') => scrolled = min(first + 1, furthest)
        else => return false
      }

      true
    })

    left = max(columns - (rows.map(row => tui.row_width(row)).max() else 0), 0) / 2
    top = max(room - rows.size, 0) / 2
    ui.canvas((edit frame) => {
      for i, row in rows[first..].first_items(room) { put_text(edit frame, left, top + i, row) }
    })

    more = scroll_hint(first > 0, first < furthest)
    centered([Run { text: card.prompt, style: Style { bold: true } }, Run { text: more }])
    if notice is some(run) { centered([run]) }
  })
}

table scroll_hint(has_more_above: Bool, has_more_below: Bool) -> Str {
  false | false => ""
  false | true  => "   more ↓"
  true  | true  => "   more ↑↓"
  true  | false => "   more ↑"
}
