// Text that wraps to the width of the screen. `tui.wrap` isn't used, since it can also break a row
// inside `--seed` or `?¶?`.
import extra/tui { Run }

// Text that stays on one row, with the spaces that follow it.
pub type Phrase = List<Run>

// `lead` begins the first row, and the other rows are indented as far.
pub data Paragraph { lead: List<Run> = [], phrases: List<Phrase> = [] }

// Makes a phrase of each word, so that a row can end after any of them.
pub fn word_by_word(text: Str) -> List<Phrase> {
  text.words().map(word => List.filled(1, Run { text: "{word} " }))
}

// A row is only wider than `columns` if it has just one phrase.
pub fn Paragraph.rows(self, columns: Int) -> List<List<Run>> {
  indent = Run { text: " ".repeat(tui.row_width(@lead)) }
  var rows = List<List<Run>>(), row = copy @lead
  for i, phrase in @phrases {
    if i > 0 and tui.row_width(row) + tui.row_width(trimmed(phrase)) > columns {
      rows.push(trimmed(replace(edit row, [indent])))
    }

    row += phrase
  }

  rows.push(trimmed(row))
  rows
}

fn trimmed(take row: List<Run>) -> List<Run> {
  var runs = row
  tui.trim_row_end(edit runs)
  runs
}
