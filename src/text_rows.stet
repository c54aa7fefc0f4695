// Puts single rows of text on the screen.
import extra/term_ui as ui
import extra/tui { Frame, Run, Style }

pub fn centered(runs: [Run]) { fitted(_ => copy runs) }

// Centers a row that depends on how many columns there are.
pub fn fitted(row_for: fn(Int) -> List<Run>) {
  ui.canvas(height: :fixed(1), (edit frame) => {
    runs = row_for(frame.columns)
    put_text(edit frame, max(frame.columns - tui.row_width(runs), 0) / 2, 0, runs)
  })
}

// A row that's cut off ends in an ellipsis, so that part of a number can't pass for all of it.
pub fn put_text(edit frame: Frame, column: Int, row: Int, runs: [Run]) {
  frame.put_row(column, row, runs)
  if column + tui.row_width(runs) > frame.columns {
    frame.put(frame.columns - 1, row, "…", Style {})
  }
}
