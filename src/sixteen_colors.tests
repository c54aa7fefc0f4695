// Reads the colors that a terminal with only 16 of them is sent.
import extra/tui { Color, Run }
import ./game { Game }
import ./screen { render }
import ./view { App }
import ./words { WordList }

// A color and its bright form count as one.
fn hue(color: Color) -> Color {
  hues: [Color; 8] = [:black, :red, :green, :yellow, :blue, :magenta, :cyan, :white]
  :numbered(number) = color else return color
  expect number < 16
  hues[number % 8]
}

data Glyph { symbol: Char, ink: Color, paper: Color }

// Returns all but the spaces.
fn glyphs_in(rows: [List<Run>]) -> List<Glyph> {
  var pane = tui.Pane.new(100, 30, 0)
  _ = pane.push(rows.map(row => tui.format_runs(row, :ansi16)).join("\r\n").bytes)
  var glyphs = List<Glyph>()
  for row in pane.frame(0).runs() {
    for run in row {
      (ink, paper) = (hue(run.style.color), hue(run.style.background))
      for symbol in run.text.chars {
        if symbol != ' ' { glyphs.push(Glyph { symbol, ink, paper }) }
      }
    }
  }

  glyphs
}

test "marks are black or white, and the light's letters and dots aren't yellow" {
  var app = App { game: Game.new(WordList.built_in(), [11]), page: :street }
  frame = render(edit app, "kk" + "l".repeat(15) + "w", (80, 24))
  expect frame.text().contains("turn 18 ")
  rows = frame.runs()
  for glyphs in [glyphs_in(rows[1..20]), glyphs_in(rows[21..22])] {
    for (sign, paper) in [('+', Color.green), ('x', Color.red)] {
      marks = glyphs.filter(glyph => glyph.symbol == sign)
      expect not marks.is_empty()
      for mark in marks { expect mark.paper == paper and mark.ink is :black | :white }
    }
  }

  on_map = glyphs_in(rows[1..20])
  for glyph in on_map { expect glyph.symbol != '·' or glyph.paper == :yellow }
  for symbol in "LG·".chars {
    lit = on_map.filter(glyph => glyph.symbol == symbol and glyph.paper == :yellow)
    expect not lit.is_empty() and lit.all(glyph => glyph.ink != :yellow)
  }
}
