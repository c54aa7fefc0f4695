// Reads the colors that a terminal with only 16 of them is sent.
import random
import extra/tui { Color, Run }
import ./app { App }
import ./drawings { drawn }
import ./grid { Spot }
import ./player { Player }
import ./sample_games { crowded_game, game_on, seeded_game }
import ./words { WordList }

// A color and its bright form count as one.
fn hue(color: Color) -> Color {
  hues: [Color; 8] = [:black, :red, :green, :yellow, :blue, :magenta, :cyan, :white]
  :numbered(number) = color else return color
  expect number < 16
  hues[number % 8]
}

data Glyph { symbol: Char, ink: Color, paper: Color }

// Returns all but the spaces.
fn glyphs_in(rows: [List<Run>]) -> List<Glyph> {
  var pane = tui.Pane.new(100, 30, 0)
  _ = pane.push(rows.map(row => tui.format_runs(row, :ansi16)).join("\r\n").bytes)
  var glyphs = List<Glyph>()
  for row in pane.frame(0).runs() {
    for run in row {
      (ink, paper) = (hue(run.style.color), hue(run.style.background))
      for symbol in run.text.chars {
        if symbol != ' ' { glyphs.push(Glyph { symbol, ink, paper }) }
      }
    }
  }

  glyphs
}

test "marks are black or white, and the light's letters and dots aren't yellow" {
  frame = Player.on_street(seeded_game(11)).frame_after("kk" + "l".repeat(15) + "w")
  expect frame.text().contains("turn 18 ")
  rows = frame.runs()
  for glyphs in [glyphs_in(rows[1..20]), glyphs_in(rows[21..22])] {
    for (sign, paper) in [('+', Color.green), ('x', Color.red)] {
      marks = glyphs.filter(glyph => glyph.symbol == sign)
      expect not marks.is_empty()
      for mark in marks { expect mark.paper == paper and mark.ink is :black | :white }
    }
  }

  on_map = glyphs_in(rows[1..20])
  for glyph in on_map { expect glyph.symbol != '·' or glyph.paper == :yellow }
  for symbol in "LG·".chars {
    lit = on_map.filter(glyph => glyph.symbol == symbol and glyph.paper == :yellow)
    expect not lit.is_empty() and lit.all(glyph => glyph.ink != :yellow)
  }
}

table paper_of_mark(sign: Char) -> Color? {
  '+' or '*' => Color.green
  '?'        => Color.yellow
  'x'        => Color.red
  else       => none
}

// Checks all that's on a background of the game's own once the keys have been typed, and returns
// it.
fn expect_legible(edit player: Player, keys: Str) -> List<Glyph> {
  glyphs = glyphs_in(player.frame_after(keys).runs()).filter(glyph => glyph.paper != :usual)
  for glyph in glyphs {
    expect glyph.ink != :usual and (glyph.ink != glyph.paper or glyph.symbol == '▒')
    if paper_of_mark(glyph.symbol) is some(paper) {
      expect glyph.paper == paper and glyph.ink is :black | :white
    }
  }

  glyphs
}

test "on a street, only a wall is drawn on its own color, and every mark is black or white" {
  set_time_limit(120s)
  var rng = random.new(1), met = Set<(Char, Color)>()
  hints = Map.of_pairs([(Spot { x: 1, y: 1 }, u8('O')), (Spot { x: 3, y: 3 }, u8('T'))])
  keys = "hjklhjklaiz pqn"
  for _ in 0..30 {
    var player =
      Player(App { game: crowded_game(edit rng, hints), page: :street, shows_hints: true })
    for _ in 0..12 {
      for glyph in expect_legible(edit player, "{Char(keys[rng.below(keys.size)])}") {
        met.add((glyph.symbol, glyph.paper))
      }
    }
  }

  // These streets had every mark, and all that the light can fall on, both in it and out of it.
  for sign in "+*?x(¶|".chars { expect met.any(((symbol, _)) => symbol == sign) }
  for symbol in "T[_o:#".chars {
    expect met.has((symbol, :yellow)) and met.has((symbol, :black))
  }

  expect met.has(('·', :yellow))
}

test "the same holds on a beat, in the help and at the ending" {
  start = drawn(["@$#>------", "###v", "###-", "###-"])
  var player = Player(App { game: game_on(start, WordList.parse("cat")) })
  (keys, symbols) = each(("\r", "╌╎"), ("", "+*?x_[|¶"), ("\rl".repeat(6), "AEIOU"))
  glyphs = expect_legible(edit player, keys)
  for symbol in symbols.chars { expect glyphs.any(glyph => glyph.symbol == symbol) }
}
