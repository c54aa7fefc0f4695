// Draws a street, with three columns to a cell. Every mark is a character as well as a color.
import extra/tui { Color, Frame, Style }
import ./grid { Direction, Spot, Tile }
import ./marks { Mark }
import ./scene { Scene }
import ./words { WordList }

const cell_columns = 3

// In 16 colors, a pale ink becomes the same color as a dark background of its hue. So whatever is
// drawn on such a background is black or white.
const black = Color.numbered(16)
const white = Color.numbered(231)

const wall_style = Style { color: :numbered(239) }
const fixed_style = Style { color: :numbered(230), bold: true }
const lit_fixed_style = Style { color: white, bold: true }
pub const gap_style = Style { color: :numbered(84), bold: true }
const hint_style = Style { color: :numbered(117), italic: true }
pub const loose_style = Style { color: :numbered(215), bold: true }
pub const goal_style = Style { color: black, background: :numbered(213), bold: true }
const locked_style = Style { color: :numbered(213) }
pub const her_style = Style { color: black, background: white, bold: true }

const caught_style = Style { color: white, background: :numbered(160), bold: true }

pub const proofreader_style = Style { color: white, background: :numbered(124), bold: true }

pub const staring_style = Style { color: black, background: :numbered(220), bold: true }
const beat_style = Style { color: :numbered(131) }

// The street has its own background, so that it can be read on a light terminal too.
pub const night = Color.numbered(234)
pub const lamplight = Color.numbered(58)
const lamplight_style = Style { color: black }

data Cell { text: Text, style: Style = Style {} }

// `hints` has the letters to pencil in on empty cells.
pub fn draw(edit frame: Frame, scene: Scene, list: WordList, hints: Map<Spot, u8>) {
  left = origin(frame.columns, grid.width * cell_columns, scene.spot.x * cell_columns + 1)
  top = origin(frame.rows, grid.height, scene.spot.y)
  for y in 0..grid.height {
    for x in 0..grid.width {
      spot = Spot { x, y }
      cell = cell_at(scene, spot, list, hints.get(spot))
      frame.put(left + x * cell_columns, top + y, cell.text, cell.style)
    }
  }

  for direction in Direction.all {
    mark = marks.mark_for(scene, :step(direction), list) else continue
    spot = scene.spot.toward(direction)
    text = marked(scene.board.at(spot), marks.symbol(mark))
    frame.put(left + spot.x * cell_columns, top + spot.y, text, mark_style(mark))
  }
}

pub table mark_style(mark: Mark) -> Style {
  :unseen           => Style { color: white, background: :numbered(22) }
  :hidden(_)        => Style { color: black, background: :numbered(84), bold: true }
  :suspicious(_, _) => staring_style
  :caught           => Style { color: white, background: :numbered(52) }
}

// A mark goes on both sides of a letter, so that the letter can still be read.
fn marked(tile: Tile, sign: Char) -> Text {
  match tile {
    :loose(letter) => "{sign}{Char(letter)}{sign}"
    :cage(vowel) => "{sign}{vowel.text()}{sign}"
    :gate => "{sign}".repeat(cell_columns)
    else => " {sign} "
  }
}

// Returns where the board begins along one side of the screen. It's centered if it fits, and
// otherwise it scrolls to keep `focus` in the middle.
fn origin(room: Int, size: Int, focus: Int) -> Int {
  if room >= size { (room - size) / 2 } else { (room / 2 - focus).clamp(room - size, 0) }
}

fn cell_at(scene: Scene, spot: Spot, list: WordList, hint: u8?) -> Cell {
  if spot == scene.spot {
    style = if scene.outcome is :caught { caught_style } else { her_style }
    return Cell { text: "({scene.worn.text()})", style }
  }

  if scene.proofreaders.first_where(reader => reader.spot == spot) is some(reader) {
    if reader.staring > 0 { return Cell { text: "?¶?", style: staring_style } }
    return Cell { text: pilcrow(reader.facing), style: proofreader_style }
  }

  is_lit = scene.is_watched(spot)
  var cell = ground(scene, spot, is_lit, list)
  if hint is some(letter) and scene.board.at(spot) is :pavement {
    cell = Cell { text: penciled(letter), style: hint_style }
  }

  if cell.style.background is :usual {
    cell.style.background = if is_lit { lamplight } else { night }
  }

  cell
}

// A vowel is shown as its key. A consonant stays a capital, since a small x is a mark.
fn penciled(letter: u8) -> Text {
  if words.vowel_for(letter) is some(vowel) { " {vowel.name} " } else { ":{Char(letter)}:" }
}

table pilcrow(facing: Direction) -> Str {
  :left  => "<¶ "
  :right => " ¶>"
  :up    => " ¶^"
  :down  => " ¶v"
}

fn ground(scene: Scene, spot: Spot, is_lit: Bool, list: WordList) -> Cell {
  match scene.board.at(spot) {
    :wall => Cell { text: "▒▒▒", style: wall_style }
    :pavement if scene.has_gap_at(spot, list) => Cell { text: " _ ", style: gap_style }
    :pavement => pavement(scene, spot, is_lit)
    :fixed(letter) if is_lit => Cell { text: " {Char(letter)} ", style: lit_fixed_style }
    :fixed(letter) => Cell { text: " {Char(letter)} ", style: fixed_style }
    :loose(letter) => Cell { text: "[{Char(letter)}]", style: loose_style }
    :cage(vowel) => Cell { text: "|{vowel.text()}|", style: goal_style }
    :gate if scene.board.captive() is none => Cell { text: "OUT", style: goal_style }
    :gate => Cell { text: "###", style: locked_style }
  }
}

fn pavement(scene: Scene, spot: Spot, is_lit: Bool) -> Cell {
  if scene.proofreaders.first_where(reader => reader.beat.covers(spot)) is some(reader) {
    return Cell { text: if reader.beat.heading.dx == 0 { " ╎ " } else { "╌╌╌" }, style: beat_style }
  }

  if is_lit { Cell { text: " · ", style: lamplight_style } } else { Cell { text: "   " } }
}
