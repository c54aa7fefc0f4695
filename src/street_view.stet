// Draws a street, with three columns to a cell. Every mark is a character as well as a color.
import extra/tui { Color, Frame, Style }
import ./grid { Direction, Spot, Tile }
import ./marks { Mark }
import ./scene { Scene }
import ./words { WordList }

const cell_columns = 3

// In 16 colors, a pale ink becomes the same color as a dark background of its hue. So whatever is
// drawn on such a background is black or white.
const black = Color.numbered(16)
const white = Color.numbered(231)

const charcoal = Color.numbered(239)
const cream = Color.numbered(230)
const mint = Color.numbered(84)
const dark_green = Color.numbered(22)
const sky_blue = Color.numbered(117)
const pink = Color.numbered(213)
const orange = Color.numbered(215)
const gold = Color.numbered(220)
const brick = Color.numbered(131)
const scarlet = Color.numbered(160)
const crimson = Color.numbered(124)
const maroon = Color.numbered(52)

// The street has its own backgrounds, so that it can be read on a light terminal too.
pub const night = Color.numbered(234)
pub const lamplight = Color.numbered(58)

const wall_style = Style { color: charcoal }
const fixed_style = Style { color: cream, bold: true }
pub const gap_style = Style { color: mint, bold: true }
const hint_style = Style { color: sky_blue, italic: true }
pub const loose_style = Style { color: orange, bold: true }
pub const goal_style = Style { color: black, background: pink, bold: true }
const locked_style = Style { color: pink }
pub const her_style = Style { color: black, background: white, bold: true }
const caught_style = Style { color: white, background: scarlet, bold: true }
pub const proofreader_style = Style { color: white, background: crimson, bold: true }
pub const staring_style = Style { color: black, background: gold, bold: true }
const beat_style = Style { color: brick }

data Cell { text: Text, style: Style = Style {} }

// `hints` has the letters to pencil in on empty cells.
pub fn draw(edit frame: Frame, scene: Scene, list: WordList, hints: Map<Spot, u8>) {
  left = origin(frame.columns, grid.width * cell_columns, scene.spot.x * cell_columns + 1)
  top = origin(frame.rows, grid.height, scene.spot.y)
  for y in 0..grid.height {
    for x in 0..grid.width {
      spot = Spot { x, y }
      cell = cell_at(scene, spot, list, hints.get(spot))
      frame.put(left + x * cell_columns, top + y, cell.text, cell.style)
    }
  }

  for direction in Direction.all {
    mark = marks.mark_for(scene, :step(direction), list) else continue
    spot = scene.spot.toward(direction)
    text = marked(scene.board.at(spot), marks.symbol(mark))
    frame.put(left + spot.x * cell_columns, top + spot.y, text, mark_style(mark))
  }
}

pub table mark_style(mark: Mark) -> Style {
  :unseen           => Style { color: white, background: dark_green }
  :hidden(_)        => Style { color: black, background: mint, bold: true }
  :suspicious(_, _) => Style { color: black, background: gold, bold: true }
  :caught           => Style { color: white, background: maroon }
}

// A mark goes on both sides of a letter, so that the letter can still be read.
fn marked(tile: Tile, sign: Char) -> Text {
  match tile {
    :loose(letter) => "{sign}{Char(letter)}{sign}"
    :cage(vowel) => "{sign}{vowel.text()}{sign}"
    :gate => "{sign}".repeat(cell_columns)
    else => " {sign} "
  }
}

// Returns where the board begins along one side of the screen. It's centered if it fits, and
// otherwise it scrolls to keep `focus` in the middle.
fn origin(room: Int, size: Int, focus: Int) -> Int {
  if room >= size { (room - size) / 2 } else { (room / 2 - focus).clamp(room - size, 0) }
}

fn cell_at(scene: Scene, spot: Spot, list: WordList, hint: u8?) -> Cell {
  if spot == scene.spot {
    style = if scene.outcome is :caught { caught_style } else { her_style }
    return Cell { text: "({scene.worn.text()})", style }
  }

  if scene.proofreaders.first_where(reader => reader.spot == spot) is some(reader) {
    if reader.staring > 0 { return Cell { text: "?¶?", style: staring_style } }
    return Cell { text: pilcrow(reader.facing), style: proofreader_style }
  }

  var cell = ground(scene, spot, list, hint)
  if cell.style.background is :usual {
    cell.style.background = night
    if scene.is_watched(spot) { cell.light_up(scene.board.at(spot)) }
  }

  cell
}

// This is all that a proofreader's light does to a cell. The dot shows it even without color, and
// a fixed letter turns white because in 16 colors both cream and lamplight are yellow.
fn Cell.light_up(edit self, tile: Tile) {
  @style.background = lamplight
  match tile {
    :pavement if @text.is_blank() => (@text, @style.color) = (" · ", black)
    :fixed(_) => @style.color = white
    else => {}
  }
}

// A vowel is shown as its key. A consonant stays a capital, since a small x is a mark.
fn penciled(letter: u8) -> Text {
  if words.vowel_for(letter) is some(vowel) { " {vowel.name} " } else { ":{Char(letter)}:" }
}

table pilcrow(facing: Direction) -> Str {
  :left  => "<¶ "
  :right => " ¶>"
  :up    => " ¶^"
  :down  => " ¶v"
}

// Returns the cell as it looks with nobody on it, and no light.
fn ground(scene: Scene, spot: Spot, list: WordList, hint: u8?) -> Cell {
  match scene.board.at(spot) {
    :wall => Cell { text: "▒▒▒", style: wall_style }
    :pavement if hint is some(letter) => Cell { text: penciled(letter), style: hint_style }
    :pavement if scene.has_gap_at(spot, list) => Cell { text: " _ ", style: gap_style }
    :pavement => pavement(scene, spot)
    :fixed(letter) => Cell { text: " {Char(letter)} ", style: fixed_style }
    :loose(letter) => Cell { text: "[{Char(letter)}]", style: loose_style }
    :cage(vowel) => Cell { text: "|{vowel.text()}|", style: goal_style }
    :gate if scene.board.captive() is none => Cell { text: "OUT", style: goal_style }
    :gate => Cell { text: "###", style: locked_style }
  }
}

fn pavement(scene: Scene, spot: Spot) -> Cell {
  if scene.proofreaders.first_where(reader => reader.beat.covers(spot)) is some(reader) {
    return Cell { text: if reader.beat.heading.dx == 0 { " ╎ " } else { "╌╌╌" }, style: beat_style }
  }

  Cell { text: "   " }
}
