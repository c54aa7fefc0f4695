// The ground that a street is drawn on: cells, directions, and what each cell holds.
import ./words { Vowel }

// At three columns to a cell, this and five rows of text fit a terminal of 80 by 24.
pub const width = 25
pub const height = 19

pub table Direction | dx: Int | dy: Int {
  left              | -1      | 0
  right             | 1       | 0
  up                | 0       | -1
  down              | 0       | 1
}

pub table Direction.opposite(self) -> Direction {
  :left  => :right
  :right => :left
  :up    => :down
  :down  => :up
}

pub table Direction.sideways(self) -> Direction {
  :left or :right => :down
  :up or :down    => :right
}

pub data Spot { x: Int, y: Int }

pub fn Spot.toward(self, direction: Direction, steps: Int = 1) -> Spot {
  // The claims on a turn find cells by this function too, so it has one that doesn't use the table.
  claim match direction {
    :left => result.x == @x - steps and result.y == @y
    :right => result.x == @x + steps and result.y == @y
    :up => result.x == @x and result.y == @y - steps
    :down => result.x == @x and result.y == @y + steps
  }

  Spot { x: @x + direction.dx * steps, y: @y + direction.dy * steps }
}

// Returns how far ahead `other` is for someone who faces that way. It's negative if it's behind.
pub fn Spot.distance_along(self, direction: Direction, other: Spot) -> Int {
  (other.x - @x) * direction.dx + (other.y - @y) * direction.dy
}

pub fn Spot.is_on_board(self) -> Bool { 0 <= @x < width and 0 <= @y < height }

pub type Tile = wall | pavement | fixed(u8) | loose(u8) | cage(Vowel) | gate

// A vowel behind bars isn't part of any word.
pub fn Tile.letter(self) -> u8? {
  match self {
    :fixed(letter) | :loose(letter) => letter
    :wall | :pavement | :cage(_) | :gate => none
  }
}

pub type Board { tiles: List<Tile> } where tiles.size == width * height

// Returns a board that's all wall.
pub fn Board.new() -> Board { Board { tiles: List.filled(width * height, Tile.wall) } }

// Everything beyond the board is wall.
pub fn Board.at(self, spot: Spot) -> Tile {
  claim result == @tile(spot.x, spot.y)

  if spot.is_on_board() { @tiles[spot.y * width + spot.x] } else { :wall }
}

// This is `at` for claims, whose arithmetic has no limits.
pub spec fn Board.tile(self, x: Int, y: Int) -> Tile {
  if 0 <= x < width and 0 <= y < height { @tiles[y * width + x] } else { :wall }
}

pub fn Board.put(edit self, spot: Spot, tile: Tile) {
  require spot.is_on_board()

  @tiles[spot.y * width + spot.x] = tile
}

// Returns a vowel that's still in its cage.
pub fn Board.captive(self) -> Vowel? {
  claim if result is none {
    every spot: Spot { @at(spot) is not :cage(_) }
  }

  claim if result is some(vowel) {
    any spot: Spot { @at(spot) == :cage(vowel) }
  }

  proof if @tiles.find_where(tile => tile is :cage(_)) is some(index) {
    prove @at(Spot { x: index % width, y: index / width }) == @tiles[index]
  }

  :cage(vowel) = (try @tiles.first_where(tile => tile is :cage(_))) else return none
  vowel
}

// Paves every cell that's at most `reach` from `center`, both across and down.
pub fn Board.pave_around(edit self, center: Spot, reach: Int) {
  for y in center.y - reach..=center.y + reach {
    for x in center.x - reach..=center.x + reach { @put(Spot { x, y }, :pavement) }
  }
}

// Moves the loose consonant on `spot` by one cell, if there is one and it has pavement to move to.
pub fn Board.push(edit self, spot: Spot, direction: Direction) -> Bool {
  spec beyond = spot.toward(direction)
  claim result == ((old self).at(spot) is :loose(_) and (old self).at(beyond) is :pavement)
  claim if result {
    @at(spot) is :pavement and @at(beyond) == (old self).at(spot)
  }

  claim every other: Spot {
    if not result or (other != spot and other != beyond) { @at(other) == (old self).at(other) }
  }

  target = spot.toward(direction)
  :loose(letter) = @at(spot) else return false
  if @at(target) is not :pavement { return false }
  @put(spot, :pavement)
  @put(target, :loose(letter))
  true
}
