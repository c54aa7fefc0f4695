// Builds scenes for tests from drawings, with one character for each cell.
import ./grid { Board, Spot, Tile }
import ./scene { Move, Scene }

// `#` is a wall, a capital is a fixed consonant, a small letter is a loose one and `@` is where she
// stands. Anything else is pavement.
pub fn drawn(rows: [Str]) -> Scene {
  var board = Board.new(), start = Spot { x: 0, y: 0 }
  for y, row in rows {
    for x, symbol in row.bytes {
      if symbol == '@' { start = Spot { x, y } }
      board.put(Spot { x, y }, tile_for(symbol))
    }
  }

  Scene.new(board, start)
}

fn tile_for(symbol: u8) -> Tile {
  match symbol {
    '#' => :wall
    'A'..='Z' => :fixed(symbol)
    'a'..='z' => :loose(symbol.upper_ascii())
    else => :pavement
  }
}

// Plays `<`, `>`, `^` and `v` as steps, and `.` as a wait.
pub fn after(take start: Scene, moves: Str) -> Scene {
  var current = start
  for symbol in moves.bytes { current.play(move_for(symbol)) }
  current
}

fn move_for(symbol: u8) -> Move {
  match symbol {
    '<' => :step(:left)
    '>' => :step(:right)
    '^' => :step(:up)
    'v' => :step(:down)
    else => :wait
  }
}
