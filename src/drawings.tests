// Builds scenes for tests from drawings, with one character for each cell.
import ./grid { Board, Direction, Spot, Tile }
import ./scene { Move, Scene }
import ./proofreader { Beat, Proofreader }
import ./words { Vowel, WordList }

// `#` is a wall, `$` is the gate and `@` is where she stands. A capital vowel is in a cage, any
// other capital is a fixed consonant, and a small letter is a loose one. Anything else is pavement.
// An arrow, such as `>`, is a proofreader whose beat goes on for as long as there are `-` cells.
pub fn drawn(rows: [Str], freed: [Vowel] = []) -> Scene {
  var board = Board.new(), start = Spot { x: 0, y: 0 }
  for y, row in rows {
    for x, symbol in row.bytes {
      if symbol == '@' { start = Spot { x, y } }
      board.put(Spot { x, y }, tile_for(symbol))
    }
  }

  var scene = Scene.new(board, start, copy freed)
  for y, row in rows {
    for x, symbol in row.bytes {
      if symbol is '<' | '>' | '^' | 'v' and move_for(symbol) is :step(heading) {
        scene.post(Proofreader.new(beat_from(rows, Spot { x, y }, heading)))
      }
    }
  }

  scene
}

fn beat_from(rows: [Str], start: Spot, heading: Direction) -> Beat {
  var steps = 0
  loop {
    next = start.toward(heading, steps + 1)
    if rows.get(next.y).map(row => row.get(next.x) == '-') != true {
      return Beat { start, heading, steps }
    }

    steps += 1
  }
}

pub fn few_words() -> WordList { WordList.parse("cat cot cats at bag") }

fn tile_for(symbol: u8) -> Tile {
  if words.vowel_for(symbol) is some(vowel) { return :cage(vowel) }
  match symbol {
    '#' => :wall
    '$' => :gate
    'v' => :pavement
    'A'..='Z' => :fixed(symbol)
    'a'..='z' => :loose(symbol.upper_ascii())
    else => :pavement
  }
}

// Plays `<`, `>`, `^` and `v` as steps, a capital vowel as a change of disguise, and `.` as a wait.
pub fn after(take start: Scene, moves: Str) -> Scene {
  var current = start
  for symbol in moves.bytes { current.play(move_for(symbol), few_words()) }
  current
}

fn move_for(symbol: u8) -> Move {
  if words.vowel_for(symbol) is some(vowel) { return :wear(vowel) }
  match symbol {
    '<' => :step(:left)
    '>' => :step(:right)
    '^' => :step(:up)
    'v' => :step(:down)
    else => :wait
  }
}
