import ./drawings { drawn }

// Draws the top left of the board, with `P` for him and `*` for each cell that he sees.
fn sight(reader: Proofreader, board: Board, columns: Int, rows: Int) -> List<Text> {
  List.filled_by(
    rows,
    y => List
      .filled_by(columns, x => {
        spot = Spot { x, y }
        if spot == reader.spot { "P" } else if reader.sees(board, spot) { "*" } else { "." }
      })
      .join(""),
  )
}

fn standing_at(x: Int, y: Int, heading: Direction) -> Proofreader {
  Proofreader.new(Beat { start: Spot { x, y }, heading, steps: 2 })
}

test "he sees a half circle" {
  square = drawn(List.filled(7, ".".repeat(11)).map(row => row[..])).board
  expect sight(standing_at(5, 1, :down), square, 11, 7) == [
    "...........",
    ".****P****.",
    ".*********.",
    ".*********.",
    "..*******..",
    "...*****...",
    "...........",
  ]
}

test "a wall blocks his view, and a letter doesn't" {
  expect sight(standing_at(0, 0, :right), drawn([".Ts..."]).board, 6, 1) == ["P****."]
  expect sight(standing_at(0, 0, :right), drawn(["..#..."]).board, 6, 1) == ["P*...."]
}

// Returns his column after each of eight turns.
fn walk(row: Str, her: Spot) -> List<Int> {
  var reader = standing_at(1, 0, :right)
  board = drawn([row]).board
  List.filled_by(8, _ => {
    reader.patrol(board, her)
    reader.spot.x
  })
}

test "he paces his beat, and takes a turn to turn around" {
  expect walk(".....", Spot { x: 4, y: 0 }) == [2, 3, 3, 2, 1, 1, 2, 3]
}

test "when suspicious he stands and looks all around, and then sees further for good" {
  board = drawn([".".repeat(12)]).board
  her = Spot { x: 8, y: 0 }
  var reader = standing_at(4, 0, :right)
  reader.take_turn(board, her, copy "CAT".bytes)
  expect sight(reader, board, 12, 1) == [".....P****.."]

  reader.take_turn(board, her, copy "COT".bytes)
  for _ in 0..4 {
    expect sight(reader, board, 12, 1) == ["*****P*****."]
    reader.take_turn(board, her, copy "COT".bytes)
  }

  expect sight(reader, board, 12, 1) == [".....P*****."]
  reader.take_turn(board, her, copy "COT".bytes)
  expect sight(reader, board, 12, 1) == ["......P*****"]
}

test "he turns back at a letter or at her" {
  expect walk("...t.", Spot { x: 4, y: 0 }) == [2, 2, 1, 1, 2, 2, 1, 1]
  expect walk(".....", Spot { x: 3, y: 0 }) == [2, 2, 1, 1, 2, 2, 1, 1]
}

// Returns the drawing with `*` on each empty cell that he sees.
fn lit(drawing: Str) -> Text {
  rows = drawing.lines()
  street = drawn(rows)
  var lines = List<Text>()
  for y, row in rows {
    var line = ""
    for x, symbol in row.bytes {
      line.push_char(
        if symbol == '.' and street.is_watched(Spot { x, y }) { '*' } else { Char(symbol) }
      )
    }

    lines.push(line)
  }

  lines.join("\n")
}

fn expect_light(drawing: Str) { expect lit(drawing.replace("*", ".")) == drawing }

test "a corner hides the street beyond it, and more of it the further back he stands" {
  expect_light("""
    ..>***
    ###***
    ###***
    ###.**
    """)

  // The line to the first dark cell runs midway between two, and takes the one further aside.
  expect_light("""
    .>****
    ###.**
    ###...
    ###...
    """)
  expect_light("""
    >****.
    ###...
    ###...
    """)
}

test "a pillar casts a shadow, which is the same to his left as to his right" {
  expect_light("""
    ****v****
    **.#*#.**
    ....*....
    ...***...
    ...***...
    """)
}
