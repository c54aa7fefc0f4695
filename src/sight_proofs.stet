// What walls do to a proofreader's sight, and the lemmas that tie his line of sight to its spec.
part of proofreader

// With no wall in the rectangle between them, he sees any cell in range that he's turned to.
pub proof fn sees_in_the_open(reader: Proofreader, board: Board, spot: Spot) {
  require reader.is_turned_to(spot) and reader.has_in_range(spot)
  require every cell: Spot {
    if is_between(cell.x, reader.spot.x, spot.x) and is_between(cell.y, reader.spot.y, spot.y) {
      board.tile(cell.x, cell.y) is not :wall
    }
  }

  claim reader.has_in_sight(board, spot)

  prove every cell: Spot {
    if is_on_line(cell, reader.spot, spot) {
      is_between(cell.x, reader.spot.x, spot.x) and is_between(cell.y, reader.spot.y, spot.y)
    }
  }
}

// However suspicious he is, he never sees through a wall that runs down that rectangle.
pub proof fn never_sees_through_a_column(reader: Proofreader, board: Board, spot: Spot, x: Int) {
  spec from = reader.spot

  require x != from.x and is_between(x, from.x, spot.x)
  require every y: Int {
    if is_between(y, from.y, spot.y) { board.tile(x, y) is :wall }
  }

  claim not reader.has_in_sight(board, spot)

  spec y = from.y + crossing(x - from.x, spot.x - from.x, spot.y - from.y)
  crossing_is_on_line(x - from.x, spot.x - from.x, spot.y - from.y)
  prove is_on_line(Spot { x, y }, from, spot)
}

// Nor through one that runs across it.
pub proof fn never_sees_through_a_row(reader: Proofreader, board: Board, spot: Spot, y: Int) {
  spec from = reader.spot

  require y != from.y and is_between(y, from.y, spot.y)
  require every x: Int {
    if is_between(x, from.x, spot.x) { board.tile(x, y) is :wall }
  }

  claim not reader.has_in_sight(board, spot)

  spec x = from.x + crossing(y - from.y, spot.y - from.y, spot.x - from.x)
  crossing_is_on_line(y - from.y, spot.y - from.y, spot.x - from.x)
  prove is_on_line(Spot { x, y }, from, spot)
}

// Returns how far aside the line to (ahead, aside) is, once it has gone `at` ahead.
spec fn crossing(at: Int, ahead: Int, aside: Int) -> Int {
  if ahead == 0 { return 0 }
  (2 * aside * at.abs() + aside.sign() * ahead.abs()) / (2 * ahead.abs())
}

proof fn crossing_is_on_line(at: Int, ahead: Int, aside: Int) {
  require at != 0 and is_between(at, 0, ahead)

  spec found = crossing(at, ahead, aside)
  claim is_nearest(found, aside * at.abs(), ahead.abs())
  claim is_between(found, 0, aside)
  claim if aside.abs() >= ahead.abs() {
    found != 0 and is_nearest(at, ahead * found.abs(), aside.abs())
  }
}

spec fn is_between(value: Int, a: Int, b: Int) -> Bool { a <= value <= b or b <= value <= a }

// Returns how many steps along the line of sight `cell` is.
spec fn steps_along(cell: Spot, from: Spot, to: Spot) -> Int {
  if (to.x - from.x).abs() >= (to.y - from.y).abs() {
    (cell.x - from.x).abs()
  } else {
    (cell.y - from.y).abs()
  }
}

// Rounding both coordinates finds the line's only cell at that step.
proof fn one_cell_per_step(found: Spot, cell: Spot, from: Spot, to: Spot, step: Int) {
  spec (dx, dy) = (to.x - from.x, to.y - from.y)
  spec steps = max(dx.abs(), dy.abs())

  require 1 <= step <= steps
  require is_nearest(found.x - from.x, dx * step, steps)
  require is_nearest(found.y - from.y, dy * step, steps)

  claim (is_on_line(cell, from, to) and steps_along(cell, from, to) == step) == (cell == found)

  only_one_is_nearest(found.x - from.x, cell.x - from.x, dx * step, steps)
  only_one_is_nearest(found.y - from.y, cell.y - from.y, dy * step, steps)
  only_one_is_nearest(found.x - from.x, dx.sign() * step, dx * step, steps)
  only_one_is_nearest(found.y - from.y, dy.sign() * step, dy * step, steps)
}

proof fn only_one_is_nearest(a: Int, b: Int, numerator: Int, denominator: Int) {
  require denominator > 0 and is_nearest(a, numerator, denominator)
  claim is_nearest(b, numerator, denominator) == (a == b)
}
