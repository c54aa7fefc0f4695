// A proofreader: where he walks, what he sees and what he remembers.
part sight_proofs

import ./grid { Board, Direction, Spot }
import ./words { Word }

const sight_range = 4
const turns_to_stare = 4

// A straight stretch of street, which runs for `steps` from `start`.
pub data Beat { start: Spot, heading: Direction, steps: Int }

pub fn Beat.covers(self, spot: Spot) -> Bool {
  along = @start.distance_along(@heading, spot)
  0 <= along <= @steps and spot == @start.toward(@heading, along)
}

pub type Proofreader {
  pub readonly beat: Beat,
  pub readonly spot: Spot,
  pub readonly facing: Direction,
  // The word that he last saw her complete on each cell.
  pub readonly memory: Map<Spot, Word> = Map(),
  pub readonly suspicions: Size = 0,
  // For this many more turns he stands still and looks all around.
  pub readonly staring: Size = 0,
}

pub fn Proofreader.new(beat: Beat) -> Proofreader {
  Proofreader { beat, spot: beat.start, facing: beat.heading }
}

// He sees a half circle, ahead of him and to both sides. Walls block his view, but letters don't.
// Each suspicion makes him see one cell further from then on.
pub fn Proofreader.sees(self, board: Board, spot: Spot) -> Bool {
  claim result == @has_in_sight(board, spot)

  (@staring > 0 or @spot.distance_along(@facing, spot) >= 0)
    and is_within(@spot, spot, sight_range + @suspicions)
    and has_clear_view(board, @spot, spot)
}

// Half a cell is added to the radius, which makes a rounder circle on a grid.
fn is_within(from: Spot, to: Spot, radius: Int) -> Bool {
  (dx, dy) = (to.x - from.x, to.y - from.y)
  dx * dx + dy * dy <= radius * (radius + 1)
}

fn has_clear_view(board: Board, from: Spot, to: Spot) -> Bool {
  claim result == is_unobstructed(board, from, to)

  (dx, dy) = (to.x - from.x, to.y - from.y)
  steps = max(dx.abs(), dy.abs())
  for step in 1..=steps {
    invariant every cell: Spot {
      if is_on_line(cell, from, to) and steps_along(cell, from, to) < step {
        board.tile(cell.x, cell.y) is not :wall
      }
    }

    on_line = Spot { x: from.x + rounded(dx * step, steps), y: from.y + rounded(dy * step, steps) }
    prove is_on_line(on_line, from, to) by { one_cell_per_step(on_line, on_line, from, to, step) }
    prove every cell: Spot {
      if is_on_line(cell, from, to) and steps_along(cell, from, to) == step { cell == on_line }
    } by {
      one_cell_per_step(on_line, cell, from, to, step)
    }

    if board.at(on_line) is :wall { return false }
  }

  true
}

// A half rounds away from 0, so that he sees the same to his left as to his right.
fn rounded(numerator: Int, denominator: Int) -> Int {
  require denominator > 0
  claim every whole: Int {
    is_nearest(whole, numerator, denominator) == (whole == result)
  }

  (2 * numerator + numerator.sign() * denominator) / (2 * denominator)
}

// This is `sees` for claims. It shares neither its arithmetic nor its constants, on purpose.
pub spec fn Proofreader.has_in_sight(self, board: Board, spot: Spot) -> Bool {
  @is_turned_to(spot) and @has_in_range(spot) and is_unobstructed(board, @spot, spot)
}

spec fn Proofreader.is_turned_to(self, spot: Spot) -> Bool {
  @staring > 0 or match @facing {
    :left => spot.x <= @spot.x
    :right => spot.x >= @spot.x
    :up => spot.y <= @spot.y
    :down => spot.y >= @spot.y
  }
}

// Says whether `spot` is less than four and a half cells away, plus one for each suspicion.
spec fn Proofreader.has_in_range(self, spot: Spot) -> Bool {
  (dx, dy) = (spot.x - @spot.x, spot.y - @spot.y)
  half_cells = 9 + 2 * @suspicions
  4 * (dx * dx + dy * dy) < half_cells * half_cells
}

spec fn is_unobstructed(board: Board, from: Spot, to: Spot) -> Bool {
  every cell: Spot {
    if is_on_line(cell, from, to) { board.tile(cell.x, cell.y) is not :wall }
  }
}

// A line of sight takes the nearest cell of each column that it crosses, or of each row if it's
// steep. It includes `to`, but not `from`.
spec fn is_on_line(cell: Spot, from: Spot, to: Spot) -> Bool {
  (dx, dy) = (to.x - from.x, to.y - from.y)
  (x, y) = (cell.x - from.x, cell.y - from.y)
  if dx.abs() >= dy.abs() {
    (0 < x <= dx or dx <= x < 0) and is_nearest(y, dy * x.abs(), dx.abs())
  } else {
    (0 < y <= dy or dy <= y < 0) and is_nearest(x, dx * y.abs(), dy.abs())
  }
}

// Says whether `whole` is the nearest whole number to the fraction. Of two, it's the further
// from 0.
spec fn is_nearest(whole: Int, numerator: Int, denominator: Int) -> Bool {
  excess = 2 * (whole * denominator - numerator)
  excess.abs() < denominator or excess == if numerator >= 0 { denominator } else { -denominator }
}

// Plays his turn. She's on `her`, and `word` is the word that she completes there, if any.
pub fn Proofreader.take_turn(edit self, board: Board, her: Spot, word: Word?) {
  claim @follows(old self, board, her, word)

  if word is some(seen) and @sees(board, her) {
    is_changed = @memory.get(her) is some(last) and last != seen
    @memory[her] = seen
    if is_changed {
      @suspicions += 1
      @staring = turns_to_stare
      return
    }
  }

  if @staring > 0 { @staring -= 1 } else { @patrol(board, her) }
}

// Says how a turn may change what he remembers and suspects. He remembers a word only if he sees
// it, forgets nothing, and grows suspicious exactly when it replaces a different one.
pub spec fn Proofreader.follows(
  self,
  before: Proofreader,
  board: Board,
  her: Spot,
  word: Word?,
) -> Bool {
  reads = word is not none and before.has_in_sight(board, her)
  differs = before.memory.has(her) and before.memory.get(her) != word
  @suspicions == before.suspicions + (if reads and differs { 1 } else { 0 })
    and (@suspicions > before.suspicions or @staring <= before.staring)
    and every spot: Spot {
      @memory.get(spot) == if reads and spot == her { word } else { before.memory.get(spot) }
    }
}

// Takes one step. At the end of his beat or at any letter, even her, he turns around instead.
fn Proofreader.patrol(edit self, board: Board, her: Spot) {
  next = @spot.toward(@facing)
  if @beat.covers(next) and board.at(next) is :pavement and next != her {
    @spot = next
  } else {
    @facing = @facing.opposite()
  }
}
