// A proofreader: where he walks and what he sees.
import ./grid { Board, Direction, Spot }

const sight_range = 4

// A straight stretch of street, which runs for `steps` from `start`.
pub data Beat { start: Spot, heading: Direction, steps: Int }

pub fn Beat.covers(self, spot: Spot) -> Bool {
  along = @start.distance_along(@heading, spot)
  0 <= along <= @steps and spot == @start.toward(@heading, along)
}

pub type Proofreader {
  pub readonly beat: Beat,
  pub readonly spot: Spot,
  pub readonly facing: Direction,
}

pub fn Proofreader.new(beat: Beat) -> Proofreader {
  Proofreader { beat, spot: beat.start, facing: beat.heading }
}

// He sees a half circle, ahead of him and to both sides. Walls block his view, but letters don't.
pub fn Proofreader.sees(self, board: Board, spot: Spot) -> Bool {
  @spot.distance_along(@facing, spot) >= 0
    and is_within(@spot, spot, sight_range)
    and has_clear_view(board, @spot, spot)
}

// Half a cell is added to the radius, which makes a rounder circle on a grid.
fn is_within(from: Spot, to: Spot, radius: Int) -> Bool {
  (dx, dy) = (to.x - from.x, to.y - from.y)
  dx * dx + dy * dy <= radius * (radius + 1)
}

fn has_clear_view(board: Board, from: Spot, to: Spot) -> Bool {
  (dx, dy) = (to.x - from.x, to.y - from.y)
  steps = max(dx.abs(), dy.abs())
  for step in 1..=steps {
    on_line = Spot { x: from.x + rounded(dx * step, steps), y: from.y + rounded(dy * step, steps) }
    if board.at(on_line) is :wall { return false }
  }

  true
}

// A half rounds away from 0, so that he sees the same to his left as to his right.
fn rounded(numerator: Int, denominator: Int) -> Int {
  (2 * numerator + numerator.sign() * denominator) / (2 * denominator)
}

// Takes one step. At the end of his beat or at any letter, even her, he turns around instead.
pub fn Proofreader.patrol(edit self, board: Board, her: Spot) {
  next = @spot.toward(@facing)
  if @beat.covers(next) and board.at(next) is :pavement and next != her {
    @spot = next
  } else {
    @facing = @facing.opposite()
  }
}
