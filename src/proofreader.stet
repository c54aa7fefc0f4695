// A proofreader: where he walks, what he sees and what he remembers.
import ./grid { Board, Direction, Spot }
import ./words { Word }

const sight_range = 4
const turns_to_stare = 4

// A straight stretch of street, which runs for `steps` from `start`.
pub data Beat { start: Spot, heading: Direction, steps: Int }

pub fn Beat.covers(self, spot: Spot) -> Bool {
  along = @start.distance_along(@heading, spot)
  0 <= along <= @steps and spot == @start.toward(@heading, along)
}

pub type Proofreader {
  pub readonly beat: Beat,
  pub readonly spot: Spot,
  pub readonly facing: Direction,
  // The word that he last saw her complete on each cell.
  pub readonly memory: Map<Spot, Word> = Map(),
  pub readonly suspicions: Size = 0,
  // For this many more turns he stands still and looks all around.
  pub readonly staring: Size = 0,
}

pub fn Proofreader.new(beat: Beat) -> Proofreader {
  Proofreader { beat, spot: beat.start, facing: beat.heading }
}

// He sees a half circle, ahead of him and to both sides. Walls block his view, but letters don't.
// Each suspicion makes him see one cell further from then on.
pub fn Proofreader.sees(self, board: Board, spot: Spot) -> Bool {
  (@staring > 0 or @spot.distance_along(@facing, spot) >= 0)
    and is_within(@spot, spot, sight_range + @suspicions)
    and has_clear_view(board, @spot, spot)
}

// Half a cell is added to the radius, which makes a rounder circle on a grid.
fn is_within(from: Spot, to: Spot, radius: Int) -> Bool {
  (dx, dy) = (to.x - from.x, to.y - from.y)
  dx * dx + dy * dy <= radius * (radius + 1)
}

fn has_clear_view(board: Board, from: Spot, to: Spot) -> Bool {
  (dx, dy) = (to.x - from.x, to.y - from.y)
  steps = max(dx.abs(), dy.abs())
  for step in 1..=steps {
    on_line = Spot { x: from.x + rounded(dx * step, steps), y: from.y + rounded(dy * step, steps) }
    if board.at(on_line) is :wall { return false }
  }

  true
}

// A half rounds away from 0, so that he sees the same to his left as to his right.
fn rounded(numerator: Int, denominator: Int) -> Int {
  (2 * numerator + numerator.sign() * denominator) / (2 * denominator)
}

// Plays his turn. She's on `her`, and `word` is the word that she completes there, if any.
pub fn Proofreader.take_turn(edit self, board: Board, her: Spot, word: Word?) {
  claim @follows(old self, board, her, word)

  if word is some(seen) and @sees(board, her) {
    is_changed = @memory.get(her) is some(last) and last != seen
    @memory[her] = seen
    if is_changed {
      @suspicions += 1
      @staring = turns_to_stare
      return
    }
  }

  if @staring > 0 { @staring -= 1 } else { @patrol(board, her) }
}

// Says how a turn may change what he remembers and suspects. He remembers a word only if he sees
// it, forgets nothing, and grows suspicious exactly when it replaces a different one.
pub spec fn Proofreader.follows(
  self,
  before: Proofreader,
  board: Board,
  her: Spot,
  word: Word?,
) -> Bool {
  reads = word is not none and before.sees(board, her)
  differs = before.memory.has(her) and before.memory.get(her) != word
  @suspicions == before.suspicions + (if reads and differs { 1 } else { 0 })
    and (@suspicions > before.suspicions or @staring <= before.staring)
    and every spot: Spot {
      @memory.get(spot) == if reads and spot == her { word } else { before.memory.get(spot) }
    }
}

// Takes one step. At the end of his beat or at any letter, even her, he turns around instead.
fn Proofreader.patrol(edit self, board: Board, her: Spot) {
  next = @spot.toward(@facing)
  if @beat.covers(next) and board.at(next) is :pavement and next != her {
    @spot = next
  } else {
    @facing = @facing.opposite()
  }
}
