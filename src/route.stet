// The line that a street follows as it winds between the city's corners.
import random { Rng }
import ./grid { Board, Direction, Spot }

// Corners lie on a lattice, far enough apart to leave a wall between two stretches of street.
const half_width = 2
const spacing = 2 * half_width + 2
const columns = (grid.width - 1) / spacing
const rows = (grid.height - 1) / spacing

pub type CornerCount = Int where 2 <= it <= columns * rows

// `line` has each cell along the middle of the street, from one end wall to the other, and `board`
// is paved on both sides of it.
pub data Route { line: List<Spot>, board: Board }

pub fn Route.new(count: CornerCount, edit rng: Rng) -> Route {
  corners = random_corners(count, edit rng)
  var board = Board.new(), line = List<Spot>()
  for leg in 0..corners.size - 1 {
    heading = heading_between(corners[leg], corners[leg + 1])
    first = if leg == 0 { -half_width } else { 1 }
    last = if leg == corners.size - 2 { spacing + half_width } else { spacing }
    for steps in first..=last { line.push(corners[leg].toward(heading, steps)) }
    for steps in 0..=spacing {
      board.pave_around(corners[leg].toward(heading, steps), half_width)
    }
  }

  Route { line, board }
}

// Returns the way that the street runs at that place on its line.
pub fn Route.heading_at(self, index: Int) -> Direction {
  from = min(index, @line.size - 2)
  heading_between(@line[from], @line[from + 1])
}

// Returns a random cell across the street from that place on its line.
pub fn Route.spot_beside(self, index: Int, edit rng: Rng) -> Spot {
  @line[index].toward(@heading_at(index).sideways(), rng.between(-half_width, half_width))
}

fn heading_between(from: Spot, to: Spot) -> Direction {
  Direction.all.first_where(heading => from.distance_along(heading, to) > 0)
    else panic("a route never stays on one cell")
}

// Walks at random without crossing its own path, and starts again if it reaches a dead end.
fn random_corners(count: CornerCount, edit rng: Rng) -> List<Spot> {
  var corners = List<Spot>()
  while corners.size < count {
    here = corners.last() else {
      corners.push(Spot { x: corner_at(rng.below(columns)), y: corner_at(rng.below(rows)) })
      continue
    }

    ahead = Direction.all.map(heading => here.toward(heading, spacing))
    open = ahead.filter(next => next.is_on_board() and not corners.has(next))
    if rng.choice(open) is some(next) { corners.push(next) } else { corners.clear() }
  }

  corners
}

fn corner_at(index: Int) -> Int { index * spacing + half_width + 1 }
