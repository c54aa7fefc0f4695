test "a route is one unbroken paved line that never crosses itself" (
  count: CornerCount,
  seed: u32,
) {
  var rng = random.new(seed)
  route = Route.new(count, edit rng)
  expect route.line.size == (count - 1) * 6 + 5 and Set.of(route.line).size == route.line.size
  for index, spot in route.line {
    expect route.board.at(spot) == :pavement
    expect route.board.at(route.spot_beside(index, edit rng)) == :pavement
    if index > 0 {
      expect route.line[index - 1].toward(route.heading_at(index - 1)) == spot
    }
  }
}

test "stretches that run side by side have a wall between them" (count: CornerCount, seed: u32) {
  var rng = random.new(seed), paved = 0
  board = Route.new(count, edit rng).board
  for y in 0..grid.height {
    for x in 0..grid.width {
      if board.at(Spot { x, y }) is :pavement { paved += 1 }
    }
  }

  // Each corner is a square of 25 cells, and 5 more join it to the next.
  expect paved == 25 * count + 5 * (count - 1)
}
