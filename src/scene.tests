import ./drawings { after, drawn }

test "a step or a wait takes one turn" {
  moved = after(drawn(["@..", "..."]), ">v.><^")
  expect moved.spot == Spot { x: 1, y: 0 } and moved.turns == 6
}

test "walls, fixed consonants and the edge of the board stop her" {
  expect after(drawn(["@#", "T."]), each(">", "<", "^", "v")) fails :blocked
}
