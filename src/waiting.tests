import ./drawings { after, drawn, few_words }
import ./grid { Spot }
import ./proofreader { Beat, Proofreader }

// Returns how many turns she waits, once it's sure that they end as that many single waits do.
fn turns_waited(start: Scene) -> Int? {
  wait = try until_a_change(start, few_words())
  expect wait.end == after(start, ".".repeat(wait.turns))
  wait.turns
}

fn mark(scene: Scene, move: Move) -> marks.Mark? { marks.mark_for(scene, move, few_words()) }

test "if no mark changes, she waits ten turns" {
  expect turns_waited(drawn([each(".@.", "C@T", "@.#>---")])) == 10
}

test "a change in any one of her four steps ends the wait" {
  rows: List<Str> = each(
    [">-------@"],
    ["@-------<"],
    ["v", "-", "-", "-", "-", "-", "-", "-", "@"],
    ["@", "-", "-", "-", "-", "-", "-", "-", "^"],
  )

  expect turns_waited(drawn(rows)) == 3
}

test "she stops before a wait would get her caught, even if no step has a mark" {
  start = drawn(["@S------<"])
  expect turns_waited(start) == 4 and mark(after(start, "...."), :wait) == :caught
}

test "a mark that goes ends the wait, and so does one that appears" {
  // She's hidden, and he walks onto the only cell that she could step to, turns and leaves it.
  start = drawn(["C@T", "#-#", "#-#", "#^#"])
  expect turns_waited(start) == 2 and mark(after(start, ".."), :step(:down)) is none
  expect turns_waited(after(start, "..")) == 2
}

test "it's refused where a wait would get her caught or suspected" {
  expect turns_waited(drawn(["@..<"])) is none
  changed = after(drawn(["@O#......", "C.T.----<"]), ">v.....O.....")
  expect mark(changed, :wait) is :suspicious(_, _) and turns_waited(changed) is none
}

test "a mark whose words change, but not its symbol, doesn't end the wait" {
  // Two proofreaders turn on the spot, and remember different words in the gap below her. The first
  // only faces it on every other turn.
  var start = drawn(["####@#", "...C.T", "......", "......", "......", "......"])
  gap = Spot { x: 4, y: 1 }
  for (spot, word) in [(Spot { x: 0, y: 1 }, "COT"), (Spot { x: 4, y: 5 }, "CUT")] {
    var reader = Proofreader.new(Beat { start: spot, heading: :right, steps: 0 })
    reader.take_turn(start.board, gap, copy word.bytes)
    start.post(reader)
  }

  expect mark(start, :step(:down)) != mark(after(start, "."), :step(:down))
  expect turns_waited(start) == 10
}
