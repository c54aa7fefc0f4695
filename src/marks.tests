import ./drawings { after, drawn, few_words }

fn mark(scene: Scene, move: Move) -> Mark? { mark_for(scene, move, few_words()) }

test "each kind of neighbor has its mark" {
  street = drawn(["..#....", "..@...<", ".B.G..."])
  expect mark(street, :step(:up)) is none
  expect mark(street, :step(:left)) == :unseen
  expect mark(street, :step(:down)) == :hidden(copy "BAG".bytes)
  expect mark(street, :step(:right)) == :caught and mark(street, :wait) == :caught
}

test "a push is judged with the letter in its new place" {
  expect mark(drawn(["@t..<"]), :step(:right)) == :hidden(copy "AT".bytes)
  expect mark(drawn(["@s..<"]), :step(:right)) == :caught
}

test "a word that would be noticed is marked with the one that he remembers" {
  watched = after(drawn(["@O.......", "C.T.----<"]), ">v..")
  expect mark(watched, :wear(:o)) == :suspicious(copy "COT".bytes, copy "CAT".bytes)
  expect mark(watched, :wear(:e)) is none
}

test "the open gate is marked as safe even in his light, and the locked one isn't marked" {
  expect mark(drawn(["@$.<"]), :step(:right)) == :unseen
  expect mark(drawn(["E@$.<"]), :step(:right)) is none
}

test "nothing is marked once the street is over" {
  over = after(drawn([each(".@$", ".@.<")]), ">")
  expect mark(over, each(Move.wait, :step(:left))) is none
}
