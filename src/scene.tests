import ./drawings { after, drawn, few_words }

test "a step or a wait takes one turn" {
  moved = after(drawn(["@..", "..."]), ">v.><^")
  expect moved.spot == Spot { x: 1, y: 0 } and moved.turns == 6
}

test "walls, fixed consonants and the edge of the board stop her" {
  expect after(drawn(["@#", "T."]), each(">", "<", "^", "v")) fails :blocked
}

test "she pushes a loose consonant ahead of her" {
  pushed = after(drawn(["@t.."]), ">>")
  expect pushed.board == drawn(["..@t"]).board and pushed.spot == Spot { x: 2, y: 0 }
}

test "a consonant can't be pushed into a wall, into another or off the board" {
  expect after(drawn([each("@t#", "@ts.", "@tS.")]), ">") fails :blocked
  expect after(drawn(["t@"]), "<") fails :blocked
}

test "a push can make a word, and can spoil one" {
  list = WordList.parse("cat at")
  expect after(drawn(["..@", "..t", "C.."]), "v<v").word(list) == some(copy "CAT".bytes)
  expect after(drawn(["...@", "...s", "C.T."]), "v<<v").word(list) is none
}

test "a vowel becomes a disguise once she has reached its cage" {
  street = drawn(["@O.", "C.T"])
  expect after(street, "O") fails :not_freed
  expect after(street, ">E") fails :not_freed
  disguised = after(street, ">Ov")
  expect disguised.word(WordList.parse("cot")) == some(copy "COT".bytes) and disguised.turns == 3
  expect after(disguised, "A").worn == :a
  expect after(disguised, "O") fails :already_worn
}

test "a cage isn't part of a word, and nothing can be pushed into a cage or the gate" {
  expect drawn(["C@TE"]).word(WordList.parse("cat")) is not none
  expect after(drawn([each("@tE", "@t$")]), ">") fails :blocked
}

test "the gate is locked until the vowel is free, and ends the street" {
  street = drawn(["E@$"])
  expect after(street, ">") fails :gate_locked
  expect after(street, "<>>").outcome == :escaped
  expect after(street, "<>><") fails :over
}

test "she's caught in the open, and overlooked in a word" {
  street = drawn(["..@..", ".C.T.", ".....", ".....", "..-..", "..^.."])
  expect after(street, ".").outcome == :at_large
  expect after(street, "v").outcome == :at_large
  expect after(street, "vv").outcome == :caught
  expect after(street, "vv^") fails :over
}

test "a longer run that isn't a word doesn't hide her" {
  expect after(drawn(["C@T.<"]), ".").outcome == :at_large
  expect after(drawn(["C@TX<"]), ".").outcome == :caught
}

test "she can follow him, and has one move to get away when he turns" {
  expect after(drawn(["@>--"]), ".>>").outcome == :at_large
  expect after(drawn(["@>--"]), ".>>.").outcome == :caught
  expect after(drawn([".@..>-"]), "..<").outcome == :at_large
}

test "she can't step on him, or push a letter onto him" {
  expect after(drawn([each("@>", "@t>")]), ">") fails :blocked
}

test "reaching the gate is an escape, even under his nose" {
  expect after(drawn(["@$.<"]), ">").outcome == :escaped
}

// She's in CAT with the O freed, and he has yet to read it. He's walking toward her.
fn cat_ahead() -> Scene { after(drawn(["@O.......", "C.T.----<"]), ">v") }

test "the first word that he sees on a cell never troubles him, and nor does the same one again" {
  expect after(cat_ahead(), ".".repeat(30)).suspicions() == 0
  expect after(cat_ahead(), "O" + ".".repeat(30)).suspicions() == 0
}

test "a change of disguise that he sees makes him suspicious once, and doesn't catch her" {
  changed = after(cat_ahead(), "..O" + ".".repeat(30))
  expect changed.suspicions() == 1 and changed.outcome == :at_large
  expect after(changed, "A" + ".".repeat(30)).suspicions() == 2
}

test "he remembers a word while his back is turned, and while it's gone" {
  unwatched = after(cat_ahead(), ".....^Ov")
  expect unwatched.suspicions() == 0
  expect after(unwatched, "....").suspicions() == 1
  expect after(cat_ahead(), ".....OA......").suspicions() == 0
}

test "a different word on another cell doesn't trouble him" {
  both = after(drawn(["@O.....", "C.T....", "C.T---<"]), ">v")
  expect after(both, "...Ov......").proofreaders[0].memory.size == 2
  expect after(both, "...Ov......").suspicions() == 0
}

test "a pushed letter that changes the word makes him suspicious" {
  street = drawn(["....", "...s", "C@T..------<"])
  pushed = after(street, ".......^^>>v<<v")
  expect pushed.word(few_words()) == some(copy "CATS".bytes) and pushed.suspicions() == 0
  expect after(pushed, ".".repeat(14)).suspicions() == 1
}

test "each proofreader has his own memory" {
  // The one on the left reads CAT, and the other only comes near enough once it's COT.
  street = drawn([".....#@O#..........", "...>..C.T.--------<"])
  changed = after(street, ">v.O" + ".".repeat(10))
  expect changed.proofreaders.all(reader => reader.memory.size == 1)
  expect changed.proofreaders.map(reader => reader.suspicions) == [1, 0]
}

test "where two words cross he remembers the one across, until only the one down is left" {
  // As A she's in both BAG and CAT, and as O she's only in COT.
  street = drawn([".C...", "B@G.<", ".T..."], freed: [:o])
  expect after(street, ".").proofreaders[0].memory.values() == [copy "BAG".bytes]
  changed = after(street, "..O")
  expect changed.proofreaders[0].memory.values() == [copy "COT".bytes] and changed.suspicions() == 1
}
