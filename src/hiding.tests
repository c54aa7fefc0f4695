import ./drawings { drawn }

fn read(rows: [Str], vowel: Vowel = :a, list: Str = "cat cot cats at bag") -> Text? {
  scene = drawn(rows)
  word_at(scene.board, scene.spot, vowel, WordList.parse(list)).map(word => word.utf8_lossy())
}

test "a word is read across or down, with the vowel that she wears" {
  expect read(["C@T"]) == "CAT" and read(["C", "@", "T"]) == "CAT"
  expect read(["C@T"], :o) == "COT" and read(["C@T"], :e) is none
}

test "a word isn't read backward or around a corner" {
  expect read(["T@C"]) is none and read(["T", "@", "C"]) is none
  expect read(["B@", ".G"]) is none
}

test "the entire run has to be a word, and a word inside it isn't enough" {
  expect read(["C@TS"]) == "CATS"
  expect read(["SC@T"]) is none and read(["C@TX"]) is none and read(["X@T"]) is none
  expect read(["S", "C", "@", "T"]) is none
}

test "a gap, a wall or the edge of the board ends the run" {
  expect read(["S.C@T#S"]) == "CAT"
  expect read([".".repeat(22) + "C@T", "X"]) == "CAT"
}

test "one direction is enough, and across is read first" {
  expect read([".B.", "X@X", ".G."]) == "BAG"
  expect read([".B.", "C@T", ".G."]) == "CAT"
}

test "a vowel alone is never a word" { expect read([".@."], list: "a") is none }
