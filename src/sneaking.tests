import ./drawings { drawn }

test "she can't pass a proofreader in a narrow street" {
  expect not can_pass_unseen(drawn(["@.............$", ".......>----..."]))
}

test "she can pass behind a wall, or follow him to a gate that he has passed" {
  expect can_pass_unseen(drawn(["@.............$", ".#############.", ".......>----..."]))
  expect can_pass_unseen(drawn(["@........$.....", ".......>-------"]))
}
