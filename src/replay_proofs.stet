// Lemmas for `replayed`, which stops at the first move that's refused.
part of game

// No later actions can make up for one that was refused.
proof fn a_refusal_is_final(start: Scene, actions: [Action], count: Int, list: WordList) {
  require 0 <= count <= actions.size, performed(start, actions[..count], list) is none

  claim performed(start, actions, list) is none

  if count < actions.size {
    a_refusal_is_final(start, actions[..actions.size - 1], count, list)
  }
}

proof fn a_refused_wait_is_final(start: Scene, count: Int, turns: Int, list: WordList) {
  require 0 <= count <= turns

  claim if waiting.after_waits(start, count, list) is none {
    waiting.after_waits(start, turns, list) is none
  }

  if count < turns { a_refused_wait_is_final(start, count, turns - 1, list) }
}
