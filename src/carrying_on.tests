// A kept game that's stopped, in any way and at any point, carries on just as it was.
import random
import server/scenarios { power_loss, read_file_bytes, write_file }
import ./city { Street }
import ./game { Game }
import ./grid { Direction }
import ./machine {
  at_turn_two, carry_on, key_for, keys_for, last_words, launch, on_a_machine, press,
}
import ./marks
import ./scene { Move }
import ./words { WordList }

with scenarios

// Returns keys that let a proofreader see her in CAT and then take her away, and the ones that
// bring her as far as the step back into his sight as O, and that step.
fn keys_to_be_suspected(take fresh: Game) -> (Text, Text, Text) {
  var game = fresh, keys = ""
  for _ in Street.all {
    for move in copy game.level().solution {
      game.play(move)
      keys.add(key_for(move))
      if game.scene.worn != :a { continue }
      for way in Direction.all {
        var away = copy game
        away.play(:step(way))
        away.play(:wear(:o))
        back = Move.step(way.opposite())
        if away.scene.turns == game.scene.turns + 2
            and marks.mark_for(away.scene, back, away.list) is :suspicious(_, _) {
          return (keys + key_for(:step(way)), "o", key_for(back))
        }
      }
    }

    game.enter_next_street()
    keys.add("\r")
  }

  panic("she's never suspected in this city")
}

test "a killed game carries on with its hints, and all that could be taken back" {
  on_a_machine(() => {
    first = launch("--seed 11 --save g.save")
    expect press(first, "").contains("Press Enter to play.")
      and read_file_bytes("g.save") is not none
    plain = press(first, "\r.....rl")
    screen = press(first, "p")
    expect screen.contains("turn 1 ") and screen != plain
    second = carry_on(first)
    expect press(second, "") == screen
    for turn in [0, 5, 4] { expect press(second, "z").contains("turn {turn} ") }
  })
}

test "a killed game carries on with each w as one move, and with why one was refused" {
  on_a_machine(() => {
    first = launch("--seed 11 --save g.save")
    screen = press(first, "\rwwrkk" + "l".repeat(15) + "ww")
    expect screen.contains("turn 18 ") and screen.contains("It isn't safe to wait here.")
    second = carry_on(first)
    expect press(second, "") == screen and press(second, "z".repeat(18)).contains("turn 0 ")
    for turn in [20, 10, 0] { expect press(second, "z").contains("turn {turn} ") }
  })
}

test "a game carries on when she's caught, at the gate and at the ending" {
  set_time_limit(120s)
  on_a_machine(() => {
    var program = launch("--seed 11 --save g.save")
    caught = press(program, "\rkk" + "l".repeat(16))
    expect caught.contains("turn 18 ") and caught.contains("Caught and deleted!")
    expect press(program, "q").contains("This game is saved.")
    _ = press(program, "y")
    expect last_words(program) == "To carry on, use --save g.save"
    program = carry_on(program)
    expect press(program, "") == caught and press(program, "z").contains("turn 17 ")

    at_gate = press(program, "rkllljklllljljkllljljkklllll....lllll")
    expect at_gate.contains("turn 36 ") and at_gate.contains("You slip through the gate.")
    program = carry_on(program)
    expect press(program, "z") == at_gate and press(program, "\r").contains("street 2 of 6")

    var ending = ""
    for street in Street.all[1..] {
      solution = city.build(street, WordList.built_in(), 11).solution
      ending = press(program, keys_for(solution) + if street is :margin { "" } else { "\r" })
    }

    expect ending.contains("caught 1 time,")
    _ = press(program, "\r")
    expect last_words(program) == ""
    expect press(launch("--seed 11 --save g.save"), "") == ending
  })
}

test "a proofreader still remembers, stares and sees further in a game that's carried on" {
  set_time_limit(120s)
  on_a_machine(() => {
    write_file("mine.txt", "cat cot")
    (leaving, disguise, back) = keys_to_be_suspected(Game.new(WordList.parse("cat cot"), [1]))
    unbroken = launch("--seed 1 --words mine.txt")
    var stopped = launch("--seed 1 --words mine.txt --save g.save")
    expect press(stopped, "\r" + leaving) == press(unbroken, "\r" + leaving)
    stopped = carry_on(stopped)
    marked = press(stopped, disguise)
    expect marked.contains("? COT, was CAT") and marked == press(unbroken, disguise)
    expect press(stopped, back + ".") == press(unbroken, back + ".")
    stopped = carry_on(stopped)
    for turn in 1..=8 {
      screen = press(stopped, "")
      expect screen.contains("?¶?") == (turn < 4) and screen == press(unbroken, "")
      for program in [stopped, unbroken] { _ = press(program, ".") }
    }
  })
}

test "a game that's stopped at random answers every key as one that never stops" (seed: u32) {
  set_time_limit(120s)
  on_a_machine(() => {
    write_file("mine.txt", "cat cot")
    (leaving, disguise, back) = keys_to_be_suspected(Game.new(WordList.parse("cat cot"), [1]))
    opening = "{leaving}{disguise}{back}"
    var rng = random.new(seed)
    unbroken = launch("--seed 1 --words mine.txt")
    var stopped = launch("--seed 1 --words mine.txt --save g.save")
    choices: List<Text> = ["h", "j", "k", "l", ".", "w", "a", "o", "u", "z", "z", "r", "p", "\r"]
    var keys = "\r" + opening[..rng.between(0, opening.size)]
    for _ in 0..4 {
      for _ in 0..rng.below(10) { keys.add(choices[rng.below(choices.size)]) }
      screen = press(unbroken, keys)
      expect press(stopped, keys) == screen
      stopped = carry_on(stopped)
      expect press(stopped, "") == screen and press(stopped, "?") == press(unbroken, "?")
      keys = "\r"
    }
  })
}

test "Ctrl-C prints nothing, and a kept game carries on from where it was" {
  on_a_machine(() => {
    program = at_turn_two()
    screen = press(program, "\x03")
    expect program.exit_code() == 130 and screen.is_blank()
    expect press(carry_on(program), "").contains("turn 2 ")
  })
}

test "however a kept game is stopped, it carries on from the last turn that was shown, or later" {
  set_time_limit(120s)
  on_a_machine(() => {
    write_file("mine.txt", "cat")
    program = launch("--words mine.txt --seed 3 --save g.save")
    _ = press(program, "\r")
    var shown = 0
    simulate(
      () => for turn in 1..=2 {
        screen = press(program, ".")
        if screen.contains("turn {turn} ") and not screen.contains("Not saved") { shown = turn }
      }
    )

    power_loss()
    screen = press(carry_on(program), "")
    expect [0, 1, 2].any(turn => turn >= shown and screen.contains("turn {turn} "))
  })
}
