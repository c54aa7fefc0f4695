// The ending says how to get the same city again.
import server/scenarios { write_file }
import ./machine { carry_on, launch, on_a_machine, press, winning_keys }
import ./words { WordList }

with scenarios

test "the ending of a game with a user's list asks for that list, even if it's carried on without" {
  set_time_limit(120s)
  on_a_machine(() => {
    write_file("mine.txt", "cat hat pan")
    program = launch("--seed 3 --words mine.txt --save g.save")
    ending = press(program, "\r" + winning_keys(WordList.parse("cat hat pan"), 3))
    expect ending.contains("For this city again, use --seed 3 and the same --words.")
    program.signal(:kill)
    expect press(launch("--save g.save"), "") == ending
  })
}

test "doing just what the ending says gives the same city again" {
  set_time_limit(120s)
  on_a_machine(() => {
    seed = each(3, Int.min_value())  // The longest seed makes the advice wrap.
    write_file("mine.txt", "cat dog pin")
    (words, list) =
      each(("", WordList.built_in()), ("--words mine.txt", WordList.parse("cat dog pin")))
    var program = launch("--seed {seed} {words} --save g.save")
    first_street = press(program, "\r")
    keys = winning_keys(list, seed)
    _ = press(program, keys[..keys.size - 1])
    if each(false, true) { program = carry_on(program) }
    ending = press(program, keys[keys.size - 1..]).words().list().join(" ")
    (_, some(rest)) = ending.cut_text("For this city again, use ") else panic("there's no advice")
    options = rest.cut('.').0.replace("and the same --words", words)
    expect press(launch(options), "\r") == first_street
  })
}
