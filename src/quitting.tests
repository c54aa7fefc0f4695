// Quitting only says how to carry on if that file holds the game.
import server/scenarios { read_file, remove_file, write_file }
import ./machine {
  at_turn_two, bottom_row, carry_on, last_words, launch, names_here, on_a_machine, press,
}

with scenarios

test "quitting doesn't call a game saved if its file has been overwritten" {
  on_a_machine(() => {
    program = launch("--seed 11 --save g.save")
    _ = press(program, each("", "\r."))
    write_file("g.save", "hello")
    question = press(program, "q")
    expect question.contains("will be lost") and bottom_row(question).starts_with("Not saved: ")
    _ = press(program, "y")
    expect not last_words(program).contains("To carry on") and read_file("g.save") == "hello"
  })
}

test "y makes a file again if it has gone since the question called the game saved" {
  on_a_machine(() => {
    program = at_turn_two()
    expect press(program, "q").contains("This game is saved.")
    remove_file("g.save")
    _ = press(program, "y")
    expect last_words(program) == "To carry on, use --save g.save"
    expect press(carry_on(program), "").contains("turn 2   seed 11")
  })
}

test "y goes back to the street if the file has been overwritten since the question" {
  on_a_machine(() => {
    program = at_turn_two()
    names = names_here()
    expect press(program, "q").contains("This game is saved.")
    write_file("g.save", "notes")
    screen = press(program, "y")
    expect program.exit_code() is none
    expect screen.contains("turn 2 ") and not screen.contains("Leave the city?")
    expect bottom_row(screen) == "Not saved: something else has changed the file"
    expect press(program, "q").contains("This game will be lost")
    _ = press(program, "y")
    expect last_words(program) == "" and read_file("g.save") == "notes" and names_here() == names
  })
}

test "a control character in the file's name isn't printed on quitting" {
  on_a_machine(() => {
    program = launch("--seed 11 --save 'a\tb.save'")
    _ = press(program, "\rqy")
    expect last_words(program) == "To carry on, use --save a\u{fffd}b.save"
    expect names_here().has("a\tb.save")
  })
}
