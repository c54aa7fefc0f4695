// If a game's own file can't be used, s moves the game to another.
import server/scenarios { read_file, read_file_bytes, remove_file, set_disk_fault, write_file }
import ./machine {
  at_turn_two, bottom_row, carry_on, last_words, launch, names_here, on_a_machine, press, refusal,
  remove_folder, rename, winning_keys,
}
import ./words { WordList }

with scenarios

test "s moves a game whose file was overwritten to the first free name, and no other key does" {
  on_a_machine(() => {
    program = at_turn_two()
    write_file("g.save", "notes")
    write_file("vowel-11.save", "other")
    names = names_here()
    screen = press(program, " ")
    expect screen.contains("turn 3 ") and bottom_row(screen).starts_with("Not saved: ")
    expect names_here() == names
    expect bottom_row(press(program, each("s", "?s"))) == "Saved in vowel-11-2.save"
    expect read_file("g.save") == "notes"
    remove_file("g.save")
    _ = press(program, "\r qy")
    expect last_words(program) == "To carry on, use --save vowel-11-2.save"
    again = carry_on(program, "vowel-11-2.save")
    expect press(again, "").contains("turn 4 ") and press(again, "zzzz").contains("turn 0 ")
    expect read_file("vowel-11.save") == "other" and read_file("g.save") is none
  })
}

test "s at the question moves a game whose folder was removed, and quits" {
  on_a_machine(() => {
    write_file("d/other", "")
    program = at_turn_two("d/g.save")
    remove_folder("d")
    expect press(program, "q").contains("This game will be lost")
    _ = press(program, "s")
    expect last_words(program) == "To carry on, use --save vowel-11.save"
    expect press(carry_on(program, "vowel-11.save"), "").contains("turn 2 ")
  })
}

test "s moves a game that the question called saved, if its file has been overwritten since" {
  on_a_machine(() => {
    program = at_turn_two()
    question = press(program, "q")
    expect question.contains("This game is saved.") and not question.contains("Press s")
    write_file("g.save", "notes")
    _ = press(program, "s")
    expect last_words(program) == "To carry on, use --save vowel-11.save"
    expect press(carry_on(program, "vowel-11.save"), "").contains("turn 2 ")
    expect read_file("g.save") == "notes"
  })
}

test "s on the ending moves a game whose winning move wasn't saved" {
  set_time_limit(120s)
  on_a_machine(() => {
    program = launch("--seed 11 --save g.save")
    keys = winning_keys(WordList.built_in(), 11)
    _ = press(program, "\r" + keys[..keys.size - 1])
    write_file("g.save", "notes")
    expect bottom_row(press(program, keys[keys.size - 1..])).starts_with("Not saved: ")
    expect bottom_row(press(program, "s")) == "Saved in vowel-11.save"
    program.signal(:kill)
    expect press(launch("--save vowel-11.save"), "").contains("clean copy.")
  })
}

test "the file that a game has moved from is as it was, and free for another game" {
  on_a_machine(() => {
    write_file("d/other", "")
    program = at_turn_two("d/g.save")
    rename("d", "e")
    expect bottom_row(press(program, " s")) == "Saved in vowel-11.save"
    expect press(launch("--save e/g.save"), "\r").contains("turn 2 ")
    expect refusal("vowel-11.save").contains("another running game is keeping it")
  })
}

test "if the new file fails too, a game stays with its own, and gives that one's reason" {
  on_a_machine(() => {
    program = at_turn_two()
    good = read_file_bytes("g.save") else panic("it wasn't saved")
    if each(false, true) { remove_file("g.save") }  // An editor puts a new file in its place.
    write_file("g.save", "notes")
    names = names_here()
    set_disk_fault(:full)
    expect bottom_row(press(program, " s")) == "Not saved: something else has changed the file"
    expect names_here() == names
    set_disk_fault(:ok)
    write_file("g.save", good)
    expect bottom_row(press(program, "s")) == "Saved in g.save" and names_here() == names
    expect press(carry_on(program), "").contains("turn 3 ")
  })
}

test "a new file that fails at either sync isn't left behind" {
  on_a_machine(() => {
    program = at_turn_two()
    write_file("g.save", "notes")
    names = names_here()
    set_disk_fault(:error_after(each(0, 1)))
    expect bottom_row(press(program, "s")) == "Not saved: something else has changed the file"
    expect names_here() == names
  })
}
