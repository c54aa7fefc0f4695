// Stops games and carries them on, by running the real main on a simulated machine.
import server/scenarios {
  read_file, read_file_bytes, remove_file, set_disk_fault, wait, write_file,
}
import ./machine {
  at_turn_two, bottom_row, carry_on, last_words, launch, names_here, on_a_machine, press, refusal,
  remove_folder, rename, winning_keys,
}
import ./words { WordList }

with scenarios

test "while its folder is away, a game goes on and says that it isn't saved" {
  set_time_limit(120s)
  on_a_machine(() => {
    write_file("d/other", "")
    program = launch("--seed 11 --save d/g.save")
    keys = bottom_row(press(program, "\r"))
    good = read_file_bytes("d/g.save")
    expect refusal("d/g.save").contains("d/g.save")
    rename("d", "e")
    screen = press(program, ".")
    expect screen.contains("turn 1 ") and bottom_row(screen) == "Not saved: no such file or folder"
    expect bottom_row(press(program, "?")) == bottom_row(screen)
    question = press(program, "q")
    expect question.contains("isn't saved") and question.contains("Press s to save")
    expect press(program, "n") == screen
    expect read_file_bytes("e/g.save") == good and refusal("e/g.save").contains("another running")
    rename("e", "d")
    expect bottom_row(press(program, ".")) == keys
    expect press(carry_on(program, "d/g.save"), "").contains("turn 2 ")
  })
}

test "quitting doesn't call a game saved if its file has been overwritten" {
  set_time_limit(120s)
  on_a_machine(() => {
    program = launch("--seed 11 --save g.save")
    _ = press(program, each("", "\r."))
    write_file("g.save", "hello")
    question = press(program, "q")
    expect question.contains("will be lost") and bottom_row(question).starts_with("Not saved: ")
    _ = press(program, "y")
    expect not last_words(program).contains("To carry on") and read_file("g.save") == "hello"
  })
}

test "y makes a file again if it has gone since the question called the game saved" {
  set_time_limit(120s)
  on_a_machine(() => {
    program = at_turn_two()
    expect press(program, "q").contains("This game is saved.")
    remove_file("g.save")
    _ = press(program, "y")
    expect last_words(program) == "To carry on, use --save g.save"
    expect press(carry_on(program), "").contains("turn 2   seed 11")
  })
}

test "y goes back to the street if the file has been overwritten since the question" {
  set_time_limit(120s)
  on_a_machine(() => {
    program = at_turn_two()
    names = names_here()
    expect press(program, "q").contains("This game is saved.")
    write_file("g.save", "notes")
    screen = press(program, "y")
    expect program.exit_code() is none
    expect screen.contains("turn 2 ") and not screen.contains("Leave the city?")
    expect bottom_row(screen) == "Not saved: something else has changed the file"
    expect press(program, "q").contains("This game will be lost")
    _ = press(program, "y")
    expect last_words(program) == "" and read_file("g.save") == "notes" and names_here() == names
  })
}

test "s keeps a game under the first free name, and from then on in that file" {
  set_time_limit(120s)
  on_a_machine(() => {
    write_file("vowel-11.save", "hello")
    before = names_here()
    first = launch("--seed 11")
    keys = bottom_row(press(first, "s\r.."))
    expect names_here() == before
    screen = press(first, "S")
    expect screen.contains("turn 2 ") and bottom_row(screen) == "Saved in vowel-11-2.save"
    expect bottom_row(press(first, ".")) == keys
    expect bottom_row(press(first, "s")) == "Saved in vowel-11-2.save"
    _ = press(first, ".")
    first.signal(:term)
    wait(1s)
    expect press(carry_on(first, "vowel-11-2.save"), "").contains("turn 4 ")
    expect read_file("vowel-11.save") == "hello" and names_here().size == before.size + 1

    second = launch("--seed 11")
    expect press(second, "\r.q").contains("This game will be lost.")
    _ = press(second, "s")
    expect last_words(second) == "To carry on, use --save vowel-11-3.save"
    expect press(carry_on(second, "vowel-11-3.save"), "").contains("turn 1 ")
  })
}

test "any key ends Saved in, and still does what it would have done" {
  set_time_limit(120s)
  on_a_machine(() => {
    (asked, unasked) = (launch("--seed 11 --save a.save"), launch("--seed 11 --save b.save"))
    expect press(asked, "\r") == press(unasked, "\r")
    for keys in [".", "x", "\x01", "z", "p", "qn", "?\r", "q"] {
      expect bottom_row(press(asked, "s")) == "Saved in a.save"
      expect press(asked, keys) == press(unasked, keys)
    }
  })
}

test "games that press s at once each get a file of their own" {
  set_time_limit(120s)
  on_a_machine(() => {
    // Either they aren't kept, or their own files have been overwritten.
    are_kept = each(false, true)
    programs =
      List.filled_by(3, i => launch("--seed 11" + if are_kept { " --save {i}" } else { "" }))
    for turns, program in programs {
      _ = press(program, "\r" + ".".repeat(turns))
      write_file("{turns}", "notes")
    }

    for program in programs { program.type_text("s") }
    wait(1s)
    names = programs.map(program => "{bottom_row(press(program, "")).trim_prefix("Saved in ")}")
    expect names.sorted() == ["vowel-11-2.save", "vowel-11-3.save", "vowel-11.save"]
    for turns, program in programs {
      expect press(carry_on(program, names[turns]), "").contains("turn {turns} ")
    }
  })
}

test "if the first s fails, the next change or s tries again" {
  set_time_limit(120s)
  on_a_machine(() => {
    program = launch("--seed 11")
    set_disk_fault(:full)
    expect bottom_row(press(program, "\rs")).starts_with("Not saved: ")
    set_disk_fault(:ok)
    expect bottom_row(press(program, "x")).starts_with("Not saved: ")
    expect not press(program, each(".", "s", "?s")).contains("Not saved")
    _ = press(program, "qy")
    expect last_words(program) == "To carry on, use --save vowel-11.save"
  })
}

test "the ending says if the winning move wasn't saved, and s tries again" {
  set_time_limit(120s)
  on_a_machine(() => {
    keys = winning_keys(WordList.built_in(), 11)
    program = launch("--seed 11 --save g.save")
    _ = press(program, "\r" + keys[..keys.size - 1])
    set_disk_fault(:full)
    ending = press(program, keys[keys.size - 1..])
    expect ending.contains("Press Enter to leave.")
      and bottom_row(ending).starts_with("Not saved: ")
    set_disk_fault(:ok)
    expect bottom_row(press(program, "s")) == "Saved in g.save"
    program.signal(:kill)
    expect press(launch("--save g.save"), "").contains("clean copy.")
  })
}

test "s moves a game whose file was overwritten to the first free name, and no other key does" {
  set_time_limit(120s)
  on_a_machine(() => {
    program = at_turn_two()
    write_file("g.save", "notes")
    write_file("vowel-11.save", "other")
    names = names_here()
    screen = press(program, " ")
    expect screen.contains("turn 3 ") and bottom_row(screen).starts_with("Not saved: ")
    expect names_here() == names
    expect bottom_row(press(program, each("s", "?s"))) == "Saved in vowel-11-2.save"
    expect read_file("g.save") == "notes"
    remove_file("g.save")
    _ = press(program, "\r qy")
    expect last_words(program) == "To carry on, use --save vowel-11-2.save"
    again = carry_on(program, "vowel-11-2.save")
    expect press(again, "").contains("turn 4 ") and press(again, "zzzz").contains("turn 0 ")
    expect read_file("vowel-11.save") == "other" and read_file("g.save") is none
  })
}

test "s at the question moves a game whose folder was removed, and quits" {
  set_time_limit(120s)
  on_a_machine(() => {
    write_file("d/other", "")
    program = at_turn_two("d/g.save")
    remove_folder("d")
    expect press(program, "q").contains("This game will be lost")
    _ = press(program, "s")
    expect last_words(program) == "To carry on, use --save vowel-11.save"
    expect press(carry_on(program, "vowel-11.save"), "").contains("turn 2 ")
  })
}

test "s on the ending moves a game whose winning move wasn't saved" {
  set_time_limit(120s)
  on_a_machine(() => {
    program = launch("--seed 11 --save g.save")
    keys = winning_keys(WordList.built_in(), 11)
    _ = press(program, "\r" + keys[..keys.size - 1])
    write_file("g.save", "notes")
    expect bottom_row(press(program, keys[keys.size - 1..])).starts_with("Not saved: ")
    expect bottom_row(press(program, "s")) == "Saved in vowel-11.save"
    program.signal(:kill)
    expect press(launch("--save vowel-11.save"), "").contains("clean copy.")
  })
}

test "the file that a game has moved from is as it was, and free for another game" {
  set_time_limit(120s)
  on_a_machine(() => {
    write_file("d/other", "")
    program = at_turn_two("d/g.save")
    rename("d", "e")
    expect bottom_row(press(program, " s")) == "Saved in vowel-11.save"
    expect press(launch("--save e/g.save"), "\r").contains("turn 2 ")
    expect refusal("vowel-11.save").contains("another running game is keeping it")
  })
}

test "if the new file fails too, a game stays with its own, and gives that one's reason" {
  set_time_limit(120s)
  on_a_machine(() => {
    program = at_turn_two()
    good = read_file_bytes("g.save") else panic("it wasn't saved")
    if each(false, true) { remove_file("g.save") }  // An editor puts a new file in its place.
    write_file("g.save", "notes")
    names = names_here()
    set_disk_fault(:full)
    expect bottom_row(press(program, " s")) == "Not saved: something else has changed the file"
    expect names_here() == names
    set_disk_fault(:ok)
    write_file("g.save", good)
    expect bottom_row(press(program, "s")) == "Saved in g.save" and names_here() == names
    expect press(carry_on(program), "").contains("turn 3 ")
  })
}

test "a new file that fails at either sync isn't left behind" {
  set_time_limit(120s)
  on_a_machine(() => {
    program = at_turn_two()
    write_file("g.save", "notes")
    names = names_here()
    set_disk_fault(:error_after(each(0, 1)))
    expect bottom_row(press(program, "s")) == "Not saved: something else has changed the file"
    expect names_here() == names
  })
}

test "the ending of a game with a user's list asks for that list, even if it's carried on without" {
  set_time_limit(120s)
  on_a_machine(() => {
    write_file("mine.txt", "cat hat pan")
    program = launch("--seed 3 --words mine.txt --save g.save")
    ending = press(program, "\r" + winning_keys(WordList.parse("cat hat pan"), 3))
    expect ending.contains("For this city again, use --seed 3 and the same --words.")
    program.signal(:kill)
    expect press(launch("--save g.save"), "") == ending
  })
}

test "doing just what the ending says gives the same city again" {
  set_time_limit(120s)
  on_a_machine(() => {
    seed = each(3, Int.min_value())  // The longest seed makes the advice wrap.
    write_file("mine.txt", "cat dog pin")
    (words, list) =
      each(("", WordList.built_in()), ("--words mine.txt", WordList.parse("cat dog pin")))
    var program = launch("--seed {seed} {words} --save g.save")
    first_street = press(program, "\r")
    keys = winning_keys(list, seed)
    _ = press(program, keys[..keys.size - 1])
    if each(false, true) { program = carry_on(program) }
    ending = press(program, keys[keys.size - 1..]).words().list().join(" ")
    (_, some(rest)) = ending.cut_text("For this city again, use ") else panic("there's no advice")
    options = rest.cut('.').0.replace("and the same --words", words)
    expect press(launch(options), "\r") == first_street
  })
}

test "s moves a game that the question called saved, if its file has been overwritten since" {
  on_a_machine(() => {
    program = at_turn_two()
    question = press(program, "q")
    expect question.contains("This game is saved.") and not question.contains("Press s")
    write_file("g.save", "notes")
    _ = press(program, "s")
    expect last_words(program) == "To carry on, use --save vowel-11.save"
    expect press(carry_on(program, "vowel-11.save"), "").contains("turn 2 ")
    expect read_file("g.save") == "notes"
  })
}

test "if only the last sync of the first s fails, the game keeps the file that it made" {
  on_a_machine(() => {
    before = names_here()
    program = launch("--seed 11")
    _ = press(program, "\r  ")
    set_disk_fault(:error_after(1))
    expect bottom_row(press(program, "s")).starts_with("Not saved: ")
    names = names_here()
    expect names == (before + ["vowel-11.save"]).sorted()
    set_disk_fault(:ok)
    expect not press(program, " ").contains("Not saved") and names_here() == names
    _ = press(program, "qy")
    expect last_words(program) == "To carry on, use --save vowel-11.save"
    expect press(carry_on(program, "vowel-11.save"), "").contains("turn 3 ")
  })
}

test "a control character in the file's name isn't printed on quitting" {
  on_a_machine(() => {
    program = launch("--seed 11 --save 'a\tb.save'")
    _ = press(program, "\rqy")
    expect last_words(program) == "To carry on, use --save a\u{fffd}b.save"
    expect names_here().has("a\tb.save")
  })
}

test "s does nothing on the ending unless a save has failed, and q there prints nothing" {
  set_time_limit(120s)
  on_a_machine(() => {
    program = launch(each("--seed 11 --save g.save", "--seed 11"))
    ending = press(program, "\r" + winning_keys(WordList.built_in(), 11))
    names = names_here()
    expect ending.contains("Press Enter to leave.")
    expect press(program, "s") == ending and names_here() == names
    _ = press(program, "q")
    expect last_words(program) == ""
  })
}
