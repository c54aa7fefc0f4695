// How s starts keeping a game, and what happens when a save fails.
import server/scenarios { read_file, read_file_bytes, set_disk_fault, wait, write_file }
import ./machine {
  bottom_row, carry_on, last_words, launch, names_here, on_a_machine, press, refusal, rename,
  winning_keys,
}
import ./words { WordList }

with scenarios

test "s keeps a game under the first free name, and from then on in that file" {
  on_a_machine(() => {
    write_file("vowel-11.save", "hello")
    before = names_here()
    first = launch("--seed 11")
    keys = bottom_row(press(first, "s\r.."))
    expect names_here() == before
    screen = press(first, "S")
    expect screen.contains("turn 2 ") and bottom_row(screen) == "Saved in vowel-11-2.save"
    expect bottom_row(press(first, ".")) == keys
    expect bottom_row(press(first, "s")) == "Saved in vowel-11-2.save"
    _ = press(first, ".")
    first.signal(:term)
    wait(1s)
    expect press(carry_on(first, "vowel-11-2.save"), "").contains("turn 4 ")
    expect read_file("vowel-11.save") == "hello" and names_here().size == before.size + 1

    second = launch("--seed 11")
    expect press(second, "\r.q").contains("This game will be lost.")
    _ = press(second, "s")
    expect last_words(second) == "To carry on, use --save vowel-11-3.save"
    expect press(carry_on(second, "vowel-11-3.save"), "").contains("turn 1 ")
  })
}

test "games that press s at once each get a file of their own" {
  on_a_machine(() => {
    // Either they aren't kept, or their own files have been overwritten.
    are_kept = each(false, true)
    programs =
      List.filled_by(3, i => launch("--seed 11" + if are_kept { " --save {i}" } else { "" }))
    for turns, program in programs {
      _ = press(program, "\r" + ".".repeat(turns))
      write_file("{turns}", "notes")
    }

    for program in programs { program.type_text("s") }
    wait(1s)
    names = programs.map(program => "{bottom_row(press(program, "")).trim_prefix("Saved in ")}")
    expect names.sorted() == ["vowel-11-2.save", "vowel-11-3.save", "vowel-11.save"]
    for turns, program in programs {
      expect press(carry_on(program, names[turns]), "").contains("turn {turns} ")
    }
  })
}

test "any key ends Saved in, and still does what it would have done" {
  on_a_machine(() => {
    (asked, unasked) = (launch("--seed 11 --save a.save"), launch("--seed 11 --save b.save"))
    expect press(asked, "\r") == press(unasked, "\r")
    for keys in [".", "x", "\x01", "z", "p", "qn", "?\r", "q"] {
      expect bottom_row(press(asked, "s")) == "Saved in a.save"
      expect press(asked, keys) == press(unasked, keys)
    }
  })
}

test "if the first s fails, the next change or s tries again" {
  on_a_machine(() => {
    program = launch("--seed 11")
    set_disk_fault(:full)
    expect bottom_row(press(program, "\rs")).starts_with("Not saved: ")
    set_disk_fault(:ok)
    expect bottom_row(press(program, "x")).starts_with("Not saved: ")
    expect not press(program, each(".", "s", "?s")).contains("Not saved")
    _ = press(program, "qy")
    expect last_words(program) == "To carry on, use --save vowel-11.save"
  })
}

test "if only the last sync of the first s fails, the game keeps the file that it made" {
  on_a_machine(() => {
    before = names_here()
    program = launch("--seed 11")
    _ = press(program, "\r  ")
    set_disk_fault(:error_after(1))
    expect bottom_row(press(program, "s")).starts_with("Not saved: ")
    names = names_here()
    expect names == (before + ["vowel-11.save"]).sorted()
    set_disk_fault(:ok)
    expect not press(program, " ").contains("Not saved") and names_here() == names
    _ = press(program, "qy")
    expect last_words(program) == "To carry on, use --save vowel-11.save"
    expect press(carry_on(program, "vowel-11.save"), "").contains("turn 3 ")
  })
}

test "while its folder is away, a game goes on and says that it isn't saved" {
  on_a_machine(() => {
    write_file("d/other", "")
    program = launch("--seed 11 --save d/g.save")
    keys = bottom_row(press(program, "\r"))
    good = read_file_bytes("d/g.save")
    expect refusal("d/g.save").contains("d/g.save")
    rename("d", "e")
    screen = press(program, ".")
    expect screen.contains("turn 1 ") and bottom_row(screen) == "Not saved: no such file or folder"
    expect bottom_row(press(program, "?")) == bottom_row(screen)
    question = press(program, "q")
    expect question.contains("isn't saved") and question.contains("Press s to save")
    expect press(program, "n") == screen
    expect read_file_bytes("e/g.save") == good and refusal("e/g.save").contains("another running")
    rename("e", "d")
    expect bottom_row(press(program, ".")) == keys
    expect press(carry_on(program, "d/g.save"), "").contains("turn 2 ")
  })
}

test "the ending says if the winning move wasn't saved, and s tries again" {
  set_time_limit(120s)
  on_a_machine(() => {
    keys = winning_keys(WordList.built_in(), 11)
    program = launch("--seed 11 --save g.save")
    _ = press(program, "\r" + keys[..keys.size - 1])
    set_disk_fault(:full)
    ending = press(program, keys[keys.size - 1..])
    expect ending.contains("Press Enter to leave.")
      and bottom_row(ending).starts_with("Not saved: ")
    set_disk_fault(:ok)
    expect bottom_row(press(program, "s")) == "Saved in g.save"
    program.signal(:kill)
    expect press(launch("--save g.save"), "").contains("clean copy.")
  })
}

test "s does nothing on the ending unless a save has failed, and q there prints nothing" {
  set_time_limit(120s)
  on_a_machine(() => {
    program = launch(each("--seed 11 --save g.save", "--seed 11"))
    ending = press(program, "\r" + winning_keys(WordList.built_in(), 11))
    names = names_here()
    expect ending.contains("Press Enter to leave.")
    expect press(program, "s") == ending and names_here() == names
    _ = press(program, "q")
    expect last_words(program) == ""
  })
}
