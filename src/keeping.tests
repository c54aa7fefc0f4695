// Stops games and carries them on, by running the real main on a simulated machine.
import random
import server/scenarios {
  main_host, power_loss, read_file, read_file_bytes, remove_file, set_disk_fault, start_command,
  wait, write_file,
}
import ./city { Street }
import ./game { Game }
import ./machine {
  at_turn_two, bottom_row, carry_on, key_for, keys_for, last_words, launch, names_here,
  on_a_machine, press, refusal, remove_folder, rename, winning_keys,
}
import ./marks
import ./grid { Direction }
import ./scene { Move }
import ./words { WordList }

with scenarios

test "a killed game carries on with its hints, and all that could be taken back" {
  set_time_limit(120s)
  on_a_machine(() => {
    first = launch("--seed 11 --save g.save")
    expect press(first, "").contains("Press Enter to play.")
      and read_file_bytes("g.save") is not none
    plain = press(first, "\r.....rl")
    screen = press(first, "p")
    expect screen.contains("turn 1 ") and screen != plain
    second = carry_on(first)
    expect press(second, "") == screen
    for turn in [0, 5, 4] { expect press(second, "z").contains("turn {turn} ") }
  })
}

test "a killed game carries on with each w as one move, and with why one was refused" {
  set_time_limit(120s)
  on_a_machine(() => {
    first = launch("--seed 11 --save g.save")
    screen = press(first, "\rwwrkk" + "l".repeat(15) + "ww")
    expect screen.contains("turn 18 ") and screen.contains("It isn't safe to wait here.")
    second = carry_on(first)
    expect press(second, "") == screen and press(second, "z".repeat(18)).contains("turn 0 ")
    for turn in [20, 10, 0] { expect press(second, "z").contains("turn {turn} ") }
  })
}

test "a game carries on when she's caught, at the gate and at the ending" {
  set_time_limit(120s)
  on_a_machine(() => {
    var program = launch("--seed 11 --save g.save")
    caught = press(program, "\rkk" + "l".repeat(16))
    expect caught.contains("turn 18 ") and caught.contains("Caught and deleted!")
    expect press(program, "q").contains("This game is saved.")
    _ = press(program, "y")
    expect last_words(program) == "To carry on, use --save g.save"
    program = carry_on(program)
    expect press(program, "") == caught and press(program, "z").contains("turn 17 ")

    at_gate = press(program, "rkllljklllljljkllljljkklllll....lllll")
    expect at_gate.contains("turn 36 ") and at_gate.contains("You slip through the gate.")
    program = carry_on(program)
    expect press(program, "z") == at_gate and press(program, "\r").contains("street 2 of 6")

    var ending = ""
    for street in Street.all[1..] {
      solution = city.build(street, WordList.built_in(), 11).solution
      ending = press(program, keys_for(solution) + if street is :margin { "" } else { "\r" })
    }

    expect ending.contains("caught 1 time,")
    _ = press(program, "\r")
    expect last_words(program) == ""
    expect press(launch("--seed 11 --save g.save"), "") == ending
  })
}

// Returns keys that let a proofreader see her in CAT and then take her away, and the ones that
// bring her as far as the step back into his sight as O, and that step.
fn keys_to_be_suspected(take fresh: Game) -> (Text, Text, Text) {
  var game = fresh, keys = ""
  for _ in Street.all {
    for move in copy game.level().solution {
      game.play(move)
      keys.add(key_for(move))
      if game.scene.worn != :a { continue }
      for way in Direction.all {
        var away = copy game
        away.play(:step(way))
        away.play(:wear(:o))
        back = Move.step(way.opposite())
        if away.scene.turns == game.scene.turns + 2
            and marks.mark_for(away.scene, back, away.list) is :suspicious(_, _) {
          return (keys + key_for(:step(way)), "o", key_for(back))
        }
      }
    }

    game.enter_next_street()
    keys.add("\r")
  }

  panic("she's never suspected in this city")
}

test "a proofreader still remembers, stares and sees further in a game that's carried on" {
  set_time_limit(120s)
  on_a_machine(() => {
    write_file("mine.txt", "cat cot")
    (leaving, disguise, back) = keys_to_be_suspected(Game.new(WordList.parse("cat cot"), [1]))
    unbroken = launch("--seed 1 --words mine.txt")
    var stopped = launch("--seed 1 --words mine.txt --save g.save")
    expect press(stopped, "\r" + leaving) == press(unbroken, "\r" + leaving)
    stopped = carry_on(stopped)
    marked = press(stopped, disguise)
    expect marked.contains("? COT, was CAT") and marked == press(unbroken, disguise)
    expect press(stopped, back + ".") == press(unbroken, back + ".")
    stopped = carry_on(stopped)
    for turn in 1..=8 {
      screen = press(stopped, "")
      expect screen.contains("?¶?") == (turn < 4) and screen == press(unbroken, "")
      for program in [stopped, unbroken] { _ = press(program, ".") }
    }
  })
}

test "a game that's stopped at random answers every key as one that never stops" (seed: u32) {
  set_time_limit(120s)
  on_a_machine(() => {
    write_file("mine.txt", "cat cot")
    (leaving, disguise, back) = keys_to_be_suspected(Game.new(WordList.parse("cat cot"), [1]))
    opening = "{leaving}{disguise}{back}"
    var rng = random.new(seed)
    unbroken = launch("--seed 1 --words mine.txt")
    var stopped = launch("--seed 1 --words mine.txt --save g.save")
    choices: List<Text> = ["h", "j", "k", "l", ".", "w", "a", "o", "u", "z", "z", "r", "p", "\r"]
    var keys = "\r" + opening[..rng.between(0, opening.size)]
    for _ in 0..4 {
      for _ in 0..rng.below(10) { keys.add(choices[rng.below(choices.size)]) }
      screen = press(unbroken, keys)
      expect press(stopped, keys) == screen
      stopped = carry_on(stopped)
      expect press(stopped, "") == screen and press(stopped, "?") == press(unbroken, "?")
      keys = "\r"
    }
  })
}

test "a save carries its words, and accepts only its own seed and words" {
  set_time_limit(120s)
  on_a_machine(() => {
    write_file("mine.txt", "cat, hat,pan boat")
    first = launch("--words mine.txt --seed 3 --save g.save")
    street = press(first, "\r..")
    _ = press(first, "qy")
    remove_file("mine.txt")
    write_file("moved/g.save", read_file_bytes("g.save") else panic("it wasn't saved"))
    remove_file("g.save")
    write_file("same.txt", "PAN HAT CAT")
    for options in ["", "--seed 3 --words same.txt"] {
      program = launch("--save moved/g.save {options}")
      expect press(program, "").contains("Your list: 3 used, 1 left out")
      expect press(program, "\r") == street and street.contains("turn 2 ")
      _ = press(program, "qy")
    }

    write_file("fewer.txt", "cat hat")
    write_file("more.txt", "cat hat pan dog")
    for (options, names_seed, names_words) in [
      ("--seed 4", true, false),
      ("--seed 4 --words same.txt", true, false),
      ("--seed 3 --words fewer.txt", false, true),
      ("--words more.txt", false, true),
      ("--words mine.txt", false, true),
      ("--seed 4 --words fewer.txt", true, true),
    ] {
      message = refusal("moved/g.save", options)
      expect message.contains("moved/g.save")
      expect message.contains("seed") == names_seed and message.contains("word") == names_words
    }
  })
}

test "a file that can't be carried on or made is refused by its name, with the reason" {
  set_time_limit(120s)
  on_a_machine(() => {
    launch("--seed 11 --save g.save").signal(:kill)
    good = read_file_bytes("g.save") else panic("it wasn't saved")
    var changed = copy good
    changed[good.size / 2] ^= 1
    write_file("changed.save", changed)
    write_file("cut.save", good[..good.size - 1])
    write_file("mine.txt", "cat hat")
    write_file("blank.save", "")
    write_file("album/photo", "")
    write_file("secret.save", good)
    main_host().edit_disk(disk => disk.denied = ["secret.save"])
    for (file, options, reason) in [
      ("mine.txt", "", "isn't a saved game"),
      ("mine.txt", "--words mine.txt", "isn't a saved game"),
      ("blank.save", "", "empty"),
      ("album", "", "folder"),
      ("new/", "", "folder"),
      ("cut.save", "", "cut short or changed"),
      ("changed.save", "", "cut short or changed"),
      ("secret.save", "", "denied"),
      ("nowhere/g.save", "", "no such file or folder"),
    ] {
      message = refusal(file, options)
      expect message.contains(file) and message.contains(reason)
    }
  })
}

test "a new game that's refused leaves no save" {
  set_time_limit(120s)
  on_a_machine(() => {
    write_file("long.txt", "scratchy strength")
    expect refusal("new.save", "--words long.txt --seed 49").contains("seed 49: try another seed")
    expect refusal("new.save", "--words missing.txt").contains("can't read the word list")
  })
}

test "a new game whose first save fails at either sync is refused, and leaves no file" {
  set_time_limit(120s)
  on_a_machine(() => {
    set_disk_fault(:error_after(each(0, 1)))
    expect refusal("new.save", "--seed 11").contains("can't make new.save")
  })
}

test "of several games that start on one file at once, one plays and the others are refused" {
  set_time_limit(120s)
  on_a_machine(() => {
    if each(false, true) { launch("--seed 11 --save g.save").signal(:kill) }
    programs = List.filled_by(3, _ => start_command("--seed 11 --save g.save", has_terminal: true))
    wait(1s)
    expect programs.count(program => program.exit_code() == 2) == 2
    player = programs.first_where(program => program.exit_code() is none) else panic("none plays")
    expect press(player, "\r.").contains("turn 1 ")
    expect refusal("g.save").contains("another running game is keeping it")
    expect press(carry_on(player), "").contains("turn 1 ")
  })
}

test "while its folder is away, a game goes on and says that it isn't saved" {
  set_time_limit(120s)
  on_a_machine(() => {
    write_file("d/other", "")
    program = launch("--seed 11 --save d/g.save")
    keys = bottom_row(press(program, "\r"))
    good = read_file_bytes("d/g.save")
    expect refusal("d/g.save").contains("d/g.save")
    rename("d", "e")
    screen = press(program, ".")
    expect screen.contains("turn 1 ") and bottom_row(screen) == "Not saved: no such file or folder"
    expect bottom_row(press(program, "?")) == bottom_row(screen)
    question = press(program, "q")
    expect question.contains("isn't saved") and question.contains("Press s to save")
    expect press(program, "n") == screen
    expect read_file_bytes("e/g.save") == good and refusal("e/g.save").contains("another running")
    rename("e", "d")
    expect bottom_row(press(program, ".")) == keys
    expect press(carry_on(program, "d/g.save"), "").contains("turn 2 ")
  })
}

test "quitting doesn't call a game saved if its file has been overwritten" {
  set_time_limit(120s)
  on_a_machine(() => {
    program = launch("--seed 11 --save g.save")
    _ = press(program, each("", "\r."))
    write_file("g.save", "hello")
    question = press(program, "q")
    expect question.contains("will be lost") and bottom_row(question).starts_with("Not saved: ")
    _ = press(program, "y")
    expect not last_words(program).contains("To carry on") and read_file("g.save") == "hello"
  })
}

test "y makes a file again if it has gone since the question called the game saved" {
  set_time_limit(120s)
  on_a_machine(() => {
    program = at_turn_two()
    expect press(program, "q").contains("This game is saved.")
    remove_file("g.save")
    _ = press(program, "y")
    expect last_words(program) == "To carry on, use --save g.save"
    expect press(carry_on(program), "").contains("turn 2   seed 11")
  })
}

test "y goes back to the street if the file has been overwritten since the question" {
  set_time_limit(120s)
  on_a_machine(() => {
    program = at_turn_two()
    names = names_here()
    expect press(program, "q").contains("This game is saved.")
    write_file("g.save", "notes")
    screen = press(program, "y")
    expect program.exit_code() is none
    expect screen.contains("turn 2 ") and not screen.contains("Leave the city?")
    expect bottom_row(screen) == "Not saved: something else has changed the file"
    expect press(program, "q").contains("This game will be lost")
    _ = press(program, "y")
    expect last_words(program) == "" and read_file("g.save") == "notes" and names_here() == names
  })
}

test "however a kept game is stopped, it carries on from the last turn that was shown, or later" {
  set_time_limit(120s)
  on_a_machine(() => {
    write_file("mine.txt", "cat")
    program = launch("--words mine.txt --seed 3 --save g.save")
    _ = press(program, "\r")
    var shown = 0
    simulate(
      () => for turn in 1..=2 {
        screen = press(program, ".")
        if screen.contains("turn {turn} ") and not screen.contains("Not saved") { shown = turn }
      }
    )

    power_loss()
    screen = press(carry_on(program), "")
    expect [0, 1, 2].any(turn => turn >= shown and screen.contains("turn {turn} "))
  })
}

test "s keeps a game under the first free name, and from then on in that file" {
  set_time_limit(120s)
  on_a_machine(() => {
    write_file("vowel-11.save", "hello")
    before = names_here()
    first = launch("--seed 11")
    keys = bottom_row(press(first, "s\r.."))
    expect names_here() == before
    screen = press(first, "S")
    expect screen.contains("turn 2 ") and bottom_row(screen) == "Saved in vowel-11-2.save"
    expect bottom_row(press(first, ".")) == keys
    expect bottom_row(press(first, "s")) == "Saved in vowel-11-2.save"
    _ = press(first, ".")
    first.signal(:term)
    wait(1s)
    expect press(carry_on(first, "vowel-11-2.save"), "").contains("turn 4 ")
    expect read_file("vowel-11.save") == "hello" and names_here().size == before.size + 1

    second = launch("--seed 11")
    expect press(second, "\r.q").contains("This game will be lost.")
    _ = press(second, "s")
    expect last_words(second) == "To carry on, use --save vowel-11-3.save"
    expect press(carry_on(second, "vowel-11-3.save"), "").contains("turn 1 ")
  })
}

test "any key ends Saved in, and still does what it would have done" {
  set_time_limit(120s)
  on_a_machine(() => {
    (asked, unasked) = (launch("--seed 11 --save a.save"), launch("--seed 11 --save b.save"))
    expect press(asked, "\r") == press(unasked, "\r")
    for keys in [".", "x", "\x01", "z", "p", "qn", "?\r", "q"] {
      expect bottom_row(press(asked, "s")) == "Saved in a.save"
      expect press(asked, keys) == press(unasked, keys)
    }
  })
}

test "games that press s at once each get a file of their own" {
  set_time_limit(120s)
  on_a_machine(() => {
    // Either they aren't kept, or their own files have been overwritten.
    are_kept = each(false, true)
    programs =
      List.filled_by(3, i => launch("--seed 11" + if are_kept { " --save {i}" } else { "" }))
    for turns, program in programs {
      _ = press(program, "\r" + ".".repeat(turns))
      write_file("{turns}", "notes")
    }

    for program in programs { program.type_text("s") }
    wait(1s)
    names = programs.map(program => "{bottom_row(press(program, "")).trim_prefix("Saved in ")}")
    expect names.sorted() == ["vowel-11-2.save", "vowel-11-3.save", "vowel-11.save"]
    for turns, program in programs {
      expect press(carry_on(program, names[turns]), "").contains("turn {turns} ")
    }
  })
}

test "if the first s fails, the next change or s tries again" {
  set_time_limit(120s)
  on_a_machine(() => {
    program = launch("--seed 11")
    set_disk_fault(:full)
    expect bottom_row(press(program, "\rs")).starts_with("Not saved: ")
    set_disk_fault(:ok)
    expect bottom_row(press(program, "x")).starts_with("Not saved: ")
    expect not press(program, each(".", "s", "?s")).contains("Not saved")
    _ = press(program, "qy")
    expect last_words(program) == "To carry on, use --save vowel-11.save"
  })
}

test "the ending says if the winning move wasn't saved, and s tries again" {
  set_time_limit(120s)
  on_a_machine(() => {
    keys = winning_keys(WordList.built_in(), 11)
    program = launch("--seed 11 --save g.save")
    _ = press(program, "\r" + keys[..keys.size - 1])
    set_disk_fault(:full)
    ending = press(program, keys[keys.size - 1..])
    expect ending.contains("Press Enter to leave.")
      and bottom_row(ending).starts_with("Not saved: ")
    set_disk_fault(:ok)
    expect bottom_row(press(program, "s")) == "Saved in g.save"
    program.signal(:kill)
    expect press(launch("--save g.save"), "").contains("clean copy.")
  })
}

test "s moves a game whose file was overwritten to the first free name, and no other key does" {
  set_time_limit(120s)
  on_a_machine(() => {
    program = at_turn_two()
    write_file("g.save", "notes")
    write_file("vowel-11.save", "other")
    names = names_here()
    screen = press(program, " ")
    expect screen.contains("turn 3 ") and bottom_row(screen).starts_with("Not saved: ")
    expect names_here() == names
    expect bottom_row(press(program, each("s", "?s"))) == "Saved in vowel-11-2.save"
    expect read_file("g.save") == "notes"
    remove_file("g.save")
    _ = press(program, "\r qy")
    expect last_words(program) == "To carry on, use --save vowel-11-2.save"
    again = carry_on(program, "vowel-11-2.save")
    expect press(again, "").contains("turn 4 ") and press(again, "zzzz").contains("turn 0 ")
    expect read_file("vowel-11.save") == "other" and read_file("g.save") is none
  })
}

test "s at the question moves a game whose folder was removed, and quits" {
  set_time_limit(120s)
  on_a_machine(() => {
    write_file("d/other", "")
    program = at_turn_two("d/g.save")
    remove_folder("d")
    expect press(program, "q").contains("This game will be lost")
    _ = press(program, "s")
    expect last_words(program) == "To carry on, use --save vowel-11.save"
    expect press(carry_on(program, "vowel-11.save"), "").contains("turn 2 ")
  })
}

test "s on the ending moves a game whose winning move wasn't saved" {
  set_time_limit(120s)
  on_a_machine(() => {
    program = launch("--seed 11 --save g.save")
    keys = winning_keys(WordList.built_in(), 11)
    _ = press(program, "\r" + keys[..keys.size - 1])
    write_file("g.save", "notes")
    expect bottom_row(press(program, keys[keys.size - 1..])).starts_with("Not saved: ")
    expect bottom_row(press(program, "s")) == "Saved in vowel-11.save"
    program.signal(:kill)
    expect press(launch("--save vowel-11.save"), "").contains("clean copy.")
  })
}

test "the file that a game has moved from is as it was, and free for another game" {
  set_time_limit(120s)
  on_a_machine(() => {
    write_file("d/other", "")
    program = at_turn_two("d/g.save")
    rename("d", "e")
    expect bottom_row(press(program, " s")) == "Saved in vowel-11.save"
    expect press(launch("--save e/g.save"), "\r").contains("turn 2 ")
    expect refusal("vowel-11.save").contains("another running game is keeping it")
  })
}

test "if the new file fails too, a game stays with its own, and gives that one's reason" {
  set_time_limit(120s)
  on_a_machine(() => {
    program = at_turn_two()
    good = read_file_bytes("g.save") else panic("it wasn't saved")
    if each(false, true) { remove_file("g.save") }  // An editor puts a new file in its place.
    write_file("g.save", "notes")
    names = names_here()
    set_disk_fault(:full)
    expect bottom_row(press(program, " s")) == "Not saved: something else has changed the file"
    expect names_here() == names
    set_disk_fault(:ok)
    write_file("g.save", good)
    expect bottom_row(press(program, "s")) == "Saved in g.save" and names_here() == names
    expect press(carry_on(program), "").contains("turn 3 ")
  })
}

test "a new file that fails at either sync isn't left behind" {
  set_time_limit(120s)
  on_a_machine(() => {
    program = at_turn_two()
    write_file("g.save", "notes")
    names = names_here()
    set_disk_fault(:error_after(each(0, 1)))
    expect bottom_row(press(program, "s")) == "Not saved: something else has changed the file"
    expect names_here() == names
  })
}

test "the ending of a game with a user's list asks for that list, even if it's carried on without" {
  set_time_limit(120s)
  on_a_machine(() => {
    write_file("mine.txt", "cat hat pan")
    program = launch("--seed 3 --words mine.txt --save g.save")
    ending = press(program, "\r" + winning_keys(WordList.parse("cat hat pan"), 3))
    expect ending.contains("For this city again, use --seed 3 and the same --words.")
    program.signal(:kill)
    expect press(launch("--save g.save"), "") == ending
  })
}

test "doing just what the ending says gives the same city again" {
  set_time_limit(120s)
  on_a_machine(() => {
    seed = each(3, Int.min_value())  // The longest seed makes the advice wrap.
    write_file("mine.txt", "cat dog pin")
    (words, list) =
      each(("", WordList.built_in()), ("--words mine.txt", WordList.parse("cat dog pin")))
    var program = launch("--seed {seed} {words} --save g.save")
    first_street = press(program, "\r")
    keys = winning_keys(list, seed)
    _ = press(program, keys[..keys.size - 1])
    if each(false, true) { program = carry_on(program) }
    ending = press(program, keys[keys.size - 1..]).words().list().join(" ")
    (_, some(rest)) = ending.cut_text("For this city again, use ") else panic("there's no advice")
    options = rest.cut('.').0.replace("and the same --words", words)
    expect press(launch(options), "\r") == first_street
  })
}

test "Ctrl-C prints nothing, and a kept game carries on from where it was" {
  on_a_machine(() => {
    program = at_turn_two()
    screen = press(program, "\x03")
    expect program.exit_code() == 130 and screen.is_blank()
    expect press(carry_on(program), "").contains("turn 2 ")
  })
}

test "s moves a game that the question called saved, if its file has been overwritten since" {
  on_a_machine(() => {
    program = at_turn_two()
    question = press(program, "q")
    expect question.contains("This game is saved.") and not question.contains("Press s")
    write_file("g.save", "notes")
    _ = press(program, "s")
    expect last_words(program) == "To carry on, use --save vowel-11.save"
    expect press(carry_on(program, "vowel-11.save"), "").contains("turn 2 ")
    expect read_file("g.save") == "notes"
  })
}

test "if only the last sync of the first s fails, the game keeps the file that it made" {
  on_a_machine(() => {
    before = names_here()
    program = launch("--seed 11")
    _ = press(program, "\r  ")
    set_disk_fault(:error_after(1))
    expect bottom_row(press(program, "s")).starts_with("Not saved: ")
    names = names_here()
    expect names == (before + ["vowel-11.save"]).sorted()
    set_disk_fault(:ok)
    expect not press(program, " ").contains("Not saved") and names_here() == names
    _ = press(program, "qy")
    expect last_words(program) == "To carry on, use --save vowel-11.save"
    expect press(carry_on(program, "vowel-11.save"), "").contains("turn 3 ")
  })
}

test "-s and -w stand for --seed and --words, and a refusal says which isn't the save's own" {
  on_a_machine(() => {
    write_file("mine.txt", "cat hat pan")
    write_file("other.txt", "cat hat")
    program = launch("-s 3 -w mine.txt --save g.save")
    street = press(program, "\r")
    expect street.contains("seed 3") and street == press(launch("--seed 3 --words mine.txt"), "\r")
    _ = press(program, "qy")
    for (options, reason) in [
      ("-s 4", "its seed is 3, which differs from --seed"),
      ("-w other.txt", "its words differ from those of --words"),
      ("-s 4 -w other.txt", "its seed is 3, and both --seed and --words differ from its own"),
      ("-s 4 -w missing.txt", `can't read the word list: "missing.txt": no such file or folder`),
    ] {
      expect refusal("g.save", options).trim() == "vowel: can't carry on from g.save: {reason}"
    }
  })
}

test "a control character in the file's name isn't printed on quitting" {
  on_a_machine(() => {
    program = launch("--seed 11 --save 'a\tb.save'")
    _ = press(program, "\rqy")
    expect last_words(program) == "To carry on, use --save a\u{fffd}b.save"
    expect names_here().has("a\tb.save")
  })
}

test "s does nothing on the ending unless a save has failed, and q there prints nothing" {
  set_time_limit(120s)
  on_a_machine(() => {
    program = launch(each("--seed 11 --save g.save", "--seed 11"))
    ending = press(program, "\r" + winning_keys(WordList.built_in(), 11))
    names = names_here()
    expect ending.contains("Press Enter to leave.")
    expect press(program, "s") == ending and names_here() == names
    _ = press(program, "q")
    expect last_words(program) == ""
  })
}
