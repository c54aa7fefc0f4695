// Which files and options --save accepts at the start, and how it refuses the others.
import server/scenarios {
  main_host, read_file_bytes, remove_file, set_disk_fault, start_command, wait, write_file,
}
import ./machine { carry_on, launch, on_a_machine, press, refusal }

with scenarios

test "a save carries its words, and accepts only its own seed and words" {
  on_a_machine(() => {
    write_file("mine.txt", "cat, hat,pan boat")
    first = launch("--words mine.txt --seed 3 --save g.save")
    street = press(first, "\r..")
    _ = press(first, "qy")
    remove_file("mine.txt")
    write_file("moved/g.save", read_file_bytes("g.save") else panic("it wasn't saved"))
    remove_file("g.save")
    write_file("same.txt", "PAN HAT CAT")
    for options in ["", "--seed 3 --words same.txt"] {
      program = launch("--save moved/g.save {options}")
      expect press(program, "").contains("Your list: 3 used, 1 left out")
      expect press(program, "\r") == street and street.contains("turn 2 ")
      _ = press(program, "qy")
    }

    write_file("fewer.txt", "cat hat")
    write_file("more.txt", "cat hat pan dog")
    for (options, names_seed, names_words) in [
      ("--seed 4", true, false),
      ("--seed 4 --words same.txt", true, false),
      ("--seed 3 --words fewer.txt", false, true),
      ("--words more.txt", false, true),
      ("--words mine.txt", false, true),
      ("--seed 4 --words fewer.txt", true, true),
    ] {
      message = refusal("moved/g.save", options)
      expect message.contains("moved/g.save")
      expect message.contains("seed") == names_seed and message.contains("word") == names_words
    }
  })
}

test "-s and -w stand for --seed and --words, and a refusal says which isn't the save's own" {
  on_a_machine(() => {
    write_file("mine.txt", "cat hat pan")
    write_file("other.txt", "cat hat")
    program = launch("-s 3 -w mine.txt --save g.save")
    street = press(program, "\r")
    expect street.contains("seed 3") and street == press(launch("--seed 3 --words mine.txt"), "\r")
    _ = press(program, "qy")
    for (options, reason) in [
      ("-s 4", "its seed is 3, which differs from --seed"),
      ("-w other.txt", "its words differ from those of --words"),
      ("-s 4 -w other.txt", "its seed is 3, and both --seed and --words differ from its own"),
      ("-s 4 -w missing.txt", `can't read the word list: "missing.txt": no such file or folder`),
    ] {
      expect refusal("g.save", options).trim() == "vowel: can't carry on from g.save: {reason}"
    }
  })
}

test "a file that can't be carried on or made is refused by its name, with the reason" {
  on_a_machine(() => {
    launch("--seed 11 --save g.save").signal(:kill)
    good = read_file_bytes("g.save") else panic("it wasn't saved")
    var changed = copy good
    changed[good.size / 2] ^= 1
    write_file("changed.save", changed)
    write_file("cut.save", good[..good.size - 1])
    write_file("mine.txt", "cat hat")
    write_file("blank.save", "")
    write_file("album/photo", "")
    write_file("secret.save", good)
    main_host().edit_disk(disk => disk.denied = ["secret.save"])
    for (file, options, reason) in [
      ("mine.txt", "", "isn't a saved game"),
      ("mine.txt", "--words mine.txt", "isn't a saved game"),
      ("blank.save", "", "empty"),
      ("album", "", "folder"),
      ("new/", "", "folder"),
      ("cut.save", "", "cut short or changed"),
      ("changed.save", "", "cut short or changed"),
      ("secret.save", "", "denied"),
      ("nowhere/g.save", "", "no such file or folder"),
    ] {
      message = refusal(file, options)
      expect message.contains(file) and message.contains(reason)
    }
  })
}

test "a new game that's refused leaves no save" {
  on_a_machine(() => {
    write_file("long.txt", "scratchy strength")
    expect refusal("new.save", "--words long.txt --seed 49").contains("seed 49: try another seed")
    expect refusal("new.save", "--words missing.txt").contains("can't read the word list")
  })
}

test "a new game whose first save fails at either sync is refused, and leaves no file" {
  on_a_machine(() => {
    set_disk_fault(:error_after(each(0, 1)))
    expect refusal("new.save", "--seed 11").contains("can't make new.save")
  })
}

test "of several games that start on one file at once, one plays and the others are refused" {
  on_a_machine(() => {
    if each(false, true) { launch("--seed 11 --save g.save").signal(:kill) }
    programs = List.filled_by(3, _ => start_command("--seed 11 --save g.save", has_terminal: true))
    wait(1s)
    expect programs.count(program => program.exit_code() == 2) == 2
    player = programs.first_where(program => program.exit_code() is none) else panic("none plays")
    expect press(player, "\r.").contains("turn 1 ")
    expect refusal("g.save").contains("another running game is keeping it")
    expect press(carry_on(player), "").contains("turn 1 ")
  })
}
