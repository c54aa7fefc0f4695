// Plays a kept game while things happen to its file and its disk, and goes by what a player sees.
import io
import server/scenarios {
  HostProcess, main_host, read_file_bytes, remove_file, set_disk_fault, write_file,
}
import ./game { Game }
import ./machine {
  bottom_row, carry_on, last_words, launch, names_here, on_a_machine, press, remove_folder,
}
import ./saved_game { SavedGame }
import ./words { WordList }

with scenarios

type Mishap =
  | nothing
  | deleted
  | overwritten
  | replaced_by_a_game
  | folder_removed
  | disk_full
  | disk_freed

// A game on a street, and what has been done around it.
type Run {
  program: HostProcess,
  file: Text = "d/g.save",
  // The files that aren't this game's, and what they hold.
  others: Map<Text, List<u8>> = Map(),
  is_disk_full: Bool = false,
  has_folder: Bool = true,
}

fn Run.new() -> Run {
  write_file("mine.txt", "cat")
  main_host().run_function(() => io.make_folders("d") catch e { panic("{e}") })
  program = launch("--words mine.txt --seed 3 --save d/g.save")
  _ = press(program, "\r.")
  Run { program }
}

fn Run.suffer(edit self, mishap: Mishap) {
  set_disk_fault(:ok)
  match mishap {
    :nothing => {}
    :deleted => @delete(@file)
    :overwritten => @put_other("notes")
    :replaced_by_a_game => {
      @delete(@file)
      @put_other(saved_game.encode(SavedGame { game: Game.new(WordList.parse("cat"), [4]) }))
    }
    :folder_removed => {
      @delete("d/g.save")
      remove_folder("d")
      @has_folder = false
    }
    :disk_full => @is_disk_full = true
    :disk_freed => @is_disk_full = false
  }

  if @is_disk_full { set_disk_fault(:full, optional: true) }
}

fn Run.delete(edit self, file: Str) {
  remove_file(file)
  _ = @others.swap_remove(file)
}

fn Run.put_other(edit self, contents: [u8]) {
  write_file(@file, contents)
  @others[@file] = copy contents
  if @file.starts_with("d/") { @has_folder = true }
}

// Types the keys, which must leave alone each file that isn't this game's.
fn Run.press(self, keys: Str) -> Text {
  screen = press(@program, keys)
  for file, contents in @others { expect read_file_bytes(file) == contents }
  screen
}

// Says whether nothing stands in the way of a save to the game's file.
fn Run.can_save(self) -> Bool {
  not @is_disk_full and not @others.has(@file) and (@has_folder or not @file.starts_with("d/"))
}

// The bottom row is left out, since it says how the save went.
fn street_on(screen: Str) -> Text { screen.lines()[..23].join("\n") }

test "whatever happens before or at the question, the file that quitting names holds the game" {
  set_time_limit(120s)
  on_a_machine(() => {
    var run = Run()
    run.suffer(each(Mishap.all))
    street = street_on(run.press(each("", ".")))
    is_called_saved = run.press("q").contains("This game is saved.")
    run.suffer(each(Mishap.all))
    answer = each("y", "s")
    screen = run.press(answer)
    if answer == "y" and not is_called_saved {
      expect last_words(run.program) == ""
    } else if run.program.exit_code() is none {
      expect not run.can_save()
      expect street_on(screen) == street and bottom_row(screen).starts_with("Not saved: ")
    } else {
      advice = last_words(run.program)
      file = advice.strip_prefix("To carry on, use --save ") else panic("it said {advice}")
      set_disk_fault(:ok)
      expect street_on(press(carry_on(run.program, file), "")) == street
    }
  })
}

// Each of these tries to save, and ends on the street.
table Typing  | keys: Str {
  change      | "."
  question    | ".qn"
  help        | ".?\r"
  s_alone     | "s"
  s_on_street | ".s"
  s_on_help   | ".?s\r"
}

fn Run.first_free_name(self) -> Text {
  var name = "vowel-3.save", number = 1
  while @others.has(name) {
    number += 1
    name = "vowel-3-{number}.save"
  }

  name
}

test "s saves the game whenever a file can be made, and moves it only if it has to" (
  steps: [(Mishap, Typing); 8],
) {
  set_time_limit(120s)
  on_a_machine(() => {
    var run = Run(), turns = 1
    at_first = names_here()
    for (mishap, typing) in steps {
      run.suffer(mishap)
      if typing.keys.has('s') and not run.can_save() and not run.is_disk_full {
        run.file = run.first_free_name()
      }

      row = bottom_row(run.press(typing.keys))
      turns += typing.keys.count(".")
      if row.starts_with("Not saved: ") {
        expect not run.can_save()
      } else {
        expect not row.starts_with("Saved in") or row == "Saved in {run.file}"
        contents = read_file_bytes(run.file) else panic("there's no {run.file}")
        expect saved_game.decode(contents).game.scene.turns == turns
      }

      made = names_here().filter(name => not at_first.has(name) and not run.others.has(name))
      expect made == [] or made == [run.file]
    }
  })
}
