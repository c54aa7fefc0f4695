import system { FakeDisk }

with Fs, Disk, FileInfo, FileControl = FakeDisk.new()

// Returns bytes that begin as a saved game does.
fn version(name: Str) -> List<u8> { concat([saved_game.first_line, name]) }

fn open_save() -> SaveFile { SaveFile.open("d/g.save", "d/g.save") }

fn kept_save() -> SaveFile {
  io.make_folders("d")
  var file = open_save()
  expect file.contents() is none
  file.save(version("one"))
  file
}

test "a file is kept from its first save until its game ends, and nothing is left beside it" {
  var file = kept_save()
  expect open_save() fails Conflict.in_use
  file.save(version("two"))
  expect open_save() fails Conflict.in_use
  _ = take file
  expect open_save().contents() == version("two")[..] and io.list_names("d") == ["g.save"]
}

test "a new game doesn't take a name that something else has taken meanwhile" {
  io.make_folders("d")
  var file = open_save()
  other = each(version("one"), version("other"), [])
  io.save("d/g.save", other)
  expect file.save(version("one")) fails Conflict.name_taken
  expect io.read("d/g.save") == other
}

test "a file that's been changed or replaced is left alone, until it's put back" {
  var file = kept_save()
  other = each(version("six"), version("one more"), copy "hello".bytes, [])
  is_in_place = each(false, true)
  if is_in_place { Fs.files["d/g.save"] = other } else { io.save("d/g.save", other) }
  expect file.save(version(each("one", "two"))) fails _
  expect io.read("d/g.save") == other and io.list_names("d") == ["g.save"]
  io.save("d/g.save", version("one"))
  file.save(version("three"))
  expect io.read("d/g.save") == version("three") and open_save() fails Conflict.in_use
}

test "a file that has gone is made again, unless another game has made its own there" {
  var file = kept_save()
  io.remove("d/g.save")
  rival = kept_save()
  expect file.save(version("two")) fails Conflict.in_use
  expect io.read("d/g.save") == rival.contents()
  io.remove("d/g.save")
  file.save(version("one"))
  expect io.read("d/g.save") == version("one")
}

test "a link stays a link, and the file that it leads to is kept" {
  _ = kept_save()
  file_details.make_symlink("d/g.save", "link")
  var file = SaveFile.open("link", "link")
  file.save(version("two"))
  expect io.read("d/g.save") == version("two") and open_save() fails Conflict.in_use
  expect io.stat_no_follow("link")?.kind == :link
}

test "whichever step of a save fails, the file stays whole and kept, and the next save works" {
  var file = kept_save()
  Fs.failing_changes = [each(0..8)]
  var is_saved = true
  file.save(version("two")) catch _ { is_saved = false }
  Fs.failing_changes = []
  left = io.read("d/g.save")
  expect left == version("two") or not is_saved and left == version("one")
  expect open_save() fails Conflict.in_use
  file.save(version("three"))
  expect io.read("d/g.save") == version("three") and io.list_names("d") == ["g.save"]
}

test "a power cut leaves the last save that succeeded, or a later one" {
  var file = kept_save()
  Disk.power_loss_after = each(0..8)
  var is_saved = true
  file.save(version("two")) catch _ { is_saved = false }
  _ = take file
  Disk.restart(each(0..10))
  left = open_save()
  expect left.contents() == version("two")[..]
    or not is_saved and left.contents() == version("one")[..]
}
