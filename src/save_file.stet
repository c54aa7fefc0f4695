// The file that a game is kept in. A lock on it keeps other games out, and ends with the program.
import file_details
import io
import system { Disk }
import ./saved_game { Unusable }

pub table Conflict | reason: LogLine {
  in_use           | "another running game is keeping it"
  name_taken       | "something else has its name"
  changed          | "something else has changed the file"
}

// Why a file couldn't be opened or saved, in words that don't name it.
pub data Problem { reason: LogLine, is_name_taken: Bool }

pub fn explained<T: Owned>(work: fn() -> T fails Conflict | Unusable | io.Error) -> T {
  work() catch e {
    reason: LogLine = match e {
      Conflict(conflict) => conflict.reason
      Unusable(unusable) => unusable.reason
      io.Error(error) => "{error.reason}"
    }

    fail Problem { reason, is_name_taken: e is Conflict(:name_taken) }
  }
}

// A file that this game has locked, and what it held when the game last read or wrote it.
type Held { file: io.File, contents: List<u8> }

// `name` is the file as the player knows it. Nothing is held until there's a file.
pub type SaveFile { pub readonly name: Text, path: Path, held: Held? = none }

// Names a file that's yet to be made. The first save fails if something else has that name.
pub fn SaveFile.new(path: Path, name: Str) -> SaveFile { SaveFile { path, name } }

// Locks and reads the file, if there is one.
pub fn SaveFile.open(path: Path, name: Str) -> SaveFile {
  held = if io.exists(path) { some(hold(path)) } else { none }
  SaveFile { path, name, held }
}

pub fn SaveFile.contents(self) -> [u8]? { (try @held).contents }

// A first save can make the file and still fail, since the last sync comes after it has its name.
pub fn SaveFile.is_made(self) -> Bool { @held is not none }

// Replaces the file in one step, so that it's always whole, or makes it if it's missing.
pub fn SaveFile.save(edit self, take contents: List<u8>) {
  // A draft would take the place of a link, and not of the file that it leads to.
  follows_link = @held is not none and io.stat_no_follow(@path)?.kind == :link
  target = if follows_link { file_details.resolve_link(@path) } else { @path }
  is_there = io.exists(target)
  if is_there and @contents() == contents[..] {
    @check_unchanged()
  } else {
    @replace(target, contents, is_there) catch e {
      // If the file has changed too, that's the reason to give, since a sound disk wouldn't help.
      if is_there {
        @check_unchanged() catch io.Error(_) {}
      }

      fail e
    }
  }

  io.sync_parent(target)
}

// Removes the file, but only if it's this game's last save.
pub fn SaveFile.remove(edit self) {
  claim before io.remove(_, _) { SaveFile.check_unchanged returned _ }

  @check_unchanged()
  io.remove(@path)
}

// This is `io.save`, except that the new file is locked before it gets its name. Otherwise another
// game could start on it in between.
fn SaveFile.replace(edit self, target: Path, take contents: List<u8>, is_there: Bool) {
  // Nothing gets the name until it's locked and on the disk, and until what it replaces is known to
  // be this game's last save.
  claim before Disk.publish(_, _, _) { lock returned _ and io.File.sync returned _ }
  claim before Disk.publish(_, _, _) { not is_there or SaveFile.check_unchanged returned _ }
  claim before Disk.draft(_, _, allowed, _) { is_there or allowed == :nothing }

  if is_there and @held is none { fail Conflict.name_taken }
  if target.display().ends_with("/") { fail io.error(target, :is_folder) }
  name = target.name() else fail io.error(target, :is_folder)
  folder = match Disk.open_to_change(:path(target)) {
    :ok(opened) => opened
    :failed(reason) => fail io.error(target, reason)
  }

  overwrite: system.Overwrite = if is_there { :writable } else { :nothing }
  draft = match Disk.draft(folder, name.bytes, overwrite, none) {
    :ok(opened) => io.File.of(opened, @name)
    :failed(:exists | :busy) if not is_there => fail Conflict.name_taken
    :failed(reason) => fail io.error(target, reason)
  }

  {
    lock(draft)
    draft.add(contents)
    draft.sync()
    if is_there { @check_unchanged() }
    match Disk.publish(draft.handle, even_if_canceled: false, stays_open: true) {
      :done => {}
      :failed(:exists) => fail Conflict.name_taken
      :failed(reason) => fail io.error(target, reason)
      else => fail io.error(target, :canceled)
    }
  } catch e {
    // A failing disk may have given it the name even so.
    if is_at(draft, target) {
      @held = Held { file: draft, contents }
    } else {
      _ = Disk.unlink(draft.handle)  // If this fails too, the next save removes it.
    }

    fail e
  }

  @held = Held { file: draft, contents }
}

// Fails unless the file is this game's last save. A copy that has taken its place will do.
fn SaveFile.check_unchanged(edit self) {
  edit held = @held else fail Conflict.name_taken
  if is_at(held.file, @path) {
    if io.read(@path) != held.contents { fail Conflict.changed }
  } else {
    other = hold(@path) catch Unusable(_) { fail Conflict.changed }
    if other.contents != held.contents { fail Conflict.changed }
    held = other
  }
}

fn hold(path: Path) -> Held {
  saved_game.check_start(start_of(file_details.open_regular_file(path)))
  file = io.open_to_write(path, create: false)
  lock(file)

  // If the game that keeps it has just saved, this is the file that it let go of.
  if not is_at(file, path) { fail Conflict.in_use }
  Held { contents: file.read_all(), file }
}

fn start_of(file: io.File) -> List<u8> {
  var start = List.filled(saved_game.first_line.size, u8(0))
  start.truncate(file.read_at(0, edit start))
  start
}

fn lock(file: io.File) {
  file.lock(0s) catch io.Error { reason: :busy, .. } { fail Conflict.in_use }
}

fn is_at(file: io.File, path: Path) -> Bool {
  io.stat(path) is some(there) and there.is_same_file(file.stat())
}
