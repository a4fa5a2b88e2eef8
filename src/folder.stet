// The folder that holds what's saved, which one copy of the program uses at a time.
import file_changes { Snapshot }
import io
import settings
import system { FsError }
import unix { FileInfo }
import ./saved { Saved }

// A copy that has just been killed may need a moment to let go of the folder.
const time_to_let_go = 250ms

// No other copy can use the folder until this is dropped, or the program ends in any way.
type Hold { lock: io.Lock, identity: io.Stat }

pub type Folder {
  path: Path,
  hold: Hold,
  // The save as this copy last read or wrote it, or none if it hasn't done either.
  latest: List<u8>?,
  // What it has tried to write since. A save can fail after it has taken the old one's place.
  tried: List<u8>? = none,
}

// Why the program can't start.
pub data Unusable { message: LogLine }

// The folder to use if she names none.
pub fn in_home() -> Path {
  no_home = Unusable {
    message: "there's no home folder to keep .price-of-bridges in. Choose a folder with --saves DIR",
  }

  path = (settings.path("HOME/.price-of-bridges") catch _ { fail no_home }) else fail no_home

  // Left to itself, `Folder.open` would make a missing home too. It reports any other failure.
  if FileInfo.open_parent(path, :read) is :failed(:missing) { fail no_home }
  path
}

// Takes hold of the folder, and returns what's saved in it. A folder that's missing is made, unless
// `before_making` fails.
pub fn Folder.open<E>(path: Path, before_making: fn() fails E) -> (Folder, Saved) {
  if (io.stat(path) catch e { fail no_folder(path, e.reason) }) is none {
    refuse_unless_safe_to_make(path)
    before_making()
  }

  io.make_folders(path) catch e { fail no_folder(path, e.reason) }
  var folder = Folder { path, hold: Hold.of(path), latest: none }
  folder.latest = folder.read_save()
  contents = folder.latest else return (folder, Saved {})
  saved = Saved.decode(contents) else fail damaged(folder.file())
  (folder, saved)
}

// Whenever the program is stopped, the folder holds all of the old save or all of the new.
pub fn Folder.save(edit self, saved: Saved) {
  found = @reclaim()
  contents = saved.encode()
  if found is not none { @latest = found }
  @tried = contents

  // Each of these looks again once the bytes are on the disk, which is most of a save's time.
  if found is none {
    io.save_new(@file(), contents)
  } else {
    Snapshot { bytes: found }.replace_if_unchanged(@file(), contents)
  }

  @latest = @tried.take()
}

// Takes hold of the folder that's now at the path, unless it's held already, and returns the save
// that's in it. Fails, and keeps the old hold, if this copy didn't read or write that save.
pub fn Folder.reclaim(edit self) -> List<u8>? {
  // A lock stays with a folder that's moved or removed, and doesn't cover one made in its place.
  is_held = io.stat(@path) is some(folder) and @hold.identity.is_same_file(folder)
  new_hold: Hold? = if is_held { none } else { Hold.of(@path) }

  found = @read_save(max_bytes: max(@latest?.size else 0, @tried?.size else 0))
  if found is not none and found != @latest and found != @tried { fail io.error(@file(), :changed) }

  if take new_hold is some(hold) { @hold = hold }
  found
}

// Making the folders above q/../r starts with a look at q/.., and if there's no q, the runtime
// denies that in a line of its own. Nor may the program look at q.
fn refuse_unless_safe_to_make(path: Path) {
  if FileInfo.open_parent(path, :read) is :failed(reason) {
    if reason is not :missing or turns_back(path) { fail no_folder(path, reason) }
  }
}

// Whether the path goes into a folder, and later out of one by `..`.
fn turns_back(path: Path) -> Bool {
  names = path.display().split('/').filter(name => name is not "" | ".")
  first_in = names.find_where(name => name != "..") else return false
  names[first_in..].has("..")
}

fn Hold.of(path: Path) -> Hold {
  {
    folder = io.Folder.open_to_edit(path)
    Hold {
      lock: folder.lock(time_to_let_go),
      identity: folder.stat() else fail io.error(path, :missing),
    }
  } catch e {
    if e.reason is not :busy { fail no_folder(path, e.reason) }
    fail Unusable { message: "another copy is already running with the folder {path}" }
  }
}

fn Folder.file(self) -> Path { "{@path}/price-of-bridges.save" }

fn Folder.read_save(self, max_bytes: Int = system.no_limit) -> List<u8>? {
  file = @file()
  {
    found = try io.stat_no_follow(file)
    if found.kind is :link { fail linked(file) }       // The lock doesn't cover where it leads.
    if found.kind is not :file { fail damaged(file) }  // Reading a named pipe would never end.
    io.read(file, max_bytes)
  } catch io.Error(e) {
    fail Unusable { message: "can't read {e}" }
  }
}

fn no_folder(path: Path, reason: FsError) -> Unusable {
  Unusable { message: "can't use the folder {path} ({reason}). Choose another with --saves DIR" }
}

fn damaged(file: Path) -> Unusable {
  Unusable { message: "what's saved is damaged. To start afresh, remove {file}" }
}

fn linked(file: Path) -> Unusable {
  Unusable {
    message: "{file} is a link. Choose the folder that has the save itself with --saves DIR",
  }
}
