// The folder that holds what's saved, which one copy of the program uses at a time.
import file_details
import io
import settings
import system { FsError }
import ./saved { Saved }

// A copy that has just been killed may need a moment to let go of the folder.
const time_to_let_go = 250ms

// No other copy can use the folder until this is dropped, or the program ends in any way.
pub type Folder {
  lock: io.Lock,
  identity: io.Stat,
  // The save as this copy last read or wrote it, or none if there isn't one.
  contents: List<u8>?,
}

// The folder that this copy holds. It's a port because the view saves from a task of its own.
pub shared port Held = Folder { is_same_as, change_to, remember }

// Why the program can't start.
pub data Unusable { message: LogLine }

// The folder to use if she names none.
pub fn in_home() -> Path {
  no_home = Unusable {
    message: "there's no home folder to keep .price-of-bridges in. Choose a folder with --saves DIR",
  }

  path = (settings.path("HOME/.price-of-bridges") catch _ { fail no_home }) else fail no_home

  // Left to itself, `Folder.open` would make a missing home too. It reports any other failure.
  file_details.make_folder(path, 0o777) catch e {
    if e.reason is :missing { fail no_home }
  }

  path
}

pub fn Folder.open(path: Path) -> (Folder, Saved) {
  io.make_folders(path) catch e { fail no_folder(path, e.reason) }
  held = Folder.hold(path)
  contents = held.contents else return (held, Saved {})
  saved = Saved.decode(contents) else fail damaged(path)
  (held, saved)
}

fn Folder.hold(path: Path) -> Folder {
  lock = io.lock("{path}/", time_to_let_go) catch e {
    if e.reason is not :busy { fail no_folder(path, e.reason) }
    fail Unusable { message: "another copy is already running with the folder {path}" }
  }

  match Disk.stat_file(lock.file) {
    :ok(identity) => Folder { lock, identity, contents: read_save(path) }
    :failed(reason) => fail no_folder(path, reason)
  }
}

fn file_in(path: Path) -> Path { "{path}/price-of-bridges.save" }

fn read_save(path: Path) -> List<u8>? {
  {
    found = try io.stat_no_follow(file_in(path))
    if found.kind is :link { fail linked(path) }       // The lock doesn't cover where it leads.
    if found.kind is not :file { fail damaged(path) }  // Reading a named pipe would never end.
    io.read(file_in(path))
  } catch io.Error(e) {
    fail Unusable { message: "can't read {e}" }
  }
}

fn no_folder(path: Path, reason: FsError) -> Unusable {
  Unusable { message: "can't use the folder {path} ({reason}). Choose another with --saves DIR" }
}

fn damaged(path: Path) -> Unusable {
  Unusable { message: "what's saved is damaged. To start afresh, remove {file_in(path)}" }
}

fn linked(path: Path) -> Unusable {
  Unusable {
    message: "{file_in(path)} is a link. Choose the folder that has the save itself with --saves DIR",
  }
}

// Whenever the program is stopped, the folder holds all of the old save or all of the new.
pub fn save(path: Path, saved: Saved) {
  // A lock stays with a folder that's moved or removed, and doesn't cover one made in its place.
  is_held = io.stat(path) is some(found) and Held.is_same_as(found)
  if not is_held and not Held.change_to(Folder.hold(path)) { fail io.error(path, :changed) }

  contents = saved.encode()
  io.save(file_in(path), contents)
  Held.remember(contents)
}

fn Folder.is_same_as(self, other: io.Stat) -> Bool { @identity.is_same_file(other) }

// Returns false if the other folder has a save that this copy has no right to replace.
fn Folder.change_to(edit self, take other: Folder) -> Bool {
  if other.contents is not none and other.contents != @contents { return false }
  self = other
  true
}

fn Folder.remember(edit self, take contents: List<u8>) { @contents = contents }
