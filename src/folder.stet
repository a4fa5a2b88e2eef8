// The folder that holds what's saved, which one copy of the program uses at a time.
import file_changes { Snapshot }
import io
import settings
import system { FsError }
import unix { FileInfo }
import ./saved { Saved }

// A copy that has just been killed may need a moment to let go of the folder.
const time_to_let_go = 250ms

// No other copy can use the folder until this is dropped, or the program ends in any way.
type Hold { lock: io.Lock, identity: io.Stat }

pub type Folder { hold: Hold, own: OwnSave }

// The only bytes that this copy may replace.
type OwnSave {
  // The save as this copy last read or wrote it, or none if it hasn't done either.
  latest: List<u8>?,
  // What it has tried to write since. A save can fail after it has taken the old one's place.
  tried: List<u8>? = none,
}

// The folder that this copy holds. It's a port because the view saves from a task of its own.
pub shared port Held = Folder { is_same_as, change_to, own_save, remember }

// Why the program can't start.
pub data Unusable { message: LogLine }

// The folder to use if she names none.
pub fn in_home() -> Path {
  no_home = Unusable {
    message: "there's no home folder to keep .price-of-bridges in. Choose a folder with --saves DIR",
  }

  path = (settings.path("HOME/.price-of-bridges") catch _ { fail no_home }) else fail no_home

  // Left to itself, `Folder.open` would make a missing home too. It reports any other failure.
  if FileInfo.open_parent(path, :read) is :failed(:missing) { fail no_home }
  path
}

// Whether `Folder.open` would have to make the folder. Ask first, since this changes nothing, and
// refuses the paths that aren't safe to try.
pub fn is_missing(path: Path) -> Bool {
  if (io.stat(path) catch e { fail no_folder(path, e.reason) }) is not none { return false }

  // Making the folders above q/../r starts with a look at q/.., and if there's no q, the runtime
  // denies that in a line of its own. Nor may the program look at q.
  if FileInfo.open_parent(path, :read) is :failed(reason) {
    if reason is not :missing or turns_back(path) { fail no_folder(path, reason) }
  }

  true
}

// Whether the path goes into a folder, and later out of one by `..`.
fn turns_back(path: Path) -> Bool {
  names = path.display().split('/').filter(name => name is not "" | ".")
  first_in = names.find_where(name => name != "..") else return false
  names[first_in..].has("..")
}

pub fn Folder.open(path: Path) -> (Folder, Saved) {
  io.make_folders(path) catch e { fail no_folder(path, e.reason) }
  held = Folder { hold: Hold.of(path), own: OwnSave { latest: read_save(path) } }
  contents = held.own.latest else return (held, Saved {})
  saved = Saved.decode(contents) else fail damaged(path)
  (held, saved)
}

fn Hold.of(path: Path) -> Hold {
  {
    folder = io.Folder.open_to_edit(path)
    Hold {
      lock: folder.lock(time_to_let_go),
      identity: folder.stat() else fail io.error(path, :missing),
    }
  } catch e {
    if e.reason is not :busy { fail no_folder(path, e.reason) }
    fail Unusable { message: "another copy is already running with the folder {path}" }
  }
}

fn file_in(path: Path) -> Path { "{path}/price-of-bridges.save" }

fn read_save(path: Path, max_bytes: Int = system.no_limit) -> List<u8>? {
  {
    found = try io.stat_no_follow(file_in(path))
    if found.kind is :link { fail linked(path) }       // The lock doesn't cover where it leads.
    if found.kind is not :file { fail damaged(path) }  // Reading a named pipe would never end.
    io.read(file_in(path), max_bytes)
  } catch io.Error(e) {
    fail Unusable { message: "can't read {e}" }
  }
}

fn no_folder(path: Path, reason: FsError) -> Unusable {
  Unusable { message: "can't use the folder {path} ({reason}). Choose another with --saves DIR" }
}

fn damaged(path: Path) -> Unusable {
  Unusable { message: "what's saved is damaged. To start afresh, remove {file_in(path)}" }
}

fn linked(path: Path) -> Unusable {
  Unusable {
    message: "{file_in(path)} is a link. Choose the folder that has the save itself with --saves DIR",
  }
}

// Whenever the program is stopped, the folder holds all of the old save or all of the new.
pub fn save(path: Path, saved: Saved) {
  found = find_own_save(path)
  contents = saved.encode()
  Held.remember(OwnSave { latest: found else Held.own_save().latest, tried: contents })

  // Each of these looks again once the bytes are on the disk, which is most of a save's time.
  if found is none {
    io.save_new(file_in(path), contents)
  } else {
    Snapshot { bytes: found }.replace_if_unchanged(file_in(path), contents)
  }

  Held.remember(OwnSave { latest: contents })
}

// Whether the save that this copy last read or wrote is sure to be there.
pub fn has_own_save(path: Path) -> Bool {
  (find_own_save(path) catch _ { none }) is not none
}

// Returns none if the folder has no save. Fails unless this copy may save there.
fn find_own_save(path: Path) -> List<u8>? {
  // A lock stays with a folder that's moved or removed, and doesn't cover one made in its place.
  is_held = io.stat(path) is some(folder) and Held.is_same_as(folder)
  new_hold: Hold? = if is_held { none } else { Hold.of(path) }

  own = Held.own_save()
  found = read_save(path, max_bytes: max(own.latest?.size else 0, own.tried?.size else 0))
  if found is not none and found != own.latest and found != own.tried {
    fail io.error(file_in(path), :changed)
  }

  if take new_hold is some(hold) { Held.change_to(hold) }
  found
}

fn Folder.is_same_as(self, other: io.Stat) -> Bool { @hold.identity.is_same_file(other) }

fn Folder.change_to(edit self, take hold: Hold) { @hold = hold }

fn Folder.own_save(self) -> OwnSave { @own }

fn Folder.remember(edit self, take own: OwnSave) { @own = own }
