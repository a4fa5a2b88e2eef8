// The folder that holds what's saved, which one copy of the program uses at a time.
import file_details
import io
import settings
import ./saved { Saved }

// A copy that has just been killed may need a moment to let go of the folder.
const time_to_let_go = 250ms

// No other copy can use the folder until this is dropped, or the program ends in any way.
pub type Folder { path: Path, lock: io.Lock }

// Why the program can't start.
pub data Unusable { message: LogLine }

// The folder to use if she names none.
pub fn in_home() -> Path {
  no_home = Unusable {
    message: "there's no home folder to keep .price-of-bridges in. Choose a folder with --saves DIR",
  }

  path = (settings.path("HOME/.price-of-bridges") catch _ { fail no_home }) else fail no_home

  // Left to itself, `Folder.open` would make a missing home too. It reports any other failure.
  file_details.make_folder(path, 0o777) catch e {
    if e.reason is :missing { fail no_home }
  }

  path
}

pub fn Folder.open(path: Path) -> Folder {
  io.make_folders(path) catch e { fail no_folder(path, e) }
  lock = io.lock("{path}/", time_to_let_go) catch e {
    if e.reason is not :busy { fail no_folder(path, e) }
    fail Unusable { message: "another copy is already running with the folder {path}" }
  }

  Folder { path, lock }
}

fn no_folder(path: Path, cause: io.Error) -> Unusable {
  Unusable {
    message: "can't use the folder {path} ({cause.reason}). Choose another with --saves DIR",
  }
}

fn Folder.file(self) -> Path { "{@path}/price-of-bridges.save" }

pub fn Folder.load(self) -> Saved {
  damaged = Unusable { message: "what's saved is damaged. To start afresh, remove {@file()}" }
  contents = io.read(@file()) catch e {
    match e.reason {
      :missing => return Saved {}
      :is_folder | :not_file => fail damaged
      else => fail Unusable { message: "can't read {e}" }
    }
  }

  Saved.decode(contents) else fail damaged
}

// Whenever the program is stopped, the folder holds all of the old save or all of the new.
pub fn Folder.save(self, saved: Saved) { io.save(@file(), saved.encode()) }
