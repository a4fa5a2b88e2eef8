import system { FakeDisk }
import ./logbook { Entry, Logbook }
import ./sittings { save_file }

with Fs, Disk, FileInfo, FileControl = FakeDisk.new()

const log = Logbook { entries: [Entry { seed: 1, outcome: :short(5) }] }

fn open(path: Path) -> (Folder, Saved) {
  Folder.open(path, before_making: () => {})
}

fn save_log(path: Path) {
  var (folder, _) = open(path)
  folder.save(Saved { log })
}

fn complaint() -> Text {
  _ = open("games") catch e { return "{e.message}" }
  ""
}

test "a missing folder is made, and keeps what's saved in it" {
  expect open("my/games").1.log == Logbook {} and Fs.is_folder("my/games")
  save_log("my/games")
  expect open("my/games").1.log == log and Fs.files.keys() == ["my/{save_file}"]
}

data Vetoed {}

test "the caller can keep a folder from being made, and isn't asked about one that's there" {
  save_log("games")
  expect Folder.open("games", before_making: () => fail Vetoed {}).1.log == log
  expect Folder.open("my/games", before_making: () => fail Vetoed {}) fails Vetoed {}
  expect not Fs.is_folder("my")
}

test "one copy uses a folder at a time" {
  first = open("games")
  expect complaint() == "another copy is already running with the folder games"
  _ = take first
  expect complaint() == ""
}

test "a file in the folder's place is left alone" {
  Fs.write_file("games", "chess")
  expect complaint().starts_with("can't use the folder games ")
  expect Fs.files["games"] == "chess".bytes
}

test "a save that can't be read isn't taken for a missing or a damaged one" {
  save_log("games")
  Fs.denied = [save_file]
  expect complaint() == "can't read \"{save_file}\": access is denied"
}

test "an empty file, another program's file or a folder is a damaged save" {
  (path, contents) =
    each((Text(save_file), ""), (Text(save_file), "chess"), ("{save_file}/notes", "chess"))
  Fs.write_file(path, contents)
  expect complaint() == "what's saved is damaged. To start afresh, remove {save_file}"
  expect Fs.files[path] == contents.bytes
}
