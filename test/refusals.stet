// Starts the built program with odd folders. The runtime can add lines of its own to a refusal,
// which a simulated machine doesn't show.
import exec
import file_details
import io
import settings
import system
import ./sitting { Sitting }

// The program starts here, deep enough that no path below leads out of box.
const here: Path = "box/a/b/c"

fn fill_box() {
  io.remove_tree("box", durable: false)
  io.make_folders("{here}/folder", durable: false)
  io.save("{here}/file", "", durable: false)
  file_details.make_symlink("folder", "{here}/link")
  file_details.make_symlink("nothing", "{here}/broken")
}

fn names_in_box() -> List<Text> { io.walk("box", _ => true).map(entry => entry.name) }

// The runtime denies any look at these folders, since the link on the way to each is inside it.
// README.md gives that limit.
const denied: [Str] = ["link/..", "link/../..", "link/../.", "link/./..", "./link/.."]

fn runtime_lines(saves: Str) -> Int {
  if denied.has(saves) { 1 } else { 0 }
}

// Returns whether it started. If not, it has to have said why in one line, and changed nothing.
fn starts(saves: Str) -> Bool {
  before = names_in_box()
  var sitting = Sitting.start(saves, here)
  output = (sitting.next_output() else panic("--saves {saves} printed nothing")).utf8_lossy()
  if output.starts_with("\x1b") {
    _ = sitting.screen.push(output.bytes)
    sitting.wait_for("You peddle cheese")
    sitting.type_keys("q")
    if sitting.finish().0 != 0 { panic("--saves {saves} didn't end cleanly") }
    return true
  }

  (code, rest) = sitting.finish()
  said = output + rest
  own_line = said.lines().last() else ""
  if code != 1
      or said.lines().size != 1 + runtime_lines(saves)
      or not own_line.starts_with("price-of-bridges: ")
      or not own_line.contains("--saves") {
    panic("--saves {saves} exited with {code}, and said {said}")
  }

  if names_in_box() != before {
    panic("--saves {saves} was refused, but left {names_in_box()}")
  }

  false
}

fn check_makes(saves: Str, made: Path) {
  fill_box()
  if not starts(saves) or not io.exists(made) { panic("--saves {saves} didn't make its folder") }
}

const names: [Str] = ["folder", "missing", "file", "link", "broken", "..", "."]

// Any path may be refused in the right way, except a folder that's there or is plain to make.
fn check_path(saves: Str) {
  fill_box()
  found = io.stat(system.any_path("{here.display()}/{saves}"))
  is_plain = saves.split('/').all(name => name is "folder" | "missing" | "link")
  is_usable = is_plain or (found?.kind == :folder and not denied.has(saves))
  if not starts(saves) and is_usable { panic("--saves {saves} was refused") }
}

fn check_without_terminal(saves: Str) {
  fill_box()
  before = names_in_box()
  program = settings.text("PROGRAM") else panic("PROGRAM isn't set")
  ended = exec.run("{program} --saves {exec.any_argument(saves)}", exec.Start { folder: here })
  if ended.status is not :exited(1)
      or ended.error.utf8_lossy().lines().size != 1 + runtime_lines(saves) {
    panic("with no terminal, --saves {saves} wasn't refused in one line")
  }

  if names_in_box() != before {
    panic("with no terminal, --saves {saves} left {names_in_box()}")
  }
}

fn main() {
  fill_box()
  file_details.make_symlink("../file", "{here}/folder/price-of-bridges.save")
  if starts("folder") { panic("it took a save that's linked from outside") }
  if starts("q/../r") or starts("q/../s/t") { panic("it went through a missing folder") }

  check_makes("folder/../r", "{here}/r")
  check_makes("../s/t", "box/a/b/s/t")

  for first in names {
    var paths: List<Text> = [first]
    for second in names {
      paths.push("{first}/{second}")
      for third in names { paths.push("{first}/{second}/{third}") }
    }

    for saves in paths {
      check_path(saves)
      check_without_terminal(saves)
    }
  }
}
