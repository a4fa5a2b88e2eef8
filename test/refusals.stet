// Starts the built program with odd folders. The runtime can add lines of its own to a refusal,
// which a simulated machine doesn't show.
import file_details
import io
import ./sitting { Sitting }

// The program starts here, deep enough that no path below leads out of box.
const here: Path = "box/a/b/c"

fn fill_box() {
  io.remove_tree("box", durable: false)
  io.make_folders("{here}/folder", durable: false)
  io.save("{here}/file", "", durable: false)
  file_details.make_symlink("folder", "{here}/link")
  file_details.make_symlink("nothing", "{here}/broken")
}

fn names_in_box() -> List<Text> { io.walk("box", _ => true).map(entry => entry.name) }

// Returns whether it started. If not, it has to have said why in one line, and changed nothing.
fn starts(saves: Str) -> Bool {
  before = names_in_box()
  var sitting = Sitting.start(saves, here)
  output = (sitting.next_output() else panic("--saves {saves} printed nothing")).utf8_lossy()
  if output.starts_with("\x1b") {
    sitting.wait_for("You peddle cheese")
    sitting.type_keys("q")
    if sitting.finish().0 != 0 { panic("--saves {saves} didn't end cleanly") }
    return true
  }

  (code, rest) = sitting.finish()
  said = output + rest
  is_own_line = said.lines().size == 1 and said.starts_with("price-of-bridges: ")
  if code != 1 or not is_own_line or not said.contains("--saves") {
    panic("--saves {saves} exited with {code}, and said {said}")
  }

  if names_in_box() != before {
    panic("--saves {saves} was refused, but left {names_in_box()}")
  }

  false
}

fn check_makes(saves: Str, made: Path) {
  fill_box()
  if not starts(saves) or not io.exists(made) { panic("--saves {saves} didn't make its folder") }
}

fn main() {
  fill_box()
  file_details.make_symlink("../file", "{here}/folder/price-of-bridges.save")
  if starts("folder") { panic("it took a save that's linked from outside") }
  if starts("q/../r") { panic("it went through a folder that isn't there") }

  check_makes("folder/../r", "{here}/r")
  check_makes("../s/t", "box/a/b/s/t")
}
