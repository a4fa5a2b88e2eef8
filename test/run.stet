// Types into the built program, PROGRAM, on a terminal of its own, and checks what it draws.
// It pays one toll, is killed and restarted, and then waits out the ten days.
import exec
import settings
import tasks
import extra/tui

// One run of the program. `screen` is a terminal emulator.
type Sitting { child: exec.Child, screen: tui.Pane }

fn Sitting.start() -> Sitting {
  program = settings.text("PROGRAM") else panic("PROGRAM isn't set")
  options = exec.Start {
    input: :terminal,
    output: :terminal,
    error: :terminal,
    rows: 24,
    columns: 80,
    input_permit: exec.any_input(),
  }

  :started(child) = exec.start("{program} --saves games", options) else panic("it didn't start")
  Sitting { child, screen: tui.Pane.new(80, 24, 0) }
}

fn Sitting.type_keys(self, keys: Str) {
  terminal = Exec.stream(@child, :input) else panic("it has no terminal")
  terminal.add(keys.bytes)
}

// Keys that are typed ahead are all saved before anything is drawn, which takes a slow disk a
// while.
fn Sitting.next_output(self) -> List<u8>? {
  terminal = Exec.stream(@child, :input) else panic("it has no terminal")
  tasks.limit_waits(60s, () => terminal.next())
}

// Plays the program's output on the screen until that shows `text`.
fn Sitting.wait_for(edit self, text: Str) {
  while not @screen.frame(0).text().contains(text) {
    output = @next_output() catch _ { none }
    _ = @screen.push(output else panic("it didn't show {text}, but {@screen.frame(0).text()}"))
  }
}

fn Sitting.press(edit self, keys: Str, expected: Str) {
  @type_keys(keys)
  @wait_for(expected)
}

fn main() {
  var first = Sitting.start()
  first.wait_for("You peddle cheese")
  first.press("\r", "Purse 40")
  first.press("\x1b[C", "Purse 37")

  var rival = Sitting.start()
  rival.wait_for("already running")
  if not exec.wait_for_end(rival.child) is :exited(1) { panic("a second copy didn't exit with 1") }

  _ = Exec.signal(first.child, :kill, false)
  _ = exec.wait_for_end(first.child)
  var second = Sitting.start()
  second.wait_for("Welcome back to marsh")
  second.press("w".repeat(100), "You are 1463 short of a boat.")
  second.press("l", "Played 1, won 0")
  second.type_keys("q")

  // Read to the end, since it can't end while the terminal's buffer is full.
  while second.next_output() is not none {}
  if not exec.wait_for_end(second.child) is :exited(0) { panic("it didn't end cleanly") }
}
