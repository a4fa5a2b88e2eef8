// Runs the built program, PROGRAM, on a terminal of its own.
import exec
import settings
import tasks
import extra/tui

// One run of the program. `screen` is a terminal emulator.
pub type Sitting { pub child: exec.Child, pub screen: tui.Pane }

pub fn Sitting.start(saves: Str = "games", folder: Path = ".") -> Sitting {
  program = settings.text("PROGRAM") else panic("PROGRAM isn't set")
  options = exec.Start {
    folder,
    input: :terminal,
    output: :terminal,
    error: :terminal,
    rows: 24,
    columns: 80,
    input_permit: exec.any_input(),
  }

  command: exec.Command = "{program} --saves {exec.any_argument(saves)}"
  :started(child) = exec.start(command, options) else panic("it didn't start")
  Sitting { child, screen: tui.Pane.new(80, 24, 0) }
}

pub fn Sitting.type_keys(self, keys: Str) {
  terminal = Exec.stream(@child, :input) else panic("it has no terminal")
  terminal.add(keys.bytes)
}

// Keys that are typed ahead are all saved before anything is drawn, which takes a slow disk a
// while.
pub fn Sitting.next_output(self) -> List<u8>? {
  terminal = Exec.stream(@child, :input) else panic("it has no terminal")
  tasks.limit_waits(60s, () => terminal.next())
}

// Plays the program's output on the screen until that shows `text`.
pub fn Sitting.wait_for(edit self, text: Str) {
  while not @screen.frame(0).text().contains(text) {
    output = @next_output() catch _ { none }
    _ = @screen.push(output else panic("it didn't show {text}, but {@screen.frame(0).text()}"))
  }
}

pub fn Sitting.press(edit self, keys: Str, expected: Str) {
  @type_keys(keys)
  @wait_for(expected)
}

// Returns its exit code, and all that it printed from now on.
pub fn Sitting.finish(self) -> (Int, Text) {
  // Read to the end, since it can't end while the terminal's buffer is full.
  var output = List<u8>()
  while @next_output() is some(bytes) { output.extend(bytes) }
  :exited(code) = exec.wait_for_end(@child) else panic("it was killed")
  (code, output.utf8_lossy())
}
