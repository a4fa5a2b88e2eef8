// Helpers for the tests that run one sitting after another, through the real main, on a simulated
// machine.
import extra/tui
import server/scenarios { HostProcess, run_command, start_command, wait }
import ./typing { unwrapped, with_arrows }

pub const save_file = "games/price-of-bridges.save"

pub fn screen(sitting: HostProcess) -> Text {
  var pane = tui.Pane.new(80, 24, 0)
  _ = pane.push(sitting.terminal_output().bytes)
  pane.frame(0).text()
}

pub fn sit_down(options: Str = "", saves: Str = "--saves games") -> HostProcess {
  sitting = start_command("{saves} {options}", has_terminal: true)
  wait(1s)
  sitting
}

// Returns the screen after these keys, with ^, v, < and > for the arrows.
pub fn press(sitting: HostProcess, keys: Str) -> Text {
  sitting.type_text(with_arrows(keys))
  wait(1s + 50ms * keys.size)  // Each key may need a save, which takes time on this disk too.
  screen(sitting)
}

// Starts a marsh in a folder with no save, and opens its board.
pub fn first_board(seed: Int = 1) -> HostProcess {
  sitting = sit_down("--seed {seed}")
  _ = press(sitting, "\r")
  sitting
}

// Presses these keys, and checks that the screen then has each of `texts`, as whole words.
pub fn check_shows(sitting: HostProcess, keys: Str, texts: [Str]) {
  shown = " {unwrapped(press(sitting, keys))} "
  for text in texts { expect shown.contains(" {text} ") }
}

pub fn quit(sitting: HostProcess, keys: Str = "q") {
  _ = press(sitting, keys)
  expect sitting.wait_for_exit(1s) == 0
}

pub fn kill_and_restart(sitting: HostProcess, options: Str = "") -> HostProcess {
  sitting.signal(:kill)
  sit_down(options)
}

// Returns the one line with which the program refuses to start.
pub fn refusal(options: Str) -> Text {
  ended = run_command(options)
  expect ended.exit_code == 1 and ended.stdout == "" and ended.stderr.lines().size == 1
  ended.stderr
}
