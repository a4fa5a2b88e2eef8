// price-of-bridges
//
// Runs the game on the terminal until the player quits.
import cli
import io
import screen_io { ScreenIo }
import terminal
import extra/term_ui as ui
import ./app { App, random_seed }
import ./folder { Folder }
import ./held { Held, HeldFolder, Shelf }
import ./view

// Peddle cheese across a marsh of troll bridges, and earn a boat in ten days.
//
// Every move is saved, and the next start resumes the game.
//
// Press n for a new marsh, a for this one again, l for the log, and q to quit.
data Options {
  seed: Int?,        // replay this marsh, asking first if another is under way
  saves: cli.File?,  // keep the game and the log here, and not in ~/.price-of-bridges
}

Options is cli.Cli { seed as "--seed N", saves as "--saves DIR" }

// How long the program has to finish after a signal such as SIGTERM.
const time_to_stop = 5s

// Takes over the terminal, runs the view until it ends, and then puts the terminal back.
fn run_on_screen(edit app: App) -> ui.Ending {
  (ending, received) = terminal.full_screen(time_to_stop, screen => with ScreenIo = screen.io() {
    ui.run(edit app, (edit draft, edit provider) => with ui.View = edit provider {
      var store = HeldFolder {}
      view.show(edit draft, edit store)
    })
  })

  // If a signal stopped the program, it exits by that signal once main has returned.
  if received is some(signal) { Signals.exit_with_signal(signal) }
  ending
}

fn require_terminal() {
  if not Terminal.is_terminal(:input) or not Terminal.is_terminal(:output) {
    fail terminal.NoTerminal {}
  }
}

fn play(options: Options) -> ui.Ending {
  path = options.saves?.path() else folder.in_home()

  // A start that's refused changes nothing, so no folder is made without a terminal to play on.
  (opened, saved) = Folder.open(path, before_making: () => require_terminal())
  var app = App.open(saved, options.seed, random_seed())
  with Held = Shelf { folder: opened } { run_on_screen(edit app) }
}

pub fn main() -> u8 {
  options = cli.read<Options>("price-of-bridges") catch e { return cli.report(e) }
  ending = play(options) catch e {
    return match e {
      folder.Unusable(problem) => io.report(1, "price-of-bridges: {problem.message}")
      else => io.report(1, "price-of-bridges: can't use the terminal: {e}")
    }
  }

  match ending {
    :quit => 0
    :interrupted => 130  // as a shell reports Ctrl-C
  }
}
