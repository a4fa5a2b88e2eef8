// price-of-bridges
//
// Runs the game on the terminal until the player quits.
import cli
import io
import screen_io { ScreenIo }
import terminal
import extra/term_ui as ui
import ./app { App, random_seed }
import ./folder { Folder }
import ./held { Held, HeldFolder, Shelf }
import ./view

// Peddle cheese across a marsh of troll bridges, and earn a boat in ten days.
//
// Every move is saved, and the next start resumes the game.
//
// Press n for a new marsh, a for this one again, l for the log, and q to quit.
data Options {
  seed: Int?,        // replay this marsh, asking first if another is under way
  saves: cli.File?,  // keep the game and the log here, and not in ~/.price-of-bridges
}

Options is cli.Cli { seed as "--seed N", saves as "--saves DIR" }

// How long the program has to finish after a signal such as SIGTERM.
const time_to_stop = 5s

// Takes over the terminal, runs the view until it ends, and then puts the terminal back.
fn run_on_screen(edit app: App) -> ui.Ending {
  (ending, received) = terminal.full_screen(time_to_stop, screen => with ScreenIo = screen.io() {
    ui.run(edit app, (edit draft, edit provider) => with ui.View = edit provider {
      var store = HeldFolder {}
      view.show(edit draft, edit store)
    })
  })

  // If a signal stopped the program, it exits by that signal once main has returned.
  if received is some(signal) { Signals.exit_with_signal(signal) }
  ending
}

fn refuse(problem: folder.Unusable) -> u8 { io.report(1, "price-of-bridges: {problem.message}") }

fn has_terminal() -> Bool {
  Terminal.is_terminal(:input) and Terminal.is_terminal(:output)
}

pub fn main() -> u8 {
  options = cli.read<Options>("price-of-bridges") catch e { return cli.report(e) }
  saves = options.saves?.path() else (folder.in_home() catch e { return refuse(e) })

  // A start that's refused changes nothing, so no folder is made without a terminal to play on.
  if (folder.is_missing(saves) catch e { return refuse(e) }) and not has_terminal() {
    return io.report(1, "price-of-bridges: can't use the terminal: {terminal.NoTerminal {}}")
  }

  (opened, saved) = Folder.open(saves) catch e { return refuse(e) }
  var app = App.open(saved, options.seed, random_seed())
  ending = with Held = Shelf { folder: opened } {
    run_on_screen(edit app) catch e {
      return io.report(1, "price-of-bridges: can't use the terminal: {e}")
    }
  }

  match ending {
    :quit => 0
    :interrupted => 130  // as a shell reports Ctrl-C
  }
}
