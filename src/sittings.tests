// These tests run one sitting after another, through the real main, on a simulated machine.
import io
import extra/tui
import server/scenarios {
  HostProcess, main_host, read_file_bytes, run_command, start_command, wait, write_file,
}
import ./main
import ./typing { unwrapped, with_arrows }

pub const save_file = "games/price-of-bridges.save"

pub fn screen(sitting: HostProcess) -> Text {
  var pane = tui.Pane.new(80, 24, 0)
  _ = pane.push(sitting.terminal_output().bytes)
  pane.frame(0).text()
}

pub fn sit_down(options: Str = "", saves: Str = "--saves games") -> HostProcess {
  sitting = start_command("{saves} {options}", has_terminal: true)
  wait(1s)
  sitting
}

// Returns the screen after these keys, with ^, v, < and > for the arrows.
pub fn press(sitting: HostProcess, keys: Str) -> Text {
  sitting.type_text(with_arrows(keys))
  wait(1s + 50ms * keys.size)  // Each key may need a save, which takes time on this disk too.
  screen(sitting)
}

// Starts marsh 1 in an empty folder, and opens its board.
pub fn first_board() -> HostProcess {
  sitting = sit_down("--seed 1")
  _ = press(sitting, "\r")
  sitting
}

// Presses these keys, and checks that the screen then has each of `texts`, as whole words.
pub fn check_shows(sitting: HostProcess, keys: Str, texts: [Str]) {
  shown = " {unwrapped(press(sitting, keys))} "
  for text in texts { expect shown.contains(" {text} ") }
}

pub fn quit(sitting: HostProcess, keys: Str = "q") {
  _ = press(sitting, keys)
  expect sitting.wait_for_exit(1s) == 0
}

pub fn kill_and_restart(sitting: HostProcess, options: Str = "") -> HostProcess {
  sitting.signal(:kill)
  sit_down(options)
}

// Returns the one line with which the program refuses to start.
pub fn refusal(options: Str) -> Text {
  ended = run_command(options)
  expect ended.exit_code == 1 and ended.stdout == "" and ended.stderr.lines().size == 1
  ended.stderr
}

test "a second copy and a damaged save are refused, and the game is kept" with scenarios {
  scenarios.run(main.main, autostart: false, () => {
    first = sit_down("--seed 1")
    _ = press(first, "\r>")
    expect refusal("--saves games").contains("already running with the folder games")
    expect screen(sit_down(saves: "--saves other")).contains("You peddle cheese")
    quit(first)

    whole = read_file_bytes(save_file) else panic("it saved")
    write_file(save_file, whole[..whole.size - 1])
    for seed in ["", "--seed 2"] {
      expect refusal("--saves games {seed}")
        .contains("damaged. To start afresh, remove {save_file}")
      expect read_file_bytes(save_file) == whole[..whole.size - 1]
    }

    write_file(save_file, whole)
    board = screen(sit_down())
    expect board.starts_with("Day 1 of 10  8:20") and board.contains("Purse 37 ")
  })
}

// Plays to 8:20, and then has the folder moved from under the program.
fn lose_the_folder() -> HostProcess {
  sitting = sit_down("--seed 1")
  _ = press(sitting, "\r>")
  io.rename("games", "attic")
  expect press(sitting, "w").contains("Not saved")
  sitting
}

test "a copy that has lost its folder never replaces another copy's game" with scenarios {
  scenarios.run(main.main, autostart: false, () => {
    first = lose_the_folder()
    second = sit_down("--seed 2")
    expect press(first, "w").contains("Not saved")
    quit(second, "\rbq")
    expect press(first, "w").contains("Not saved")
    expect screen(sit_down()).contains("Welcome back to marsh 2.")
  })
}

test "a folder that's put back or made anew is saved in, and keeps other copies out"
    with scenarios {
  scenarios.run(main.main, autostart: false, () => {
    sitting = lose_the_folder()
    if each(true, false) { io.rename("attic", "games") } else { io.make_folders("games") }
    for _ in 0..2 { expect not press(sitting, "w").contains("Not saved") }
    expect refusal("--saves games").contains("already running")
    expect screen(kill_and_restart(sitting)).starts_with("Day 1 of 10  11:00")
  })
}

test "with no --saves, one file in her home is all that's written" with scenarios {
  scenarios.run(
    main.main,
    autostart: false,
    settings: ["HOME=/ann"],
    files: [("/ann/diary", "")],
    () => {
      quit(sit_down("--seed 1", saves: ""), "\rbq")
      expect screen(sit_down(saves: "")).contains("Welcome back to marsh 1.")
      expect main_host().edit_disk((edit disk) => disk.files.keys().sorted())
        == ["/ann/.price-of-bridges/price-of-bridges.save", "/ann/diary"]
    },
  )
}

test "with no home folder, it suggests --saves and makes nothing" with scenarios {
  scenarios.run(
    main.main,
    autostart: false,
    settings: [each("USER=ann", "HOME=", "HOME=/ann")],
    () => {
      line = refusal("")
      expect line.contains("no home folder") and line.contains("--saves")
      expect not main_host().edit_disk((edit disk) => disk.is_folder("/ann"))
    },
  )
}

test "a seed that isn't a number is refused, and no folder is made" with scenarios {
  scenarios.run(main.main, autostart: false, () => {
    ended = run_command("--seed abc --saves new", has_terminal: each(true, false))
    expect ended.exit_code == 2 and ended.stderr.contains("--seed has to be an integer")
    expect not io.exists("new")
  })
}

test "--help and the help page tell of saving, giving up and the log" with scenarios {
  scenarios.run(main.main, autostart: false, () => {
    usage = run_command("--help").stdout
    expect usage.lines().all(line => line.size <= 80)
    expect usage.contains("--saves DIR") and usage.contains(".price-of-bridges")
    for help in [usage, screen(sit_down())] {
      expect ["is saved", "new marsh", "again", "the log"].all(text => help.contains(text))
    }
  })
}
