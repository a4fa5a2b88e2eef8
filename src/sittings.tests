// These tests run one sitting after another, through the real main, on a simulated machine.
import extra/tui
import server/scenarios {
  HostProcess, main_host, read_file_bytes, run_command, set_disk_fault, start_command, wait,
  write_file,
}
import ./main
import ./typing { log_lines, unwrapped, with_arrows }

const save_file = "games/price-of-bridges.save"

fn screen(sitting: HostProcess) -> Text {
  var pane = tui.Pane.new(80, 24, 0)
  _ = pane.push(sitting.terminal_output().bytes)
  pane.frame(0).text()
}

fn sit_down(options: Str = "", saves: Str = "--saves games") -> HostProcess {
  sitting = start_command("{saves} {options}", has_terminal: true)
  wait(1s)
  sitting
}

// Returns the screen after these keys, with ^, v, < and > for the arrows.
fn press(sitting: HostProcess, keys: Str) -> Text {
  sitting.type_text(with_arrows(keys))
  wait(1s)
  screen(sitting)
}

fn quit(sitting: HostProcess, keys: Str = "q") {
  _ = press(sitting, keys)
  expect sitting.wait_for_exit(1s) == 0
}

// Returns the one line with which the program refuses to start.
fn refusal(options: Str) -> Text {
  ended = run_command(options)
  expect ended.exit_code == 1 and ended.stdout == "" and ended.stderr.lines().size == 1
  ended.stderr
}

test "q keeps the game, and the next sitting goes on with it" with scenarios {
  scenarios.run(main.main, autostart: false, () => {
    quit(sit_down("--seed 1"), "\rB>cq")
    sitting = sit_down(each("", "--seed 1"))
    board = unwrapped(screen(sitting))
    expect board.starts_with("Day 1 of 10 8:20") and board.contains("Welcome back to marsh 1.")
    expect ["Purse 18 ", "Pack 7/8 7 0 0", "← Curdle"].all(text => board.contains(text))
    after_sale = press(sitting, "c")
    expect after_sale.contains("for 4 coins.") and after_sale.contains("Purse 22 ")
  })
}

test "another seed asks before it takes the saved game's place" with scenarios {
  scenarios.run(main.main, autostart: false, () => {
    quit(sit_down("--seed 1"), "\rbq")
    quit(sit_down("--seed 2"))
    var sitting = sit_down("--seed 2")
    question = screen(sitting)
    expect question.contains("Give up marsh 1 on day 1?") and press(sitting, "w") == question
    board = press(sitting, "n")
    expect board.starts_with("Day 1 of 10  8:00") and board.contains("Purse 37 ")
    expect board.contains("Welcome back to marsh 1.")
    quit(sitting)

    log: List<Text> = ["Played 1, won 0", "Marsh 1: gave up on day 1"]
    sitting = sit_down("--seed 2")
    expect press(sitting, "y") == press(sit_down("--seed 2", "--saves other"), "\r")
    expect screen(sitting).contains("Purse 40 ") and log_lines(press(sitting, "l")) == log
    expect press(sitting, "l<").contains("There's no such crossing here.")
    expect not press(sitting, "a").contains("Give up")
    quit(sitting)

    sitting = sit_down()
    expect screen(sitting).contains("You peddle cheese") and log_lines(press(sitting, "l")) == log
  })
}

test "a second copy and a damaged save are refused, and the game is kept" with scenarios {
  scenarios.run(main.main, autostart: false, () => {
    first = sit_down("--seed 1")
    _ = press(first, "\r>")
    expect refusal("--saves games").contains("already running with the folder games")
    expect screen(sit_down(saves: "--saves other")).contains("You peddle cheese")
    quit(first)

    whole = read_file_bytes(save_file) else panic("it saved")
    write_file(save_file, whole[..whole.size - 1])
    for seed in ["", "--seed 2"] {
      expect refusal("--saves games {seed}")
        .contains("damaged. To start afresh, remove {save_file}")
      expect read_file_bytes(save_file) == whole[..whole.size - 1]
    }

    write_file(save_file, whole)
    board = screen(sit_down())
    expect board.starts_with("Day 1 of 10  8:20") and board.contains("Purse 37 ")
  })
}

// Plays to 8:20, and then to 9:00 on a disk that's full.
fn fail_to_save() -> HostProcess {
  sitting = sit_down("--seed 1")
  expect not press(sitting, "\r>").contains("Not saved")
  set_disk_fault(:full)
  board = press(sitting, "w")
  expect board.starts_with("Day 1 of 10  9:00") and board.contains("Not saved")
  sitting
}

test "quitting without saving leaves the last good save" with scenarios {
  scenarios.run(main.main, autostart: false, () => {
    sitting = fail_to_save()
    expect press(sitting, each("q", "aq")).contains("Quit without saving?")
    quit(sitting, "y")
    expect screen(sit_down()).starts_with("Day 1 of 10  8:20")
  })
}

test "once saves work again, the next move or q catches up" with scenarios {
  scenarios.run(main.main, autostart: false, () => {
    sitting = fail_to_save()
    expect press(sitting, "qn").contains("Not saved")
    set_disk_fault(:ok)
    plays_on = each(true, false)
    if plays_on { expect not press(sitting, "w").contains("Not saved") }
    quit(sitting)
    expect screen(sit_down()).starts_with("Day 1 of 10  {if plays_on { 10 } else { 9 }}:00")
  })
}

test "games that ended while saves failed are logged by the save that works" with scenarios {
  scenarios.run(main.main, autostart: false, () => {
    sitting = fail_to_save()
    for keys in ["w".repeat(99), "a", "bay"] { expect press(sitting, keys).contains("Not saved") }
    set_disk_fault(:ok)
    quit(sitting, each("q", "bq"))
    expect log_lines(press(sit_down(), "l"))
      == ["Played 2, won 0", "Marsh 1: gave up on day 1", "Marsh 1: 1463 short"]
  })
}

test "with no --saves, one file in her home is all that's written" with scenarios {
  scenarios.run(
    main.main,
    autostart: false,
    settings: ["HOME=/ann"],
    files: [("/ann/diary", "")],
    () => {
      quit(sit_down("--seed 1", saves: ""), "\rbq")
      expect screen(sit_down(saves: "")).contains("Welcome back to marsh 1.")
      expect main_host().edit_disk((edit disk) => disk.files.keys().sorted())
        == ["/ann/.price-of-bridges/price-of-bridges.save", "/ann/diary"]
    },
  )
}

test "with no home folder, it suggests --saves and makes nothing" with scenarios {
  scenarios.run(
    main.main,
    autostart: false,
    settings: [each("USER=ann", "HOME=", "HOME=/ann")],
    () => {
      line = refusal("")
      expect line.contains("no home folder") and line.contains("--saves")
      expect not main_host().edit_disk((edit disk) => disk.is_folder("/ann"))
    },
  )
}

test "--help and the help page tell of saving, giving up and the log" with scenarios {
  scenarios.run(main.main, autostart: false, () => {
    usage = unwrapped(run_command("--help").stdout)
    expect usage.contains("--saves DIR") and usage.contains(".price-of-bridges")
    for help in [usage, screen(sit_down())] {
      expect ["is saved", "new marsh", "again", "the log"].all(text => help.contains(text))
    }
  })
}
