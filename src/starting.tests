// How the real main starts: where it keeps the save, what it refuses, and its --help.
import io
import server/scenarios { main_host, read_file_bytes, run_command, write_file }
import ./main
import ./sittings { check_shows, first_board, press, quit, refusal, save_file, screen, sit_down }

test "with no --saves, one file in her home is all that's written" with scenarios {
  scenarios.run(
    main.main,
    autostart: false,
    settings: ["HOME=/ann"],
    files: [("/ann/diary", "")],
    () => {
      quit(sit_down("--seed 1", saves: ""), "\rbq")
      expect screen(sit_down(saves: "")).contains("Welcome back to marsh 1.")
      expect main_host().edit_disk((edit disk) => disk.files.keys().sorted())
        == ["/ann/.price-of-bridges/price-of-bridges.save", "/ann/diary"]
    },
  )
}

test "with no home folder, it suggests --saves and makes nothing" with scenarios {
  scenarios.run(
    main.main,
    autostart: false,
    settings: [each("USER=ann", "HOME=", "HOME=/ann")],
    () => {
      line = refusal("")
      expect line.contains("no home folder") and line.contains("--saves")
      expect not main_host().edit_disk((edit disk) => disk.is_folder("/ann"))
    },
  )
}

test "a second copy and a damaged save are refused, and the game is kept" with scenarios {
  scenarios.run(main.main, autostart: false, () => {
    first = first_board()
    _ = press(first, ">")
    expect refusal("--saves games").contains("already running with the folder games")
    expect screen(sit_down(saves: "--saves other")).contains("You peddle cheese")
    quit(first)

    whole = read_file_bytes(save_file) else panic("it saved")
    write_file(save_file, whole[..whole.size - 1])
    for seed in ["", "--seed 2"] {
      expect refusal("--saves games {seed}")
        .contains("damaged. To start afresh, remove {save_file}")
      expect read_file_bytes(save_file) == whole[..whole.size - 1]
    }

    write_file(save_file, whole)
    board = screen(sit_down())
    expect board.starts_with("Day 1 of 10  8:20") and board.contains("Purse 37 ")
  })
}

test "a seed that isn't a number is refused, and no folder is made" with scenarios {
  scenarios.run(main.main, autostart: false, () => {
    ended = run_command("--seed abc --saves new", has_terminal: each(true, false))
    expect ended.exit_code == 2 and ended.stderr.contains("--seed has to be an integer")
    expect not io.exists("new")
  })
}

test "--help and the help page tell of saving, giving up and the log" with scenarios {
  scenarios.run(main.main, autostart: false, () => {
    usage = run_command("--help").stdout
    expect usage.lines().all(line => line.size <= 80)
    expect usage.contains("--saves DIR") and usage.contains(".price-of-bridges")
    for help in [usage, screen(sit_down())] {
      expect ["is saved", "new marsh", "again", "the log"].all(text => help.contains(text))
    }
  })
}

test "README.md's example runs as shown, and leaves a game under way alone" with scenarios {
  scenarios.run(main.main, autostart: false, () => {
    quit(first_board(seed: 2), "bq")
    kept = read_file_bytes(save_file)

    sitting = sit_down("--seed 1", "--saves scratch")
    check_shows(sitting, "\rB", ["You buy 8 wheels of curd for 24 coins.", "8:00", "Purse 16"])
    check_shows(sitting, ">", ["You pay Grub 3 coins.", "8:20", "Purse 13"])
    check_shows(sitting, "v", ["You pay Ogden 3 coins.", "8:40", "Purse 10"])
    check_shows(sitting, "C", ["You sell 8 wheels of curd for 52 coins.", "8:40", "Purse 62"])
    expect screen(sitting).lines()[9].contains("@ you") and screen(sitting).contains("↑ Highmoot")
    check_shows(sitting, "w", ["Greedier: Grub +2, Ogden +3."])
    quit(sitting)
    expect read_file_bytes(save_file) == kept
  })
}
