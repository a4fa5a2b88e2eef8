// What u takes back, and what it leaves alone, through the real main.
import server/scenarios { set_disk_fault }
import ./main
import ./sittings { check_shows, first_board, kill_and_restart, press, quit, screen, sit_down }
import ./typing { log_lines, unwrapped, winning_keys }

const no_trade = "There's no trade to take back."

test "u takes back all that a capital sold, and takes no time" with scenarios {
  scenarios.run(main.main, autostart: false, () => {
    sitting = first_board()
    check_shows(sitting, "B>C", ["Day 1 of 10 8:20", "Purse 31", "← Curdle"])
    check_shows(sitting, "u", [
      "Taken back: you sold 8 wheels of curd for 18 coins.",
      "Day 1 of 10 8:20",
      "Purse 13",
      "Pack 8/8 8 0 0",
      "Highmoot 5 12 12",
    ])
    check_shows(sitting, "c", ["Purse 18"])
  })
}

test "each further u takes back the trade before, until there's none" with scenarios {
  scenarios.run(main.main, autostart: false, () => {
    sitting = first_board()
    check_shows(sitting, "B>ccCu", [
      "Taken back: you sold 6 wheels of curd for 9 coins.",
      "Purse 22",
      "Pack 6/8 6 0 0",
      "Highmoot 3 12 12",
    ])
    check_shows(sitting, "u", ["Purse 18", "Pack 7/8 7 0 0", "Highmoot 4 12 12"])
    check_shows(sitting, "u", ["Purse 13", "Pack 8/8 8 0 0", "Highmoot 5 12 12"])
    board = unwrapped(screen(sitting))
    expect unwrapped(press(sitting, "u"))
      == board.replace("Taken back: you sold 1 wheel of curd for 5 coins.", no_trade)
    check_shows(sitting, "", [no_trade])
  })
}

test "u takes back a purchase, and then the sale that paid for it" with scenarios {
  scenarios.run(main.main, autostart: false, () => {
    sitting = first_board()
    check_shows(sitting, "B>>ccB", ["8:40", "Purse 5", "Pack 8/8 6 0 2", "Buy marbled here"])
    check_shows(sitting, "u", [
      "Taken back: you bought 2 wheels of marbled for 18 coins.",
      "Purse 23",
      "Pack 6/8 6 0 0",
    ])
    check_shows(sitting, "u", [
      "Taken back: you sold 1 wheel of curd for 6 coins.",
      "Purse 17",
      "Pack 7/8 7 0 0",
    ])
  })
}

test "a wait, an odd job, a crossing or a repair makes a trade final" with scenarios {
  (key, purse) = each(("w", 18), ("o", 20), ("<", 15), ("r", 3))
  scenarios.run(main.main, autostart: false, () => {
    check_shows(first_board(), "B>c{key}u", [no_trade, "Purse {purse}", "Pack 7/8 7 0 0"])
  })
}

test "a refused key or another page makes no difference to u" with scenarios {
  page = each("t", "l", "?")
  scenarios.run(main.main, autostart: false, () => {
    sitting = first_board()
    check_shows(sitting, "B>c^", ["There's no such crossing here."])
    check_shows(sitting, "s", ["You have no smoked to sell."])
    other_page = press(sitting, page)
    expect press(sitting, "u") == other_page
    check_shows(sitting, page, ["Purse 18"])
    check_shows(sitting, "u", ["Purse 13", "Pack 8/8 8 0 0"])
  })
}

test "the hour's news stays up after u, and the troll keeps his toll" with scenarios {
  scenarios.run(main.main, autostart: false, () => {
    check_shows(first_board(), "B>wcu", [
      "Day 1 of 10 9:00",
      "Taken back: you sold 1 wheel of curd for 5 coins. Greedier: Grub +2.",
      "Grub's bridge 20 min toll 5▲",
    ])
  })
}

test "the accounts leave out a trade that was taken back" with scenarios {
  scenarios.run(main.main, autostart: false, () => {
    check_shows(first_board(), "B>Cuc" + "w".repeat(100), [
      "You are 1482 short",
      "Sales and odd jobs 5",
      "Cheese -24",
      "Tolls -3",
      "Purse 18",
    ])
  })
}

test "a new board has nothing to take back" with scenarios {
  scenarios.run(main.main, autostart: false, () => {
    check_shows(first_board(), "B>cayu", [no_trade, "Purse 40", "Pack 0/8 0 0 0"])
  })
}

test "a kill loses neither what she can take back nor what she has taken back" with scenarios {
  scenarios.run(main.main, autostart: false, () => {
    var sitting = first_board()
    _ = press(sitting, "B>wccC")
    for (sale, purse) in [
      ("6 wheels of curd for 9 coins", 22),
      ("1 wheel of curd for 4 coins", 18),
      ("1 wheel of curd for 5 coins", 13),
    ] {
      sitting = kill_and_restart(sitting)
      check_shows(sitting, "u", ["you sold {sale}. Greedier: Grub +2.", "Purse {purse}"])
    }

    check_shows(kill_and_restart(sitting), "u", [no_trade, "Purse 13", "Highmoot 5 12 12"])
  })
}

test "a game whose only move was taken back is kept until she gives it up" with scenarios {
  scenarios.run(main.main, autostart: false, () => {
    quit(first_board(), "Buq")
    sitting = sit_down()
    check_shows(sitting, "", ["Welcome back to marsh 1.", "Purse 40"])
    check_shows(sitting, "a", ["Give up marsh 1 on day 1?"])
    expect log_lines(press(sitting, "yl")) == ["Played 1, won 0", "Marsh 1: gave up on day 1"]
  })
}

test "taking back stands though its save fails, and tries again after one" with scenarios {
  scenarios.run(main.main, autostart: false, () => {
    sitting = first_board()
    _ = press(sitting, "B>ccc")
    set_disk_fault(:full)
    check_shows(sitting, "u", ["Not saved", "Purse 22"])
    set_disk_fault(:ok)
    expect not press(sitting, "u").contains("Not saved")
    check_shows(kill_and_restart(sitting), "", ["Purse 18"])
  })
}

test "u does nothing at the ending, though a sale won the boat" with scenarios {
  scenarios.run(main.main, autostart: false, () => {
    sitting = first_board(seed: 2)
    ending = press(sitting, winning_keys)
    expect ending.contains("A boat of your own") and press(sitting, "u") == ending
    expect log_lines(press(kill_and_restart(sitting), "l"))
      == ["Played 1, won 1", "Marsh 2: boat on day 8 at 17:00"]
  })
}
