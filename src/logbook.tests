// What goes in the log, and her best on each marsh.
import server/scenarios
import ./app { App }
import ./main
import ./sittings { first_board, kill_and_restart, press, screen, sit_down }
import ./typing { log_lines, screen_after, type_into, winning_keys, with_arrows }

fn win(seed: Int, minutes: Size) -> Entry { Entry { seed, outcome: :boat(Time { minutes }) } }

const loss = Entry { seed: 1, outcome: :short(5) }

test "her best is her earliest win on that marsh, wherever it is in the log" {
  log = Logbook { entries: [win(1, 5000), win(2, 4000), win(1, 4980), loss, win(1, 5020)] }
  expect log.best(1) == Time { minutes: 4980 } and log.best(3) is none and log.wins() == 4
}

test "only a win that beats every older one on its marsh is a new best" {
  expect Logbook { entries: [win(1, 5000), win(2, 4000), loss, win(1, 4980)] }.has_new_best()
  expect not Logbook {}.has_new_best()
  expect not Logbook { entries: [win(2, 5020), loss, win(1, 5000)] }.has_new_best()
  expect not Logbook { entries: [win(1, 5000), win(1, 5000)] }.has_new_best()
  expect not Logbook { entries: [win(1, 4980), win(1, 5020), win(1, 5000)] }.has_new_best()
  expect not Logbook { entries: [win(1, 5000), win(1, 4980), loss] }.has_new_best()
}

test "l opens and closes the log from the board, the help, the takings and the ending" {
  keys = each("", "?", "t", "w".repeat(100))
  expect screen_after("{keys}l").contains("Played ")
  expect screen_after("{keys}l{each("l", "\r", "\x1b")}") == screen_after("{keys}\r")
}

test "a game is in the log once it has ended" {
  expect log_lines(screen_after("w".repeat(99) + "l")) == ["Played 0, won 0", "No games yet."]
  expect log_lines(screen_after("w".repeat(each(100, 103)) + "l"))
    == ["Played 1, won 0", "Marsh 1: 1460 short"]
  expect not screen_after("w".repeat(100)).contains("best here")
}

test "both endings give her best on this marsh, and none from another" {
  (win, idle) = (with_arrows(winning_keys), "w".repeat(100))
  var state = App.new(2)
  expect type_into(edit state, win).contains("Your best here: day 8 at 17:00.")
  expect type_into(edit state, "a{idle}").contains("Your best here: day 8 at 17:00.")
  state.start(3)
  expect not type_into(edit state, idle).contains("best here")
  expect log_lines(type_into(edit state, "l")) == [
    "Played 3, won 1",
    "Marsh 3: 1460 short",
    "Marsh 2: 1460 short",
    "Marsh 2: boat on day 8 at 17:00",
  ]
}

test "a game that's killed at its ending is logged, and can't be played on" with scenarios {
  scenarios.run(main.main, autostart: false, () => {
    var sitting = first_board()
    ending = press(sitting, ">" + "w".repeat(100))
    expect ending.contains("You are 1463 short") and not ending.contains("best here")
    sitting = kill_and_restart(sitting, "--seed 1")
    expect screen(sitting).contains("You peddle cheese")
    board = press(sitting, "\r")
    expect board.starts_with("Day 1 of 10  8:00") and board.contains("Purse 40 ")
    expect log_lines(press(sitting, "l")) == ["Played 1, won 0", "Marsh 1: 1463 short"]
  })
}

test "her best is beaten, tied, and kept after it has left the list" with scenarios {
  scenarios.run(main.main, autostart: false, () => {
    sitting = sit_down("--seed 2")
    slower_keys = winning_keys[..winning_keys.size - 1] + "wm"
    expect press(sitting, "\r{slower_keys}").contains("Your best here: day 9 at 8:00.")
    expect press(sitting, "a{winning_keys}").contains("A new best here: day 8 at 17:00.")
    expect press(sitting, "a{winning_keys}").contains("Your best here: day 8 at 17:00.")
    quicker = "Marsh 2: boat on day 8 at 17:00"
    expect log_lines(press(sitting, "l"))
      == ["Played 3, won 3", quicker, quicker, "Marsh 2: boat on day 9 at 8:00"]

    ending = press(sitting, "la" + "way".repeat(16) + "w".repeat(100))
    expect ending.contains("Your best here: day 8 at 17:00.")
    var log: List<Text> = ["Played 20, won 3", "Marsh 2: 1460 short"]
    log.grow_by(14, "Marsh 2: gave up on day 1")
    expect log_lines(press(sitting, "l")) == log
    expect log_lines(press(kill_and_restart(sitting), "l")) == log
  })
}
