// Starting another game, and giving up the one under way.
import server/scenarios
import ./app { App }
import ./main
import ./sittings { press, quit, screen, sit_down }
import ./typing { left, log_lines, right, screen_after, type_into }

test "ten idle days end without a boat, and the marsh can be played again" {
  idle = "w".repeat(100)
  expect screen_after(idle).contains("You are 1460 short of a boat.")
  expect screen_after("{idle}a") == screen_after("")
  expect screen_after("{idle}n").contains("Day 1 of 10  8:00")
}

test "a plays the same marsh again, and n draws another" {
  idle = "w".repeat(100)
  expect screen_after("{idle}awww", seed: 7) == screen_after("www", seed: 7)

  // No random seed is negative.
  var state = App.new(-7)
  screen = type_into(edit state, "{idle}nwww")
  expect state.seed >= 0 and screen == screen_after("www", seed: state.seed)
}

test "n and a ask first once she has made a move, even a purchase that she sold again" {
  (keys, day) = each(("b", 1), ("bc", 1), ("bu", 1), ("o", 1), (right, 1), ("w".repeat(20), 3))
  expect screen_after("{keys}{each("n", "a")}").contains("Give up marsh 1 on day {day}?")
}

test "n and a ask nothing and log nothing if every move so far was refused" {
  keys = "{each("", left, "cf", "u")}{each("n", "a")}"
  expect not screen_after(keys).contains("Give up")
  expect screen_after("{keys}l").contains("No games yet.")
}

test "n and a do nothing behind the help, the takings or the log" {
  expect screen_after("b{each("?", "t", "l")}{each("n", "a")}y\r") == screen_after("b")
}

test "y gives up the old game, logs it and opens the new board" {
  expect screen_after("bay", seed: 7) == screen_after("", seed: 7)

  var state = App.new(-7)
  screen = type_into(edit state, "w".repeat(20) + "nyy")
  expect state.seed >= 0 and screen == screen_after("", seed: state.seed)
  expect log_lines(type_into(edit state, "l")) == ["Played 1, won 0", "Marsh -7: gave up on day 3"]
}

test "n or Esc returns to the old game, and no other key answers" {
  var state = App.new(1)
  question = type_into(edit state, "{right}w{each("n", "a")}")
  expect type_into(edit state, "\r atl?Y") == question
  expect type_into(edit state, each("n", "\x1b")) == screen_after("{right}w")
  expect type_into(edit state, "yl").contains("No games yet.")
}

test "a window that's too small for the board takes no answer about giving up" {
  var state = App.new(1)
  question = type_into(edit state, "ba")
  expect type_into(edit state, "y", (79, 24)).contains("Enlarge")
  expect type_into(edit state, "") == question
}

test "the longest seed fits in the question and in the log" {
  (seed, keys) = (Int.min_value(), "w".repeat(99) + "a")
  expect screen_after(keys, seed: seed).contains("Give up marsh {seed} on day 10?")
  expect screen_after("{keys}yl", seed: seed).contains("Marsh {seed}: gave up on day 10")
}

test "another seed asks before it takes the saved game's place" with scenarios {
  scenarios.run(main.main, autostart: false, () => {
    quit(sit_down("--seed 1"), "\rbq")
    quit(sit_down("--seed 2"))
    var sitting = sit_down("--seed 2")
    question = screen(sitting)
    expect question.contains("Give up marsh 1 on day 1?") and press(sitting, "w") == question
    board = press(sitting, "n")
    expect board.starts_with("Day 1 of 10  8:00") and board.contains("Purse 37 ")
    expect board.contains("Welcome back to marsh 1.")
    quit(sitting)

    log: List<Text> = ["Played 1, won 0", "Marsh 1: gave up on day 1"]
    sitting = sit_down("--seed 2")
    expect press(sitting, "y") == press(sit_down("--seed 2", "--saves other"), "\r")
    expect screen(sitting).contains("Purse 40 ") and log_lines(press(sitting, "l")) == log
    expect press(sitting, "l<").contains("There's no such crossing here.")
    expect not press(sitting, "a").contains("Give up")
    quit(sitting)

    sitting = sit_down()
    expect screen(sitting).contains("You peddle cheese") and log_lines(press(sitting, "l")) == log
  })
}
