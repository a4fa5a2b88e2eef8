// Stopping and resuming changes nothing: first through the real main, and then over whole games.
import bytes
import random
import server/scenarios
import ./app { App }
import ./main
import ./players { rowdy_move }
import ./saved { Saved }
import ./sittings { check_shows, first_board, kill_and_restart, press, quit, screen, sit_down }
import ./typing { key_for, type_into, unwrapped }

test "q keeps the game, and the next sitting goes on with it" with scenarios {
  scenarios.run(main.main, autostart: false, () => {
    quit(sit_down("--seed 1"), "\rB>cq")
    sitting = sit_down(each("", "--seed 1"))
    board = unwrapped(screen(sitting))
    expect board.starts_with("Day 1 of 10 8:20") and board.contains("Welcome back to marsh 1.")
    expect ["Purse 18 ", "Pack 7/8 7 0 0", "← Curdle"].all(text => board.contains(text))
    after_sale = press(sitting, "c")
    expect after_sale.contains("for 4 coins.") and after_sale.contains("Purse 22 ")
  })
}

// Kills the program once each key's move shows, and returns the board after the last restart.
fn board_after_kills(seed: Int, keys: Str) -> Text {
  var sitting = first_board(seed: seed)
  for key in keys.chars {
    _ = press(sitting, "{key}")
    sitting = kill_and_restart(sitting)
  }

  screen(sitting)
}

test "the trolls forget nothing, though the program is killed after every move" with scenarios {
  (seed, keys, time, way, detail) = each(
    (1, ">v<^fw", "11:00", "Grub's bridge   20 min  toll 2▼", "Purse 31 "),
    (2, ">wwwfww", "13:00", "Grub's bridge   20 min  toll 3▼", "Welcome back to marsh 2."),
    (4, ">wrpw", "11:00", "Snag's bridge   20 min  toll 1!", "Bears 2 wheels till 10:00 tomorrow."),
  )

  scenarios.run(main.main, autostart: false, () => {
    board = board_after_kills(seed, keys)
    expect board.starts_with("Day 1 of 10  {time}")
      and board.contains(way)
      and board.contains(detail)
    if seed == 1 {
      expect board.contains("Welcome back to marsh 1. Fooled: Grub -3, Ogden -3.")
    }
  })
}

test "a move is saved on every island" with scenarios {
  scenarios.run(main.main, autostart: false, () => {
    var sitting = first_board()
    for (key, time, purse) in [
      (">", "8:20", 37),
      (">", "8:40", 34),
      ("v", "9:00", 31),
      ("v", "10:00", 31),
      ("<", "10:20", 27),
      ("<", "11:20", 27),
      ("^", "11:40", 23),
      (">", "12:00", 20),
    ] {
      _ = press(sitting, key)
      sitting = kill_and_restart(sitting)
      check_shows(sitting, "", ["Day 1 of 10 {time}", "Purse {purse}"])
    }
  })
}

fn resumed(state: App) -> App {
  saved = Saved.decode(state.to_saved().encode()) else panic("a save reads back")
  App.open(saved, none, state.seed)
}

// Games have no ==, since the villagers' generator hasn't. Their next errands stand for it.
fn check_same_game(state: App, twin: App) {
  expect (state.seed, state.marsh_news, state.log) == (twin.seed, twin.marsh_news, twin.log)
  (one, other) = (state.game, twin.game)
  expect one.marsh.trolls == other.marsh.trolls and one.market == other.market
  expect one.marsh.traffic().steps == other.marsh.traffic().steps
  expect (one.island, one.purse, one.pack) == (other.island, other.purse, other.pack)
  expect one.marsh.time == other.marsh.time and bytes.encode(one) == bytes.encode(other)
}

test "stopping and resuming after every move of a game changes nothing" {
  seed = each(0, 1, 158, Int.min_value(), Int.max_value())
  var steady = App.new(seed), restless = App.new(seed), rng = random.stream(seed, 2)
  while not steady.game.is_over() {
    restless = resumed(restless)
    check_same_game(restless, steady)
    move = rowdy_move(edit rng, steady.game)
    steady.play(move)
    restless.play(move)
  }

  check_same_game(restless, steady)
  check_same_game(resumed(restless), App { ..App.new(seed), log: steady.log })
}

test "stopping and resuming after every key changes nothing that u does" {
  seed = each(0, 1, 158)
  var steady = App.new(seed), restless = App.new(seed), rng = random.stream(seed, 2)
  while not steady.game.is_over() {
    restless = resumed(restless)
    check_same_game(restless, steady)
    move = rowdy_move(edit rng, steady.game)
    keys = if rng.chance(0.2) {
      "u"
    } else if move is :buy | :sell(_) and rng.chance(0.3) {
      key_for(steady.game, move).upper_ascii()
    } else {
      key_for(steady.game, move)
    }

    // Before her first move, a sitting opens on the help.
    expect type_into(edit restless, "\r{keys}") == type_into(edit steady, keys)
  }
}
