// The trolls' rules as she meets them at the keyboard: what she pays, slow trade, bluffs and
// floors.
import ./app { App }
import ./delta { Bridge, Direction }
import ./players { canny, heedless }
import ./typing {
  down, key_for, left, right, screen_after, sign_on_chart, toll_on_chart, toll_on_screen, type_into,
  unwrapped, up, with_arrows,
}

test "the toll on the screen comes out of the purse" {
  expect screen_after("").contains("20 min  toll 3") and screen_after("").contains("Purse 40")
  expect screen_after(right).contains("Purse 37")
  expect screen_after("o").contains("Purse 42")
}

test "whatever is typed, she pays the toll on the screen" (seed: Int, choices: [u8; 60]) {
  arrows = [(up, "↑"), (left, "←"), (right, "→"), (down, "↓")]
  others = "fprwobBcCsSmM".char_list()
  var state = App.new(seed), screen = type_into(edit state, "")
  for choice in choices {
    if choice % 2 == 0 {
      screen = type_into(edit state, "{others[Int(choice / 2) % others.size]}")
      continue
    }

    (key, arrow) = arrows[choice / 2 % 4]
    (purse, posted) = (state.game.purse, toll_on_screen(screen, arrow))
    if state.game.island.road(Direction.all[choice / 2 % 4]) is some(:bridge(bridge)) {
      expect toll_on_chart(screen, bridge) == posted
    }

    screen = type_into(edit state, key)
    expect purse - state.game.purse == if state.is_refusal { 0 } else { posted }
  }

  taken = state.game.marsh.trolls.sum(keeper => keeper.takings())
  expect taken == state.game.spent_on_tolls + state.game.marsh.paid_by_villagers
}

test "all game long, the chart shows every toll, and she pays what it shows" {
  player = each(canny, heedless)
  var state = App.new(3), screen = type_into(edit state, ""), dearest = 0
  while not state.game.is_over() {
    for bridge in Bridge.all {
      expect toll_on_chart(screen, bridge) == state.game.marsh.troll(bridge).toll
    }

    (move, purse) = (player.next_move(state.game), state.game.purse)
    expect screen.contains("Purse {purse} ")
    next_screen = type_into(edit state, key_for(state.game, move))
    if move is :cross(:bridge(bridge)) {
      posted = toll_on_chart(screen, bridge)
      expect purse - state.game.purse == posted
      expect state.message.starts_with("You pay {bridge.troll} {posted} coin")
      dearest = max(dearest, posted)
    }

    screen = next_screen
  }

  // Only the heedless player ever pays a toll of two digits.
  if player == heedless { expect dearest >= 10 }
}

test "a troll says why his toll moved" {
  expect screen_after("{right}w").contains("toll 5▲  \"She paid, so she'll pay more.\"")
}

// Types the keys for one hour after another. Returns what a troll took in each, and his last toll.
fn takings_and_toll(seed: Int, bridge: Bridge, hours: [Str]) -> (List<Int>, Int) {
  var state = App.new(seed), takings = List<Int>()
  for keys in hours {
    _ = type_into(edit state, keys)
    takings.push(state.game.marsh.troll(bridge).takings() - takings.sum())
  }

  (takings, state.game.marsh.troll(bridge).toll)
}

test "a troll who takes 9 and then 4 tries a coin less" {
  expect takings_and_toll(17, :grub, ["w", "w"]) == ([9, 4], 3)
  expect screen_after("ww", seed: 17).contains("toll 3▼  \"Bit quiet. Try a coin less.\"")
  expect takings_and_toll(6, each(Bridge.snag, Bridge.bodkin), ["w", "w"]) == ([9, 4], 3)
}

test "a troll who takes half as much, or a little more, keeps his toll" {
  expect takings_and_toll(4, :gammon, ["w", "w", "w"]) == ([6, 8, 4], 4)
  expect takings_and_toll(22, :gammon, ["w", "w"]) == ([15, 8], 4)
}

test "a troll with slow trade holds out at the floor that she taught him" {
  expect takings_and_toll(9, :grub, ["{right}w", "w"]) == ([9, 4], 4)
  expect screen_after("{right}ww", seed: 9).contains("toll 4   \"She'll be back. I can wait.\"")
}

test "a troll with slow trade joins the price war that he can see" {
  (takings, toll) = takings_and_toll(2, :ogden, ["{right}r", "w", "w", "w"])
  expect takings[2..] == [9, 4] and toll == 3
  screen = screen_after("{right}rwww", seed: 2)
  expect screen.contains("12:00")
    and screen.contains("toll 3!  \"Two can play at cutting prices.\"")
}

// Returns a troll's last toll, his toll and his floor after these keys.
fn tolls_and_floor(seed: Int, bridge: Bridge, keys: Str) -> (Int, Int, Int) {
  var state = App.new(seed)
  _ = type_into(edit state, keys)
  keeper = state.game.marsh.troll(bridge)
  (keeper.last_toll, keeper.toll, keeper.floor)
}

test "walking over her new planks doesn't put off the price war" {
  keys = with_arrows(">wrpw")
  screen = screen_after(keys, seed: 4)
  expect screen.starts_with("Day 1 of 10  11:00") and tolls_and_floor(4, :snag, keys) == (3, 1, 1)
  expect sign_on_chart(screen, :snag) == "!1"
  expect screen.contains("toll 1!  \"Who mended that blasted plank?\"")
  expect screen.contains("Price war: Snag -2.") and not screen.contains("Fooled")
}

test "a bluff counts if it cuts as deep as the price war would" {
  keys = with_arrows(">wrpw")
  screen = screen_after(keys)
  expect tolls_and_floor(1, :snag, keys) == (4, 2, 1) and sign_on_chart(screen, :snag) == "▼2"
  expect screen.contains("toll 2▼  \"Slipped past me, did she?\"")
  expect screen.contains("Fooled: Snag -2.") and not screen.contains("Price war")
}

test "a quick dodge doesn't wipe out a long detour" {
  keys = with_arrows(">v<^fw")
  screen = screen_after(keys)
  expect screen.starts_with("Day 1 of 10  11:00") and tolls_and_floor(1, :grub, keys) == (5, 2, 2)
  expect screen.contains("Grub's bridge   20 min  toll 2▼  \"All that way, just to spite me!\"")
  expect unwrapped(screen).contains("Fooled: Grub -3, Ogden -3.")
}

test "a troll doesn't hold out for a toll that she never paid" {
  expect tolls_and_floor(2, :grub, "wfw") == (4, 2, 1)
  expect tolls_and_floor(2, :grub, "wfww") == (2, 1, 1)
  screen = screen_after("wfww", seed: 2)
  expect screen.starts_with("Day 1 of 10  11:00")
  expect screen.contains("Grub's bridge   20 min  toll 1▼  \"Bit quiet. Try a coin less.\"")
}

test "a floor wears down four hours after she paid, though she has bluffed since" {
  expect tolls_and_floor(2, :grub, "{right}w") == (3, 6, 6)
  expect tolls_and_floor(2, :grub, "{right}wwwfw") == (6, 4, 4)
  expect tolls_and_floor(2, :grub, "{right}wwwfww") == (4, 3, 3)
  expect screen_after("{right}wwwfww", seed: 2).starts_with("Day 1 of 10  13:00")
}
