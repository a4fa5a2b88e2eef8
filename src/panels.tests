// The figures and times that the board gives.
import ./app { App }
import ./players { canny, heedless }
import ./typing {
  key_for, page_lines, right, screen_after, toll_on_screen, type_into, unwrapped, with_arrows,
}

test "the screen lists the ways off the island" {
  expect screen_after("").contains("→ Highmoot  Grub's bridge")
  expect screen_after("").contains("↓ Eelpie    causeway")
}

test "the ford's line says whether she can wade it" {
  expect screen_after("").contains("ford            40 min  free     Too deep.")
  expect screen_after("w").contains("ford            40 min  free     Shallow enough to wade.")
}

test "the prices show where she stands and what her next wheel fetches" {
  expect screen_after("").contains("Highmoot      5   12   12")
  expect screen_after("B{right}cc").contains("Highmoot      3   12   12")
  expect screen_after("").contains("Market today: Midden")
}

// Returns what the board says of the footbridge, after its price.
fn planks_note(screen: Str) -> Text {
  line = screen.lines().first_where(line => line.starts_with("p ")) else panic("it's a way out")
  (line.cut_text(" free ").1 else panic("it's free")).trim()
}

test "the board gives the time at which her planks wash out" {
  (keys, now, note) = each(
    (">>r", "Day 1 of 10  9:40", "Bears 2 wheels till 9:00 tomorrow."),
    (">>rooooooooo", "Day 2 of 10  8:40", "Bears 2 wheels till 9:00."),
    (">>rooooooooow", "Day 2 of 10  9:00", "Ruined. r: 15 coins and 60 min."),
    ("w>>r", "Day 1 of 10  10:40", "Bears 2 wheels till 10:00 tomorrow."),
    (">wwwwwwwwwr", "Day 2 of 10  8:00", "Bears 2 wheels till 8:00 tomorrow."),
  )

  screen = screen_after(with_arrows(keys))
  expect screen.starts_with(now) and planks_note(screen) == note
}

test "on the last day, new planks stand till dusk" {
  screen = screen_after("w".repeat(90) + "{right}r")
  expect screen.starts_with("Day 10 of 10  9:20  Low water until 11:00  ")
  expect planks_note(screen) == "Bears 2 wheels till dusk."
}

test "after the last low water, the board offers no other" {
  screen = screen_after("w".repeat(90) + "{right}rww")
  expect screen.starts_with("Day 10 of 10  11:00  No more low water  ")
}

// Waits until this crossing opens or closes to her, and words that time as the board should.
// Returns none if the game ends first.
fn wait_for_change(played: Game, crossing: Crossing) -> Text? {
  var later = copy played
  while later.obstacle(crossing) == played.obstacle(crossing) {
    later.play(:wait)
    if later.is_over() { return none }
  }

  minutes = later.marsh.time.minutes
  days_ahead = minutes / 600 - played.marsh.time.minutes / 600
  "{8 + minutes % 600 / 60}:{(minutes % 60).zero_pad(2)}{["", " tomorrow"][days_ahead]}"
}

// In these two tests, her walk ends 0, 20 or 40 minutes past the hour, and odd jobs keep it so.
test "at every moment of the game, the tide turns just when the board says" {
  var state = App.new(1), screen = type_into(edit state, with_arrows(each("", ">", ">>")))
  ford = state.game.island.ford() else panic("she's by a ford")
  while not state.game.is_over() {
    expected = if wait_for_change(state.game, ford) is some(time) {
      "Low water {if state.game.obstacle(ford) is none { "until" } else { "at" }} {time}"
    } else {
      "No more low water"
    }

    expect screen.lines()[0].contains("  {expected}  ")
    screen = type_into(edit state, "o")
  }
}

test "whenever she lays planks, they wash out just when the board says" {
  var idler = App.new(1)
  _ = type_into(edit idler, with_arrows(each(">", ">v", ">vv")))
  planks = idler.game.island.footbridge() else panic("she's by a footbridge")
  while not idler.game.is_over() {
    var state = copy idler, screen = type_into(edit state, "r")
    while not state.game.is_over() and state.game.obstacle(:footbridge(planks)) is none {
      time = wait_for_change(state.game, :footbridge(planks)) else "dusk"
      expect planks_note(screen) == "Bears 2 wheels till {time}."
      screen = type_into(edit state, "o")
    }

    idler.play(:odd_job)
  }
}

// Reads the chart just above (-1) or below (1) an island's name.
fn beside_name(screen: Str, island: Island, offset: Int) -> Text {
  lines = screen.lines().map(line => line.char_list())
  (row, column) = (2 + 6 * island.row, 20 * island.column)
  (name, marks) = (lines[row][column..column + 13], lines[row + offset][column..column + 13])
  expect name.map(mark => "{mark}").join("").contains(island.title)
  marks.map(mark => "{mark}").join("")
}

// Checks where the chart puts her and the market, and what's said of the markets and her pack.
fn check_whereabouts(screen: Str, played: Game) {
  (day, calendar) = (played.marsh.time.minutes / 600, played.market.calendar)
  for island in Island.all {
    expect beside_name(screen, island, 1).contains("@ you") == (island == played.island)
    expect beside_name(screen, island, -1).contains("MARKET") == (island == calendar[day])
  }

  expect screen.contains("Market today: {calendar[day].title}")
  if day < 9 {
    expect screen.contains("tomorrow: {calendar[day + 1].title}")
  }

  wheels = Cheese.all.map(cheese => "{played.pack.count(wheel => wheel == cheese)}")
  expect unwrapped(screen).contains("Pack {played.pack.size}/8 {wheels.join(" ")} ")
}

// Checks the figures that she plans by: the day, the prices, and what each way out costs.
fn check_board(screen: Str, played: Game) {
  (day, text) = (played.marsh.time.minutes / 600, unwrapped(screen))
  expect text.starts_with("Day {day + 1} of 10 ")
    and text.contains("Purse {played.purse} Boat 1500")
  expect text.contains("Costs 3 6 9")
  for island in Island.all {
    prices = Cheese.all.map(cheese => "{played.market.price(day, island, cheese)}")
    expect text.contains("{island.title} {prices.join(" ")} ")
  }

  for at, arrow in ["↑", "←", "→", "↓"] {
    if played.island.road(Direction.all[at]) is some(road) {
      expect toll_on_screen(screen, arrow) == played.marsh.toll(road)
    }
  }

  for (way, minutes) in [("'s bridge", 20), (" ford", 40), (" footbridge", 40), (" causeway", 60)] {
    rows = page_lines(screen)[16..21].filter(line => line.contains(" min "))
    expect rows.all(line => line.contains(way) == line.contains("{way} {minutes} min"))
  }

  if played.island.footbridge() is some(planks) {
    hours = played.marsh.hours_left(planks)
    end = played.marsh.time.hour() + hours
    till = if end >= 100 { "dusk" } else { "{8 + end % 10}:00" }
    expect text.contains(if hours == 0 { "r: 15 coins and 60 min." } else { "wheels till {till}" })
  }
}

test "all game long, a key makes just its one move, and the board's figures are the game's" {
  player = each(canny, heedless)
  var state = App.new(2), twin = Game.new(2), screen = type_into(edit state, "")
  while not twin.is_over() {
    check_board(screen, twin)
    check_whereabouts(screen, twin)

    // Neither player passes the time once she's rich, so try that on the side.
    var idler = copy state
    _ = type_into(edit idler, "wo")
    if twin.purse < 1498 and twin.marsh.time.hour() < 99 {
      expect idler.game.purse == twin.purse + 2
      expect idler.game.marsh.time.minutes == (twin.marsh.time.hour() + 2) * 60
    }

    move = player.next_move(twin)
    screen = type_into(edit state, key_for(twin, move))
    twin.play(move)
    expect state.game.purse == twin.purse and state.game.pack == twin.pack
    expect state.game.island == twin.island and state.game.marsh.time == twin.marsh.time
  }
}
