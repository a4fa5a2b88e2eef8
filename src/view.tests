// A Session runs the view with no terminal.
import random
import ./clock { Time }
import ./delta { Bridge, Crossing, Island }
import ./game { Game }
import ./logbook { Entry }
import ./news
import ./players { canny, heedless, rowdy_move }
import ./typing {
  key_for, page_lines, right, screen_after, sign_on_chart, toll_on_chart, toll_on_screen, type_into,
  unwrapped, with_arrows,
}

test "the screen lists the ways off the island" {
  expect screen_after("").contains("→ Highmoot  Grub's bridge")
  expect screen_after("").contains("↓ Eelpie    causeway")
}

// Returns what the board says of the footbridge, after its price.
fn planks_note(screen: Str) -> Text {
  line = screen.lines().first_where(line => line.starts_with("p ")) else panic("it's a way out")
  (line.cut_text(" free ").1 else panic("it's free")).trim()
}

test "the board gives the time at which her planks wash out" {
  (keys, now, note) = each(
    (">>r", "Day 1 of 10  9:40", "Bears 2 wheels till 9:00 tomorrow."),
    (">>rooooooooo", "Day 2 of 10  8:40", "Bears 2 wheels till 9:00."),
    (">>rooooooooow", "Day 2 of 10  9:00", "Ruined. r: 15 coins and 60 min."),
    ("w>>r", "Day 1 of 10  10:40", "Bears 2 wheels till 10:00 tomorrow."),
    (">wwwwwwwwwr", "Day 2 of 10  8:00", "Bears 2 wheels till 8:00 tomorrow."),
  )

  screen = screen_after(with_arrows(keys))
  expect screen.starts_with(now) and planks_note(screen) == note
}

test "on the last day, new planks stand till dusk" {
  screen = screen_after("w".repeat(90) + "{right}r")
  expect screen.starts_with("Day 10 of 10  9:20  Low water until 11:00  ")
  expect planks_note(screen) == "Bears 2 wheels till dusk."
}

test "after the last low water, the board offers no other" {
  screen = screen_after("w".repeat(90) + "{right}rww")
  expect screen.starts_with("Day 10 of 10  11:00  No more low water  ")
}

// Waits until this crossing opens or closes to her, and words that time as the board should.
// Returns none if the game ends first.
fn wait_for_change(played: Game, crossing: Crossing) -> Text? {
  var later = copy played
  while later.obstacle(crossing) == played.obstacle(crossing) {
    later.play(:wait)
    if later.is_over() { return none }
  }

  minutes = later.marsh.time.minutes
  days_ahead = minutes / 600 - played.marsh.time.minutes / 600
  "{8 + minutes % 600 / 60}:{(minutes % 60).zero_pad(2)}{["", " tomorrow"][days_ahead]}"
}

// In these two tests, her walk ends 0, 20 or 40 minutes past the hour, and odd jobs keep it so.
test "at every moment of the game, the tide turns just when the board says" {
  var state = App.new(1), screen = type_into(edit state, with_arrows(each("", ">", ">>")))
  ford = state.game.island.ford() else panic("she's by a ford")
  while not state.game.is_over() {
    expected = if wait_for_change(state.game, ford) is some(time) {
      "Low water {if state.game.obstacle(ford) is none { "until" } else { "at" }} {time}"
    } else {
      "No more low water"
    }

    expect screen.lines()[0].contains("  {expected}  ")
    screen = type_into(edit state, "o")
  }
}

test "whenever she lays planks, they wash out just when the board says" {
  var idler = App.new(1)
  _ = type_into(edit idler, with_arrows(each(">", ">v", ">vv")))
  planks = idler.game.island.footbridge() else panic("she's by a footbridge")
  while not idler.game.is_over() {
    var state = copy idler, screen = type_into(edit state, "r")
    while not state.game.is_over() and state.game.obstacle(:footbridge(planks)) is none {
      time = wait_for_change(state.game, :footbridge(planks)) else "dusk"
      expect planks_note(screen) == "Bears 2 wheels till {time}."
      screen = type_into(edit state, "o")
    }

    idler.play(:odd_job)
  }
}

test "the prices show where she stands and what her next wheel fetches" {
  expect screen_after("").contains("Highmoot      5   12   12")
  expect screen_after("B{right}cc").contains("Highmoot      3   12   12")
  expect screen_after("").contains("Market today: Midden")
}

test "a small window asks for more room, and takes no moves that she can't see" {
  var state = App.new(1)
  expect type_into(edit state, right, each((79, 24), (80, 23))).contains("Enlarge")
  expect state.game.island == :curdle
}

test "a large window shows the same board" {
  expect screen_after("", (121, 41)).words().list() == screen_after("").words().list()
}

test "each move is told with what it cost or earned" {
  expect screen_after("B").contains("You buy 8 wheels of curd for 24 coins.")
  expect screen_after(right).contains("You pay Grub 3 coins.")
  expect screen_after("bbb{right}C").contains("You sell 3 wheels of curd for 12 coins.")
}

test "the bell brings news of the trolls, which stays up while she trades" {
  expect screen_after("b{right}wc").contains("Greedier: Grub +2.")
  expect screen_after("wfw").contains("Fooled: Grub -2.")
  expect screen_after("{right}rw").contains("Price war: Snag -2.")
  expect screen_after("{right}r" + "w".repeat(9)).contains("Dawn.")
  expect unwrapped(screen_after("{right}r" + "w".repeat(10)))
    .contains("Your planks by Snag wash out.")
}

test "a busy hour's news is told to its end" {
  keys = with_arrows("bbbbbbbbvrcf>^<^vvccccc^cc>v^>^bbv<<vmm^^bbb>r")
  expect unwrapped(screen_after(keys, seed: 158)).contains("Price war: Murk -1, Tusk -1.")
}

test "the keys are on the last row whenever the news leaves it free" {
  screen = screen_after(each("", "{right}w", "{right}r" + "w".repeat(10)))
  expect screen.lines()[23].starts_with("arrows cross")
}

test "the help gives u, and still has room for all the rest" {
  help = page_lines(screen_after("?"))
  expect help[1].starts_with("You peddle cheese.")
  expect help[11] == "custom for a day, and starts a price war (!)."
  expect help[19..23] == [
    "a start this marsh again q quit",
    "u take back your latest trade, if no time has passed since",
    "Every move is saved for next time. n and a ask before giving up a game.",
    "Enter or Esc: to the marsh",
  ]
}

test "t shows where her tolls went" {
  lines = screen_after("{right}t").lines().map(line => line.words().list().join(" "))
  expect lines.has("│ Grub shrewd 3 3 0 │") and lines.has("│ Paid 3 0 │")
}

test "a long seed leaves room on the last page for the key that quits" {
  expect screen_after("w".repeat(100), seed: 1799347620123456789).contains("q: quit")
}

test "a winner sees her boat and her accounts" {
  var state = App { seed: 1, game: canny.play(1) }
  screen = type_into(edit state, "")
  expect screen.contains("A boat of your own") and screen.contains("-{state.game.spent_on_tolls}")
  expect not screen.contains("…")
}

test "an odd job in the last hour wins on the tenth day, though it would end at dusk" {
  var played = Game.new(1)
  while played.purse < 1469 { played.play(canny.next_move(played)) }
  while played.purse < 1498 { played.play(:odd_job) }
  while played.marsh.time.hour() < 99 { played.play(:wait) }

  var state = App { seed: 1, game: played }
  expect type_into(edit state, "o").contains("You push off on day 10,")
  expect type_into(edit state, "l").contains("Marsh 1: boat on day 10 at 17:00")
}

test "an odd job in the last hour of the eighth day wins on the eighth day" {
  var played = Game.new(1)
  while played.purse < 1492 { played.play(canny.next_move(played)) }
  while played.purse < 1498 { played.play(:odd_job) }
  while played.marsh.time.hour() < 79 { played.play(:wait) }

  var state = App { seed: 1, game: played }
  expect type_into(edit state, "").starts_with("Day 8 of 10  17:00")
  expect type_into(edit state, "o").contains("You push off on day 8,")
  expect type_into(edit state, "").contains("Your best here: day 8 at 17:00.")
}

test "however busy the hour, the board tells all that happened" (seed: Int) {
  var first_morning = Game.new(seed)
  first_morning.play(:cross(:causeway(:west)))
  first_morning.play(:repair(:west))

  var state = App.new(seed), rng = random.stream(seed, 2)
  while state.game.marsh.time.day() < 4 {
    state.play(rowdy_move(edit rng, state.game))

    // The busiest hours are rare, so tell each as if it also brought the dawn, washed out some
    // planks and started every price war.
    state.marsh_news = news.of_marsh(first_morning, state.game)
    expect unwrapped(type_into(edit state, "")).contains("{state.message} {state.marsh_news}")

    var regretful = copy state
    screen = unwrapped(type_into(edit regretful, "u"))
    expect screen.contains("{regretful.message} {state.marsh_news}")
  }
}

test "the warning of a failed save hides nothing but water" {
  var state = App.new(1)
  while not state.game.is_over() {
    plain = type_into(edit state, "").lines()
    state.saving = :failed
    warned = type_into(edit state, "").lines()
    expect warned[5].contains("Not saved")
      and warned[..5] == plain[..5]
      and warned[6..] == plain[6..]
    expect warned[5].replace("Not saved", " ".repeat(9)).replace("~", " ")
      == plain[5].replace("~", " ")
    state.play(heedless.next_move(state.game))
  }
}

test "the fullest ending fits" {
  seed = Int.min_value()
  var state = App.new(seed)
  state.log.entries.push(Entry { seed, outcome: :boat(Time { minutes: 5980 }) })
  screen = type_into(edit state, right + "w".repeat(100), can_save: false)
  expect [
    "Your best here: day 10 at 17:40.",
    "in tolls.",
    "Not saved",
    "{seed} again",
    "q: quit",
  ].all(text => screen.contains(text))
  expect not screen.contains("…")
}

test "whatever the seed, the last page shows it and every key" (seed: Int) {
  screen = screen_after("w".repeat(100), seed: seed)
  expect ["{seed}", "n: ", "a: ", "t: ", "l: ", "q: quit"].all(text => screen.contains(text))
  expect not screen.contains("…")
}

test "a sign shows which way its toll went at the last bell" {
  var state = App.new(1), screen = type_into(edit state, "")
  for _ in 0..20 {
    next_screen = type_into(edit state, "w")
    for bridge in Bridge.all {
      (was, now) = (toll_on_chart(screen, bridge), toll_on_chart(next_screen, bridge))
      mark = if now > was { "▲" } else if now < was { "▼" } else { "" }
      expect sign_on_chart(next_screen, bridge) == "{mark}{now}"
    }

    screen = next_screen
  }
}

// Reads the chart just above (-1) or below (1) an island's name.
fn beside_name(screen: Str, island: Island, offset: Int) -> Text {
  lines = screen.lines().map(line => line.char_list())
  (row, column) = (2 + 6 * island.row, 20 * island.column)
  (name, marks) = (lines[row][column..column + 13], lines[row + offset][column..column + 13])
  expect name.map(mark => "{mark}").join("").contains(island.title)
  marks.map(mark => "{mark}").join("")
}

// Checks where the chart puts her and the market, and what's said of the markets and her pack.
fn check_whereabouts(screen: Str, played: Game) {
  (day, calendar) = (played.marsh.time.minutes / 600, played.market.calendar)
  for island in Island.all {
    expect beside_name(screen, island, 1).contains("@ you") == (island == played.island)
    expect beside_name(screen, island, -1).contains("MARKET") == (island == calendar[day])
  }

  expect screen.contains("Market today: {calendar[day].title}")
  if day < 9 {
    expect screen.contains("tomorrow: {calendar[day + 1].title}")
  }

  wheels = Cheese.all.map(cheese => "{played.pack.count(wheel => wheel == cheese)}")
  expect unwrapped(screen).contains("Pack {played.pack.size}/8 {wheels.join(" ")} ")
}

// Checks the figures that she plans by: the day, the prices, and what each way out costs.
fn check_board(screen: Str, played: Game) {
  (day, text) = (played.marsh.time.minutes / 600, unwrapped(screen))
  expect text.starts_with("Day {day + 1} of 10 ")
    and text.contains("Purse {played.purse} Boat 1500")
  expect text.contains("Costs 3 6 9")
  for island in Island.all {
    prices = Cheese.all.map(cheese => "{played.market.price(day, island, cheese)}")
    expect text.contains("{island.title} {prices.join(" ")} ")
  }

  for at, arrow in ["↑", "←", "→", "↓"] {
    if played.island.road(Direction.all[at]) is some(road) {
      expect toll_on_screen(screen, arrow) == played.marsh.toll(road)
    }
  }

  for (way, minutes) in [("'s bridge", 20), (" ford", 40), (" footbridge", 40), (" causeway", 60)] {
    rows = page_lines(screen)[16..21].filter(line => line.contains(" min "))
    expect rows.all(line => line.contains(way) == line.contains("{way} {minutes} min"))
  }

  if played.island.footbridge() is some(planks) {
    hours = played.marsh.hours_left(planks)
    end = played.marsh.time.hour() + hours
    till = if end >= 100 { "dusk" } else { "{8 + end % 10}:00" }
    expect text.contains(if hours == 0 { "r: 15 coins and 60 min." } else { "wheels till {till}" })
  }
}

test "all game long, a key makes just its one move, and the board's figures are the game's" {
  player = each(canny, heedless)
  var state = App.new(2), twin = Game.new(2), screen = type_into(edit state, "")
  while not twin.is_over() {
    check_board(screen, twin)
    check_whereabouts(screen, twin)

    // Neither player passes the time once she's rich, so try that on the side.
    var idler = copy state
    _ = type_into(edit idler, "wo")
    if twin.purse < 1498 and twin.marsh.time.hour() < 99 {
      expect idler.game.purse == twin.purse + 2
      expect idler.game.marsh.time.minutes == (twin.marsh.time.hour() + 2) * 60
    }

    move = player.next_move(twin)
    screen = type_into(edit state, key_for(twin, move))
    twin.play(move)
    expect state.game.purse == twin.purse and state.game.pack == twin.pack
    expect state.game.island == twin.island and state.game.marsh.time == twin.marsh.time
  }
}

test "after a whole game, the takings and the accounts show where every coin went" {
  played = canny.play(1)
  var state = App { seed: 1, game: played }
  accounts = page_lines(type_into(edit state, ""))
  expect accounts.has("You set out with 40")
  expect accounts.has("Sales and odd jobs {played.earned}")
  expect accounts.has("Cheese -{played.spent_on_cheese}")
  expect accounts.has("Tolls -{played.spent_on_tolls}")
  expect accounts.has("Timber -{played.spent_on_timber}")
  expect accounts.has("Purse {played.purse}")
  most = played.marsh.trolls.map(keeper => keeper.from_peddler).max() else panic("there are trolls")
  expect Bridge.all.any(bridge => {
    played.marsh.troll(bridge).from_peddler == most
      and accounts.has("{bridge.troll} did best out of you, with {most} in tolls.")
  })

  takings = page_lines(type_into(edit state, "t"))
  expect takings.has("Paid {played.spent_on_tolls} {played.marsh.paid_by_villagers}")
  for bridge in Bridge.all {
    keeper = played.marsh.troll(bridge)
    figures = "{keeper.toll} {keeper.from_peddler} {keeper.from_villagers}"
    expect takings.has("{bridge.troll} {keeper.temper.name} {figures}")
  }
}
