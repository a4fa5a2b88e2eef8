// The help, the takings and the endings. The log's page is tested in logbook.tests.
import ./app { App }
import ./logbook { Entry }
import ./players { canny }
import ./typing { page_lines, right, screen_after, type_into }

test "the help gives u, and still has room for all the rest" {
  help = page_lines(screen_after("?"))
  expect help[1].starts_with("You peddle cheese.")
  expect help[11] == "custom for a day, and starts a price war (!)."
  expect help[19..23] == [
    "a start this marsh again q quit",
    "u take back your latest trade, if no time has passed since",
    "Every move is saved for next time. n and a ask before giving up a game.",
    "Enter or Esc: to the marsh",
  ]
}

test "t shows where her tolls went" {
  lines = screen_after("{right}t").lines().map(line => line.words().list().join(" "))
  expect lines.has("│ Grub shrewd 3 3 0 │") and lines.has("│ Paid 3 0 │")
}

test "after a whole game, the takings and the accounts show where every coin went" {
  played = canny.play(1)
  var state = App { seed: 1, game: played }
  accounts = page_lines(type_into(edit state, ""))
  expect accounts.has("You set out with 40")
  expect accounts.has("Sales and odd jobs {played.earned}")
  expect accounts.has("Cheese -{played.spent_on_cheese}")
  expect accounts.has("Tolls -{played.spent_on_tolls}")
  expect accounts.has("Timber -{played.spent_on_timber}")
  expect accounts.has("Purse {played.purse}")
  most = played.marsh.trolls.map(keeper => keeper.from_peddler).max() else panic("there are trolls")
  expect Bridge.all.any(bridge => {
    played.marsh.troll(bridge).from_peddler == most
      and accounts.has("{bridge.troll} did best out of you, with {most} in tolls.")
  })

  takings = page_lines(type_into(edit state, "t"))
  expect takings.has("Paid {played.spent_on_tolls} {played.marsh.paid_by_villagers}")
  for bridge in Bridge.all {
    keeper = played.marsh.troll(bridge)
    figures = "{keeper.toll} {keeper.from_peddler} {keeper.from_villagers}"
    expect takings.has("{bridge.troll} {keeper.temper.name} {figures}")
  }
}

test "a peddler who only does odd jobs is told that no troll had a coin from her" {
  ending = screen_after("o".repeat(100))
  expect ending.contains("You are 1260 short")
  expect ending.contains("No troll ever had a coin from you.")
  expect page_lines(ending).has("Sales and odd jobs 200") and page_lines(ending).has("Tolls 0")
}

test "a winner sees her boat and her accounts" {
  var state = App { seed: 1, game: canny.play(1) }
  screen = type_into(edit state, "")
  expect screen.contains("A boat of your own") and screen.contains("-{state.game.spent_on_tolls}")
  expect not screen.contains("…")
}

test "an odd job in the last hour wins on the tenth day, though it would end at dusk" {
  var played = Game.new(1)
  while played.purse < 1469 { played.play(canny.next_move(played)) }
  while played.purse < 1498 { played.play(:odd_job) }
  while played.marsh.time.hour() < 99 { played.play(:wait) }

  var state = App { seed: 1, game: played }
  expect type_into(edit state, "o").contains("You push off on day 10,")
  expect type_into(edit state, "l").contains("Marsh 1: boat on day 10 at 17:00")
}

test "an odd job in the last hour of the eighth day wins on the eighth day" {
  var played = Game.new(1)
  while played.purse < 1492 { played.play(canny.next_move(played)) }
  while played.purse < 1498 { played.play(:odd_job) }
  while played.marsh.time.hour() < 79 { played.play(:wait) }

  var state = App { seed: 1, game: played }
  expect type_into(edit state, "").starts_with("Day 8 of 10  17:00")
  expect type_into(edit state, "o").contains("You push off on day 8,")
  expect type_into(edit state, "").contains("Your best here: day 8 at 17:00.")
}

test "a long seed leaves room on the last page for the key that quits" {
  expect screen_after("w".repeat(100), seed: 1799347620123456789).contains("q: quit")
}

test "whatever the seed, the last page shows it and every key" (seed: Int) {
  screen = screen_after("w".repeat(100), seed: seed)
  expect ["{seed}", "n: ", "a: ", "t: ", "l: ", "q: quit"].all(text => screen.contains(text))
  expect not screen.contains("…")
}

test "an ending with a best, a long seed and a failed save fits the window" {
  seed = Int.min_value()
  var state = App.new(seed)
  state.log.entries.push(Entry { seed, outcome: :boat(Time { minutes: 5980 }) })
  screen = type_into(edit state, right + "w".repeat(100), can_save: false)
  expect [
    "Your best here: day 10 at 17:40.",
    "in tolls.",
    "Not saved",
    "{seed} again",
    "q: quit",
  ].all(text => screen.contains(text))
  expect not screen.contains("…")
}
