// What she's told of each move, each refusal and each hour.
import random
import ./app { App }
import ./players { rowdy_move }
import ./typing { left, right, screen_after, style_after, type_into, unwrapped, up, with_arrows }

test "each move is told with what it cost or earned" {
  expect screen_after("B").contains("You buy 8 wheels of curd for 24 coins.")
  expect screen_after(right).contains("You pay Grub 3 coins.")
  expect screen_after("bbb{right}C").contains("You sell 3 wheels of curd for 12 coins.")
}

test "a wait, a ford, an odd job, a causeway and a repair are each told in their own words" {
  (keys, message) = each(
    ("w", "You sit on your pack and look as if you had all day."),
    ("wf", "You hitch up your skirts and wade."),
    ("wfo", "You gut eels for an hour, and earn 2 coins."),
    ("v", "You trudge through the reeds."),
    ("bbb>br", "You lay new planks and put up a sign: FREE. Snag glowers."),
  )

  expect screen_after(with_arrows(keys)).contains(message)
}

test "a refusal says why, and costs neither time nor coins" {
  (keys, message, time, purse) = each(
    ("bbb>b", "There's no dairy here.", "8:20", 28),
    ("bbb>brr", "The footbridge doesn't need repair.", "9:20", 13),
    ("bbb>brrp", "The footbridge won't bear more than 2 wheels.", "9:20", 13),
    ("B>r", "That costs 15 coins, which you don't have.", "8:20", 13),
  )

  screen = screen_after(with_arrows(keys))
  expect screen.contains(message)
  expect screen.starts_with("Day 1 of 10  {time}") and screen.contains("Purse {purse} ")
}

test "a refusal is red, a move is green and the hour's news is cyan" {
  expect style_after(up, "There's no such crossing here.", seed: 2).color == :red
  expect style_after("{up}{right}", "You pay Grub 3 coins.", seed: 2).color == :green
  expect style_after("{up}{right}w", "Greedier: Grub +3.", seed: 2).color == :cyan
}

test "the bell brings news of the trolls, which stays up while she trades" {
  expect screen_after("b{right}wc").contains("Greedier: Grub +2.")
  expect screen_after("wfw").contains("Fooled: Grub -2.")
  expect screen_after("{right}rw").contains("Price war: Snag -2.")
  expect screen_after("{right}r" + "w".repeat(9)).contains("Dawn.")
  expect unwrapped(screen_after("{right}r" + "w".repeat(10)))
    .contains("Your planks by Snag wash out.")
}

test "the hour's news goes at her next move that takes time, even within the hour" {
  expect screen_after("{right}w").contains("Greedier")
  expect not screen_after("{right}w{left}").contains("Greedier")
}

test "a busy hour's news is told to its end" {
  keys = with_arrows("bbbbbbbbvrcf>^<^vvccccc^cc>v^>^bbv<<vmm^^bbb>r")
  expect unwrapped(screen_after(keys, seed: 158)).contains("Price war: Murk -1, Tusk -1.")
}

test "however busy the hour, the board tells all that happened" (seed: Int) {
  var first_morning = Game.new(seed)
  first_morning.play(:cross(:causeway(:west)))
  first_morning.play(:repair(:west))

  var state = App.new(seed), rng = random.stream(seed, 2)
  while state.game.marsh.time.day() < 4 {
    state.play(rowdy_move(edit rng, state.game))

    // The busiest hours are rare, so tell each as if it also brought the dawn, washed out some
    // planks and started every price war.
    state.marsh_news = of_marsh(first_morning, state.game)
    expect unwrapped(type_into(edit state, "")).contains("{state.message} {state.marsh_news}")

    var regretful = copy state
    screen = unwrapped(type_into(edit regretful, "u"))
    expect screen.contains("{regretful.message} {state.marsh_news}")
  }
}
