// A Session runs the view with no terminal.
import ./delta { Island }
import ./players { canny }

const up = "\x1b[A"
const right = "\x1b[C"

// Returns the text on the screen after these keys are typed.
fn screen_after(keys: Str, size: (Int, Int) = (80, 24)) -> Text {
  var state = App.new(1)
  type_into(edit state, keys, size)
}

fn island_after(keys: Str) -> Island {
  var state = App.new(1)
  _ = type_into(edit state, keys)
  state.game.island
}

fn type_into(edit state: App, keys: Str, size: (Int, Int) = (80, 24)) -> Text {
  var session = ui.Session.new(size)
  session.send_keys(keys)
  frame = session.render((edit provider) => with ui.View = edit provider { show(edit state) })
  frame.text()
}

test "the screen lists the ways off the island" {
  expect screen_after("").contains("→ Highmoot  Grub's bridge")
  expect screen_after("").contains("↓ Eelpie    causeway")
}

test "an arrow takes the road in its direction" {
  expect island_after(right) == :highmoot
  expect screen_after(up).contains("There's no such crossing here.")
}

test "w waits for the tide, and f wades the ford" {
  expect screen_after("f").contains("The ford is too deep until low water.")
  expect screen_after("").contains("Day 1 of 10  8:00  Low water at 9:00")
  expect screen_after("w").contains("Low water until 13:00")
  expect island_after("wf") == :highmoot
  expect screen_after("wwwww").contains("Low water at 10:00 tomorrow")
}

test "the toll on the screen comes out of the purse" {
  expect screen_after("").contains("20 min  toll 3") and screen_after("").contains("Purse 40")
  expect screen_after(right).contains("Purse 37")
  expect screen_after("o").contains("Purse 42")
}

test "r repairs a footbridge, and p takes its planks" {
  expect screen_after("r").contains("There's no such crossing here.")
  expect screen_after("{right}p").contains("The footbridge is in ruins.")
  expect island_after("{right}rp") == :mouldwarp
}

test "a small letter trades one wheel, and a capital trades all that it can" {
  expect screen_after("b").contains("Pack 1") and screen_after("B").contains("Pack 8")
  expect screen_after("Bc").contains("Pack 7") and screen_after("BC").contains("Pack 0")
  expect not screen_after("B").contains("full")
    and screen_after("BB").contains("Your pack is full.")
  expect screen_after("M").contains("You have no marbled to sell.")
}

test "the prices show where she stands and what her next wheel fetches" {
  expect screen_after("").contains("Highmoot      5   12   12")
  expect screen_after("B{right}cc").contains("Highmoot      3   12   12")
  expect screen_after("").contains("Market today: Midden")
}

test "a troll says why his toll moved" {
  expect screen_after("{right}w").contains("toll 5▲  \"She paid, so she'll pay more.\"")
}

test "a small window asks for more room, and takes no moves that she can't see" {
  var state = App.new(1)
  expect type_into(edit state, right, each((79, 24), (80, 23))).contains("Enlarge")
  expect state.game.island == :curdle
}

test "a large window shows the same board" {
  expect screen_after("", (121, 41)).words().list() == screen_after("").words().list()
}

test "each move is told with what it cost or earned" {
  expect screen_after("B").contains("You buy 8 wheels of curd for 24 coins.")
  expect screen_after(right).contains("You pay Grub 3 coins, and cross to Highmoot.")
  expect screen_after("bbb{right}C").contains("You sell 3 wheels of curd for 12 coins.")
}

test "the bell brings news of the trolls, which stays up while she trades" {
  expect screen_after("b{right}wc").contains("Grub smells money, 3→5.")
  expect screen_after("wfw").contains("Grub is fooled, 4→2.")
  expect screen_after("{right}rw").contains("Snag cuts prices, 4→2.")
  expect screen_after("{right}r" + "w".repeat(9)).contains("A new day dawns.")
  unwrapped = screen_after("{right}r" + "w".repeat(10)).words().list().join(" ")
  expect unwrapped.contains("The footbridge by Snag washes out.")
}

test "the help fits on its page, and no move is made behind it" {
  expect screen_after("?").contains("wait for the hour to change")
    and not screen_after("?").contains("…")
  expect island_after("?{right}") == :curdle and island_after("?\r{right}") == :highmoot
}

test "t shows where her tolls went" {
  lines = screen_after("{right}t").lines().map(line => line.words().list().join(" "))
  expect lines.has("│ Grub shrewd 3 3 0 │") and lines.has("│ Paid 3 0 │")
}

test "q asks before it ends a game that's under way" {
  (keys, quits) = each(("q", true), ("wq", false), ("wqn", false), ("wqy", true), ("wqny", false))
  var state = App.new(1), session = ui.Session.new((80, 24))
  session.send_keys(keys)
  _ = session.render((edit provider) => with ui.View = edit provider { show(edit state) })
  expect session.has_quit() == quits
}

test "ten idle days end without a boat, and the marsh can be played again" {
  idle = "w".repeat(100)
  expect screen_after(idle).contains("You are 1460 short of a boat.")
  expect screen_after("{idle}a") == screen_after("")
  expect screen_after("{idle}n").contains("Day 1 of 10  8:00")
}

test "a winner sees her boat and her accounts" {
  var state = App { seed: 1, game: canny.play(1) }
  screen = type_into(edit state, "")
  expect screen.contains("A boat of your own") and screen.contains("-{state.game.spent_on_tolls}")
  expect not screen.contains("…")
}
