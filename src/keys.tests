// That each key makes its move, and that none does behind a page or a question.
import ./app { App }
import ./delta { Crossing, Footbridge, Ford, Island, crossings }
import ./game { Game, Move }
import ./market { Cheese }
import ./players { canny, heedless }
import ./typing { down, key_for, right, screen_after, type_into, up, with_arrows }
import ./villagers { cheapest_routes }

fn island_after(keys: Str) -> Island {
  var state = App.new(1)
  _ = type_into(edit state, keys)
  state.game.island
}

test "an arrow takes the road in its direction" {
  expect island_after(right) == :highmoot
  expect screen_after(up).contains("There's no such crossing here.")
}

test "w waits for the tide, and f wades the ford" {
  expect screen_after("f").contains("The ford is too deep until low water.")
  expect screen_after("").contains("Day 1 of 10  8:00  Low water at 9:00")
  expect screen_after("w").contains("Low water until 13:00")
  expect island_after("wf") == :highmoot
  expect screen_after("wwwww").contains("Low water at 10:00 tomorrow")
}

test "r repairs a footbridge, and p takes its planks" {
  expect screen_after("r").contains("There's no such crossing here.")
  expect screen_after("{right}p").contains("The footbridge is in ruins.")
  expect island_after("{right}rp") == :mouldwarp
}

test "p takes the planks from Eelpie" {
  screen = screen_after("{down}rp")
  expect island_after("{down}rp") == :midden and screen.starts_with("Day 1 of 10  10:40")
  expect screen.contains("Purse 25 ") and screen.contains("You tiptoe over the planks.")
}

test "a small letter trades one wheel, and a capital trades all that it can" {
  expect screen_after("b").contains("Pack 1") and screen_after("B").contains("Pack 8")
  expect screen_after("Bc").contains("Pack 7") and screen_after("BC").contains("Pack 0")
  expect not screen_after("B").contains("full")
    and screen_after("BB").contains("Your pack is full.")
  expect screen_after("M").contains("You have no marbled to sell.")
}

test "S sells all of her smoked" {
  screen = screen_after(with_arrows(">vv>BS"))
  expect screen.contains("You sell 4 wheels of smoked for 18 coins.")
  expect screen.contains("Purse 21 ") and screen.contains("Pack 0/8")
}

test "selling a packful stops at the wheel that wins the boat" {
  var played = Game.new(2)
  loop {
    move = canny.next_move(played)
    var next = copy played
    next.play(move)
    if next.is_over() { break }
    played = next
  }

  var state = App { seed: 2, game: copy played }
  expect played.pack.size > 1
  _ = type_into(edit state, key_for(played, :sell(played.pack[0])).upper_ascii())
  expect state.game.ending() == :boat and state.game.pack.size == played.pack.size - 1
}

test "the help fits on its page, and no move is made behind it" {
  expect screen_after("?").contains("wait for the hour to change")
    and not screen_after("?").contains("…")
  expect island_after("?{right}") == :curdle and island_after("?\r{right}") == :highmoot
}

test "no move is made behind the takings, the log, a question or the ending" {
  var state = App.new(1)
  _ = type_into(
    edit state,
    each("bt", "bl", "ba", "bn", "bwq", "b" + "w".repeat(100)),
    can_save: false,
  )
  before = copy state.game
  _ = type_into(edit state, each(right, down, "f", "b", "B", "c", "C", "u", "w", "o"))
  expect state.game.purse == before.purse and state.game.marsh.time == before.marsh.time
}

test "a whole game can be won from the keyboard, and nothing is ever cut off" {
  seed = each(0, 1, 14)
  var state = App.new(seed)
  while not state.game.is_over() {
    screen = type_into(edit state, key_for(state.game, canny.next_move(state.game)))
    expect not state.is_refusal and not screen.contains("…")
  }

  expect state.game.ending() == :boat
}

// Every key that the help gives a move, with ^, v, < and > for the arrows.
const move_keys = "^v<>fprwobBcsmCSM"

// The bridge or causeway to the island that's this far across and down the chart.
fn road_towards(island: Island, columns: Int, rows: Int) -> Crossing? {
  try crossings.first_where(way => {
    way is :bridge(_) | :causeway(_)
      and way.far_bank(island) is some(bank)
      and (bank.column - island.column, bank.row - island.row) == (columns, rows)
  })
}

// The move that the help gives a small letter or an arrow, or none if this island has no such way.
// It doesn't ask the island for its ways, so that a slip there is caught too.
fn move_in_help(key: Char, island: Island) -> Move? {
  planks = Footbridge.all.first_where(way => Crossing.footbridge(way).touches(island))
  ford = Ford.all.first_where(way => Crossing.ford(way).touches(island))
  match key {
    '^' => :cross(try road_towards(island, 0, -1))
    'v' => :cross(try road_towards(island, 0, 1))
    '<' => :cross(try road_towards(island, -1, 0))
    '>' => :cross(try road_towards(island, 1, 0))
    'f' => :cross(:ford(try ford))
    'p' => :cross(:footbridge(try planks))
    'r' => :repair(try planks)
    'w' => :wait
    'o' => :odd_job
    'b' => :buy
    'c' => :sell(:curd)
    's' => :sell(:smoked)
    'm' => :sell(:marbled)
    else => panic("the help has no such key")
  }
}

// Presses each key on a copy of this game, and compares that with making its move by the rules.
fn check_keys(played: Game) {
  for key in move_keys.chars {
    var expected = copy played, is_refused = true
    while move_in_help(key.lower_ascii(), played.island) is some(move) {
      expected.play(move) catch _ { break }
      is_refused = false
      if key is not 'A'..='Z' { break }
    }

    var state = App { seed: 0, game: played }
    _ = type_into(edit state, with_arrows("{key}"))
    expect (key, state.is_refusal, state.page) == (key, is_refused, :board)
    expect (key, state.game.island, state.game.pack) == (key, expected.island, expected.pack)
    expect (key, state.game.purse, state.game.marsh.time)
      == (key, expected.purse, expected.marsh.time)
    expect state.game.marsh.trolls == expected.marsh.trolls and state.game.market == expected.market
  }
}

fn walk(edit played: Game, goal: Island) {
  routes = cheapest_routes(played.island, way => {
    if way is :bridge(_) | :causeway(_) { way.minutes() } else { none }
  })

  for step in routes[goal].steps { played.play(:cross(step)) }
}

test "on every island and with every pack, each key makes the move that the help gives it" {
  set_time_limit(120s)
  curd = each(0..=8)
  smoked = each(0..=8 - curd)

  // She needs enough for any pack, the tolls and some timber.
  var shopper = Game.new(1)
  while shopper.purse < 200 or not shopper.pack.is_empty() {
    shopper.play(canny.next_move(shopper))
  }

  for (cheese, wheels) in [(Cheese.curd, curd), (Cheese.smoked, smoked)] {
    walk(edit shopper, cheese.dairy)
    for _ in 0..wheels { shopper.play(:buy) }
  }

  walk(edit shopper, Cheese.marbled.dairy)
  for marbled in 0..=8 - curd - smoked {
    if marbled > 0 { shopper.play(:buy) }
    for island in Island.all {
      // Open every way off the island, so that a key can't hide behind a refusal.
      var played = copy shopper
      walk(edit played, island)
      if move_in_help('r', island) is some(repair) {
        check_keys(played)
        played.play(repair)
      }

      while not played.marsh.time.is_low_water() { played.play(:wait) }
      check_keys(played)
    }
  }
}

test "rich or poor, early or late, each key makes the move that the help gives it" {
  set_time_limit(120s)
  player = each(canny, heedless)
  var played = Game.new(2)
  while not played.is_over() {
    check_keys(played)
    played.play(player.next_move(played))
  }
}
