test "a crossing leads both ways, but only from its own banks" {
  var game = Game.new(1)
  game.play(:cross(:bridge(:grub)))
  expect game.island == :highmoot
  expect game.play(:cross(:bridge(:wort))) fails :not_from_here
  game.play(:cross(:bridge(:grub)))
  expect game.island == :curdle and game.marsh.time.clock_face() == "8:40"
}

test "a ford can be waded only at low water" {
  var game = Game.new(1)
  expect game.play(:cross(:ford(:north))) fails :high_water
  game.play(:wait)
  game.play(:cross(:ford(:north)))
  expect game.island == :highmoot and game.marsh.time.clock_face() == "9:40"
}

test "the game ends after ten days" {
  var game = Game.new(1)
  for _ in 0..100 { game.play(:wait) }
  expect game.ending() == :out_of_time
  expect game.play(:wait) fails :game_over
}

test "a toll goes from her purse to that troll's takings" {
  var game = Game.new(1)
  game.play(:cross(:bridge(:grub)))
  expect game.purse == 37 and game.spent_on_tolls == 3
  expect game.marsh.trolls.map(keeper => keeper.from_peddler) == [3, 0, 0, 0, 0, 0, 0, 0, 0]
}

test "a troll gives no credit, but odd jobs earn his toll" {
  var game = Game { ..Game.new(1), purse: 2, spent_on_tolls: 0 }
  expect game.play(:cross(:bridge(:grub))) fails :too_dear(3)
  game.play(:odd_job)
  expect game.purse == 4 and game.marsh.time.clock_face() == "9:00"
  game.play(:cross(:bridge(:grub)))
}

test "her last coin buys cheese or timber, and a coin less buys nothing" {
  (island, move, price) = each(
    (Island.curdle, Move.buy, 3),
    (Island.smokeholm, Move.buy, 6),
    (Island.mouldwarp, Move.buy, 9),
    (Island.highmoot, Move.repair(:north), 15),
  )

  var enough = Game { ..Game.new(1), island, purse: price, spent_on_cheese: 40 - price }
  enough.play(move)
  expect enough.purse == 0

  var short = Game { ..Game.new(1), island, purse: price - 1, spent_on_cheese: 41 - price }
  expect short.play(move) fails :too_dear(price)
  expect short.purse == price - 1 and short.pack.is_empty() and short.marsh.time.minutes == 0
}

test "a footbridge is free once it's repaired, until it washes out a day later" {
  var game = Game.new(1)
  expect game.play(:repair(:north)) fails :not_from_here
  game.play(:cross(:bridge(:grub)))
  expect game.play(:cross(:footbridge(:north))) fails :in_ruins
  game.play(:repair(:north))
  expect game.play(:repair(:north)) fails :already_standing
  game.play(:cross(:footbridge(:north)))
  expect game.island == :mouldwarp and game.purse == 40 - 3 - 15

  for _ in 0..8 { game.play(:wait) }
  expect game.obstacle(:footbridge(:north)) is none
  game.play(:wait)
  expect game.obstacle(:footbridge(:north)) == :in_ruins
}

test "she buys at a dairy until her pack is full, and sells anywhere" {
  var game = Game.new(1)
  for _ in 0..8 { game.play(:buy) }
  expect game.play(:buy) fails :pack_full
  expect game.purse == 16 and game.wheels_of(:curd) == 8

  game.play(:cross(:bridge(:grub)))
  expect game.play(:buy) fails :no_dairy
  expect game.play(:sell(:smoked)) fails :none_to_sell(:smoked)
  price = game.market.price(0, :highmoot, :curd)
  game.play(:sell(:curd))
  expect game.purse == 13 + price and game.pack.size == 7
}

test "a footbridge won't bear more than two wheels" {
  var game = Game.new(1)
  for _ in 0..3 { game.play(:buy) }
  game.play(:cross(:bridge(:grub)))
  game.play(:repair(:north))
  expect game.play(:cross(:footbridge(:north))) fails :too_heavy
  game.play(:sell(:curd))
  game.play(:cross(:footbridge(:north)))
}

test "the game is won as soon as her purse holds the boat's price" {
  var game = Game { ..Game.new(1), purse: boat_price - 1 }
  expect game.ending() is none
  game.play(:odd_job)
  expect game.ending() == :boat
  expect game.play(:buy) fails :game_over
}

test "exactly the boat's price wins, and a coin less doesn't" {
  (purse, ending) = each((1497, none), (1498, some(Ending.boat)))
  var game = Game { ..Game.new(1), purse, earned: purse - 40 }
  game.play(:odd_job)
  expect game.purse == purse + 2 and game.ending() == ending
}

test "a sale in the last hour can win, but at dusk it's too late" {
  var game = Game { ..Game.new(1), purse: 1497, earned: 1457, pack: [:curd] }
  for _ in 0..99 { game.play(:wait) }
  var late = copy game
  game.play(:sell(:curd))
  expect game.purse == 1500 and game.ending() == :boat

  late.play(:wait)
  expect late.play(:sell(:curd)) fails :game_over
  expect late.ending() == :out_of_time
}

fn on_highmoot_with_curd() -> Game {
  var game = Game.new(1)
  for _ in 0..8 { game.play(:buy) }
  game.play(:cross(:bridge(:grub)))
  game
}

test "sales are taken back one by one, though the last few didn't move the price" {
  var game = on_highmoot_with_curd(), earlier = List<Game>()
  for _ in 0..8 {
    earlier.push(game)
    game.play(:sell(:curd))
  }

  for was in reverse earlier {
    expect game.take_back() == :curd
    expect bytes.encode(game) == bytes.encode(was)
  }

  expect game.take_back() fails :no_trade
}

test "a move that takes time makes her trades final, unless it's refused" {
  var game = on_highmoot_with_curd()
  for _ in 0..2 { game.play(:sell(:curd)) }
  expect game.play(each(Move.cross(:ford(:north)), Move.repair(:south))) fails _
  expect game.take_back() == :curd and game.purse == 18

  game.play(each(Move.cross(:bridge(:grub)), Move.wait, Move.odd_job, Move.repair(:north)))
  expect game.take_back() fails :no_trade
}

test "a game stays under way when its only move is taken back" {
  var game = Game.new(1)
  game.play(:buy)
  expect game.take_back() == :curd
  expect game.purse == 40 and game.spent_on_cheese == 0 and game.is_under_way()
}

test "the sale that wins the boat can't be taken back" {
  var game = Game { ..Game.new(1), purse: 1497, earned: 1460, spent_on_cheese: 3, pack: [:curd] }
  game.play(:sell(:curd))
  expect game.take_back() fails :game_over
  expect game.ending() == :boat
}
