// A plain version of the whole game, as README.md and NOTES.md give it, and tests that the real one
// agrees with it after every move. It keeps a diary of all that has happened, and works out the
// rest from that. It shares only the map, the table of cheeses, the seed's draws and the villagers'
// choice of route.
import random { Rng }
import ./delta { Bridge, Crossing, Footbridge, Island, crossings }
import ./game { Game, Move }
import ./market { Cheese, Market }
import ./players { canny, heedless }
import ./troll { Reason, Temper }
import ./villagers

data Payment { hour: Int, coins: Int, is_hers: Bool }
data Glimpse { minute: Int, island: Island }
data Sale { day: Int, island: Island, cheese: Cheese }
data Detour { hour: Int, minutes: Int }

// What one key bought or sold. `coins` is what her purse gained.
data PlainTrade { move: Move, cheese: Cheese, wheels: Int, coins: Int, minute: Int }

data PlainTroll {
  temper: Temper,
  toll: Size = 3,
  floor: Int = 1,
  reason: Reason = :opening,
  payments: List<Payment> = [],
  // Where he has seen her since she last paid him, and when she has gone round him.
  glimpses: List<Glimpse> = [],
  detours: List<Detour> = [],
}

data PlainGame {
  rng: Rng,
  calendar: List<Island>,
  trolls: List<PlainTroll>,
  minute: Int = 0,
  island: Island = :curdle,
  purse: Int = 40,
  pack: List<Cheese> = [],
  sales: List<Sale> = [],
  // Every trade of the game that she hasn't taken back.
  trades: List<PlainTrade> = [],
  // The hour in which each footbridge's last repair was finished.
  repaired: Map<Footbridge, Int> = Map(),
}

fn PlainGame.new(seed: Int) -> PlainGame {
  var rng = random.new(seed), tempers = List.filled_by(9, at => Temper.all[at % 3])
  rng.shuffle(edit tempers)
  trolls = tempers.map(temper => PlainTroll { temper })
  PlainGame { rng, calendar: Market.new(seed).calendar, trolls }
}

fn is_bank(island: Island, crossing: Crossing) -> Bool {
  island == crossing.banks().0 or island == crossing.banks().1
}

fn PlainTroll.taken_in(self, hour: Int) -> Int {
  @payments.filter(payment => payment.hour == hour).sum(payment => payment.coins)
}

fn PlainTroll.taken_from(self, is_hers: Bool) -> Int {
  @payments.filter(payment => payment.is_hers == is_hers).sum(payment => payment.coins)
}

fn PlainTroll.has_marked_sign(self) -> Bool { @reason is :free_bridge | :undercut }

fn PlainTroll.revise(edit self, hour: Int, rivals: [PlainTroll], is_beside_planks: Bool) {
  posted = @toll
  @revise_without_bluffs(hour, rivals, is_beside_planks)

  detours = @detours.filter(detour => detour.hour == hour)
  longest = detours.map(detour => detour.minutes).max() else return
  (reason, toll) = if longest < 60 {
    (Reason.she_slipped_by, max(2 * posted / 3, 1))
  } else {
    (Reason.she_went_far_round, max(posted / 2, 1))
  }

  if @toll < toll { return }
  @reason = reason
  @toll = toll
  @floor = min(@floor, toll)
}

fn PlainTroll.revise_without_bluffs(
  edit self,
  hour: Int,
  rivals: [PlainTroll],
  is_beside_planks: Bool,
) {
  last_paid = @payments.last_where(payment => payment.is_hers)?.hour else -1
  if last_paid == hour {
    @reason = :she_paid
    @toll = min(@toll + 1 + Int(@temper), 99)
    @floor = @toll
    return
  }

  if (hour - last_paid) % 4 == 0 { @floor = max(@floor - 1, 1) }
  (taken, before) = (@taken_in(hour), @taken_in(hour - 1))
  is_slow = taken == 0 or F64(taken) < F64(before) / 2.0
  sees_war = rivals.any(rival => rival.has_marked_sign() and rival.toll <= @toll - 3)
  is_undersold = rivals.any(rival => rival.toll <= @toll - 2)
  (reason, change) = if is_beside_planks {
    (Reason.free_bridge, -2)
  } else if is_slow and sees_war {
    (Reason.undercut, -1)
  } else if is_slow {
    if @toll > @floor { (Reason.slow_trade, -1) } else { (Reason.holding_out, 0) }
  } else if taken > before and not is_undersold {
    (Reason.brisk_trade, 1)
  } else {
    (Reason.steady, 0)
  }

  @reason = reason
  @toll = (@toll + change).clamp(1, 99)
  if @has_marked_sign() { @floor = min(@floor, @toll) }
}

fn PlainGame.hour(self) -> Int { @minute / 60 }

fn PlainGame.is_standing(self, planks: Footbridge) -> Bool {
  @repaired.get(planks) is some(hour) and @hour() < hour + 10
}

fn PlainGame.is_over(self) -> Bool { @purse >= 1500 or @hour() >= 100 }

fn PlainGame.price(self, sale: Sale) -> Int {
  (here, dairy) = (sale.island, sale.cheese.dairy)
  steps = (here.row - dairy.row).abs() + (here.column - dairy.column).abs()
  usual = sale.cheese.cost + steps * sale.cheese.markup
  extra = if @calendar[sale.day] == here { usual / 2 } else { 0 }
  max(usual + extra - @sales.count(earlier => earlier == sale), 1)
}

fn PlainGame.pay(edit self, bridge: Bridge, is_hers: Bool) {
  hour = @hour()
  edit keeper = @trolls[Int(bridge)]
  keeper.payments.push(Payment { hour, coins: keeper.toll, is_hers })
  if is_hers {
    keeper.glimpses.clear()
    keeper.detours.clear()
  }
}

// The trolls on this island's banks see her here and now.
fn PlainGame.be_seen(edit self) {
  (hour, glimpse) = (@hour(), Glimpse { minute: @minute, island: @island })
  for bridge in Bridge.all {
    if not is_bank(glimpse.island, :bridge(bridge)) { continue }
    edit keeper = @trolls[Int(bridge)]
    if keeper.glimpses.last() is some(last) and last.island != glimpse.island {
      minutes = glimpse.minute - last.minute
      if minutes <= 180 { keeper.detours.push(Detour { hour, minutes }) }
    }

    keeper.glimpses.push(glimpse)
  }
}

fn PlainGame.end_hour(edit self) {
  for _ in 0..14 {
    errand = villagers.draw_errand(edit @rng)
    steps = errand.steps(crossing => match crossing {
      :bridge(bridge) => @trolls[Int(bridge)].toll
      :causeway(_) => 0
      :footbridge(planks) => if @is_standing(planks) { 0 } else { none }
      :ford(_) => none
    })

    for step in steps {
      if step is :bridge(bridge) { @pay(bridge, is_hers: false) }
    }
  }

  (hour, before) = (@hour(), copy @trolls)
  for bridge in Bridge.all {
    in_sight = Bridge.all.filter(rival => {
      rival != bridge
        and (is_bank(bridge.banks.0, :bridge(rival)) or is_bank(bridge.banks.1, :bridge(rival)))
    })

    has_planks = Footbridge.all.any(planks => planks.beside == bridge and @is_standing(planks))
    @trolls[Int(bridge)].revise(hour, in_sight.map(rival => before[Int(rival)]), has_planks)
  }
}

fn PlainGame.tick(edit self, minutes: Int) {
  for _ in 0..minutes {
    if @minute % 60 == 59 { @end_hour() }
    @minute += 1
  }
}

fn PlainGame.cross(edit self, crossing: Crossing) -> Bool {
  (is_open, minutes, toll) = match crossing {
    :bridge(bridge) => (true, 20, Int(@trolls[Int(bridge)].toll))
    :ford(_) => (@hour() >= 1 and (@hour() - 1) % 11 < 4, 40, 0)
    :footbridge(planks) => (@is_standing(planks) and @pack.size <= 2, 40, 0)
    :causeway(_) => (true, 60, 0)
  }

  if not is_bank(@island, crossing) or not is_open or toll > @purse { return false }
  @be_seen()
  @purse -= toll
  if crossing is :bridge(bridge) { @pay(bridge, is_hers: true) }
  @tick(minutes)
  @island = if @island == crossing.banks().0 { crossing.banks().1 } else { crossing.banks().0 }
  @be_seen()
  true
}

// Returns false if the move is refused.
fn PlainGame.play(edit self, move: Move) -> Bool {
  if @is_over() { return false }
  match move {
    :cross(crossing) => return @cross(crossing)
    :buy => {
      cheese = Cheese.all.first_where(kind => kind.dairy == @island) else return false
      if @pack.size == 8 or @purse < cheese.cost { return false }
      @purse -= cheese.cost
      @pack.push(cheese)
    }
    :sell(cheese) => {
      _ = @pack.remove(@pack.find(cheese) else return false)
      sale = Sale { day: @hour() / 10, island: @island, cheese }
      @purse += @price(sale)
      @sales.push(sale)
    }
    :repair(planks) => {
      is_here = is_bank(@island, :footbridge(planks))
      if not is_here or @is_standing(planks) or @purse < 15 { return false }
      @purse -= 15
      @tick(60)
      @repaired[planks] = @hour()
    }
    :wait => @tick(60 - @minute % 60)
    :odd_job => {
      @purse += 2
      @tick(60)
    }
  }

  true
}

// Makes a move once or as often as she can, and returns false if it's refused.
fn PlainGame.press(edit self, move: Move, repeats: Bool) -> Bool {
  (pack, purse) = (copy @pack, @purse)
  if not @play(move) { return false }
  while repeats and @play(move) {}
  for cheese in Cheese.all {
    wheels = (@pack.count(wheel => wheel == cheese) - pack.count(wheel => wheel == cheese)).abs()
    if wheels > 0 {
      @trades.push(PlainTrade { move, cheese, wheels, coins: @purse - purse, minute: @minute })
    }
  }

  true
}

// Hands the wheels and the coins back. Returns the cheese, or none if it's refused.
fn PlainGame.take_back(edit self) -> Cheese? {
  if @is_over() or @trades.last()?.minute != @minute { return none }
  trade = try @trades.pop()
  @purse -= trade.coins
  for _ in 0..trade.wheels {
    if trade.move == :buy {
      _ = @pack.pop()
    } else {
      _ = @sales.pop()
      @pack.push(trade.cheese)
    }
  }

  trade.cheese
}

fn play_both(edit real: Game, edit plain: PlainGame, move: Move, repeats: Bool = false) {
  var is_made = true
  {
    if repeats { real.play_repeatedly(move) } else { real.play(move) }
  } catch _ {
    is_made = false
  }

  expect is_made == plain.press(move, repeats)
  expect real.pack == plain.pack
  check_agreement(real, plain)
}

fn take_back_both(edit real: Game, edit plain: PlainGame) {
  cheese: Cheese? = some(real.take_back()) catch _ { none }
  expect cheese == plain.take_back()

  // The plain game doesn't know where in her pack a wheel lay, and nor does she.
  expect real.pack.sorted_by(wheel => Int(wheel)) == plain.pack.sorted_by(wheel => Int(wheel))
  plain.pack = real.pack
  check_agreement(real, plain)

  day = min(plain.hour() / 10, 9)
  for island in Island.all {
    for kind in Cheese.all {
      expect real.market.price(day, island, kind) == plain.price(Sale { day, island, cheese: kind })
    }
  }

  expect real.spent_on_cheese == -plain.trades.sum(trade => min(trade.coins, 0))
}

fn check_agreement(real: Game, plain: PlainGame) {
  expect (real.marsh.time.minutes, real.island) == (plain.minute, plain.island)
  expect real.purse == plain.purse
  expect real.is_over() == plain.is_over()
  for bridge in Bridge.all {
    (keeper, model) = (real.marsh.troll(bridge), plain.trolls[Int(bridge)])
    expect (bridge, keeper.reason, keeper.toll) == (bridge, model.reason, model.toll)
    expect keeper.floor == model.floor
    expect keeper.from_peddler == model.taken_from(is_hers: true)
    expect keeper.from_villagers == model.taken_from(is_hers: false)
  }
}

// One of the moves that start on her island, or now and then any move at all.
fn random_move(edit rng: Rng, island: Island) -> Move {
  is_anywhere = rng.chance(0.1)
  ways = crossings.filter(crossing => is_anywhere or is_bank(island, crossing))
  match rng.below(10) {
    0 => :buy
    1 => :sell(Cheese.all[rng.below(3)])
    2 => :repair(Footbridge.all[rng.below(3)])
    3 => :wait
    4 => :odd_job
    else => :cross(ways[rng.below(ways.size)])
  }
}

test "a peddler who wanders for ten days plays the plain game" (seed: Int) {
  var real = Game.new(seed), plain = PlainGame.new(seed), rng = random.stream(seed, 2)
  while not real.is_over() {
    play_both(edit real, edit plain, random_move(edit rng, real.island))
  }

  for _ in 0..10 {
    play_both(edit real, edit plain, random_move(edit rng, real.island))
  }
}

test "a peddler who trades in earnest plays the plain game" {
  (player, seed) = (each(canny, heedless), each(0..3))
  var real = Game.new(seed), plain = PlainGame.new(seed)
  while not real.is_over() { play_both(edit real, edit plain, player.next_move(real)) }
}

test "a peddler who dithers, and takes trades back, plays the plain game" (seed: Int) {
  var real = Game.new(seed), plain = PlainGame.new(seed), rng = random.stream(seed, 2)
  while not real.is_over() {
    match rng.below(8) {
      0..=2 => take_back_both(edit real, edit plain)
      3 => play_both(edit real, edit plain, :buy, repeats: rng.chance(0.5))
      4 | 5 => {
        sale = Move.sell(Cheese.all[rng.below(3)])
        play_both(edit real, edit plain, sale, repeats: rng.chance(0.5))
      }
      else => play_both(edit real, edit plain, random_move(edit rng, real.island))
    }
  }
}
