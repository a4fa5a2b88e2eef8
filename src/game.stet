// One game: the peddler, and what she may do. This knows nothing about the screen.
import bytes { Bytes }
import ./clock { Time }
import ./delta { Bridge, Crossing, Footbridge, Island }
import ./market { Cheese, Market, made_on }
import ./marsh {
  Marsh, all_revised_once, none_revised, has_seen_her_go, has_seen_nothing, is_bank, is_paid_for,
}

pub const starting_purse = 40
pub const boat_price = 1500
pub const pack_room = 8

// A footbridge bears the peddler and this many wheels.
pub const footbridge_load = 2

// Odd jobs take an hour. They're the way back for a peddler with no coins and nothing to sell.
pub const odd_job_wage = 2

pub const timber_price = 15
pub const repair_minutes = 60

pub type Move = cross(Crossing) | buy | sell(Cheese) | repair(Footbridge) | wait | odd_job

pub type Refusal =
  | game_over
  | not_from_here
  | high_water
  | in_ruins
  | already_standing
  | too_heavy
  | too_dear(Size)
  | no_dairy
  | pack_full
  | none_to_sell(Cheese)
  | no_trade

pub type Ending = boat | out_of_time

// All that a trade in one cheese can change, as it stood before the trade.
pub data BeforeTrade {
  cheese: Cheese,
  pack: List<Cheese>,
  purse: Size,
  earned: Size,
  last_earned_at: Time,
  spent_on_cheese: Size,
  // Here and today. The price doesn't tell this, since it stops falling at 1.
  wheels_sold: Size,
}

pub type Game {
  pub readonly marsh: Marsh,
  pub readonly market: Market,
  pub readonly pack: List<Cheese> = [],
  pub readonly island: Island = :curdle,
  pub readonly purse: Size = starting_purse,
  pub readonly earned: Size = 0,
  // When she last earned anything, which for a winner is when she began the winning move.
  pub readonly last_earned_at: Time = Time {},
  pub readonly spent_on_cheese: Size = 0,
  pub readonly spent_on_tolls: Size = 0,
  pub readonly spent_on_timber: Size = 0,
  // The trades that she can still take back, oldest first.
  pub readonly trades: List<BeforeTrade> = [],
  // This stays true though she takes every trade back.
  pub readonly has_traded: Bool = false,
}
  claim @purse == starting_purse + @earned - @spent_on_cheese - @spent_on_tolls - @spent_on_timber
  claim @marsh.trolls.sum(keeper => keeper.from_peddler) == @spent_on_tolls
  claim @pack.size <= pack_room
  claim @pack.is_empty() or @spent_on_cheese > 0
  claim @marsh.has_her_on(@island)
  claim @trades.is_empty() or @has_traded
  // Taking a trade back can't break the rules above, or win the boat.
  claim every was in @trades {
    was.purse
        == starting_purse + was.earned - was.spent_on_cheese - @spent_on_tolls - @spent_on_timber
      and was.pack.size <= pack_room
      and (was.pack.is_empty() or was.spent_on_cheese > 0)
      and was.purse < boat_price
  }

pub Game is Bytes

pub fn Game.new(seed: Int) -> Game { Game { marsh: Marsh.new(seed), market: Market.new(seed) } }

pub fn Game.ending(self) -> Ending? {
  // These are the rule's own figures, so that a slip in a constant is caught too.
  claim (result == :boat) == (@purse >= 1500)
  claim (result == :out_of_time) == (@purse < 1500 and @marsh.time.minutes >= 10 * 10 * 60)

  if @purse >= boat_price { return :boat }
  if @marsh.time.is_past_last_day() { :out_of_time } else { none }
}

pub fn Game.is_over(self) -> Bool { @ending() is not none }

// Her first move has to be a purchase, or else take some time. In a save from before trades could
// be taken back, only her spending shows a purchase.
pub fn Game.is_under_way(self) -> Bool {
  (@has_traded or @spent_on_cheese > 0 or @marsh.time.minutes > 0) and not @is_over()
}

pub fn Game.wheels_of(self, cheese: Cheese) -> Size { @pack.count(wheel => wheel == cheese) }

// The claims are grouped as README.md's list of what's proved is.
pub fn Game.play(edit self, move: Move) {
  // --- The trolls ---

  // No troll learns anything from her trading.
  claim if move is :buy | :sell(_) { identical(@marsh, old @marsh) }

  // If she's on his bridge when the bell rings, he adds his greed, whichever way she's going.
  claim if move is :cross(:bridge(bridge)) and @marsh.time.hour() != (old @marsh).time.hour() {
    keeper = (old @marsh).troll(bridge)
    @marsh.troll(bridge).toll == min(keeper.toll + keeper.temper.greed, 99)
  }

  // A troll sees her just where and when she stands on one of his banks.
  claim if succeeds and move is :cross(_) {
    has_seen_her_go(old @marsh, @marsh, old @island, @island)
  } else {
    has_seen_nothing(old @marsh, @marsh)
  }

  // Each troll revises his toll once if the hour changes, and before he sees where she has gone.
  // Otherwise none does, so a posted toll holds until the hour changes.
  claim if @marsh.time.hour() == (old @marsh).time.hour() {
    none_revised((old @marsh).trolls, @marsh.trolls)
  } else {
    all_revised_once(old @marsh, @marsh)
  }

  // A troll's floor rises only at the end of an hour in which she paid him.
  claim every bridge: Bridge {
    was = (old @marsh).troll(bridge)
    @marsh.troll(bridge).floor <= was.floor
      or was.lesson == :she_paid
      or move == :cross(:bridge(bridge))
  }

  // --- Her money ---

  // Her purse changes by the move's price or pay, and each coin goes under the right heading. So
  // a crossing costs what was posted as she set out.
  claim if succeeds {
    spent = outlay(old self, move)
    @purse == old @purse + income(old self, move) - spent
      and @earned == old @earned + income(old self, move)
      and @spent_on_cheese == old @spent_on_cheese + (if move is :buy { spent } else { 0 })
      and @spent_on_timber == old @spent_on_timber + (if move is :repair(_) { spent } else { 0 })
  }

  // The troll whom she paid gets all of it, and no other troll gets any.
  claim every bridge: Bridge {
    paid = if move == :cross(:bridge(bridge)) { old @purse - @purse } else { 0 }
    @marsh.troll(bridge).from_peddler == (old @marsh).troll(bridge).from_peddler + paid
  }

  // The villagers pay as the hour ends, each to the troll whose bridge he crossed.
  claim if @marsh.time.hour() == (old @marsh).time.hour() {
    is_paid_for([], (old @marsh).trolls, @marsh.trolls)
  }

  claim if @marsh.time.hour() != (old @marsh).time.hour()
      and (old @marsh).traffic() returns traffic {
    is_paid_for(traffic.steps, (old @marsh).trolls, @marsh.trolls)
  }

  // She gets each wheel that she pays for, and gives up each that she's paid for.
  claim every cheese: Cheese {
    bought = if succeeds and move is :buy and cheese.dairy == @island { 1 } else { 0 }
    sold = if succeeds and move == :sell(cheese) { 1 } else { 0 }
    @wheels_of(cheese) == (old self).wheels_of(cheese) + bought - sold
  }

  // A sale takes a coin off that cheese's price, on that island and day. Nothing else moves a
  // price.
  claim every day: Size {
    every island: Island {
      every cheese: Cheese {
        was = (old @market).price(day, island, cheese)
        is_sold_here = succeeds and move == :sell(cheese) and island == @island
        @market.price(day, island, cheese)
          == if is_sold_here and day == @marsh.time.minutes / 600 { max(was - 1, 1) } else { was }
      }
    }
  }

  // --- Taking back ---

  // A trade is added to those that she can take back, and any other move makes them all final.
  claim if succeeds {
    if move is :buy | :sell(_) {
      is_one_trade_on(old self, self) and is_trading_in(self, move)
    } else {
      @trades.is_empty()
    }
  }

  // --- Moves, and winning ---

  // While the game lasts, she's refused just when the move isn't open to her or she can't pay. So
  // no troll turns away a peddler who has his toll, and none gives credit.
  claim if (old self).ending() is none {
    succeeds == (is_open(old self, move) and outlay(old self, move) <= old @purse)
  }

  // Every move is refused once the game is over, and one that's refused changes nothing.
  claim if fails { identical(self, old self) }
  claim if (old self).ending() is not none { fails }

  // A crossing takes her to its far bank, and each move takes the time that it should.
  claim if succeeds {
    @marsh.time.minutes == (old @marsh).time.minutes + duration(old self, move)
      and if move is :cross(crossing) {
        crossing.banks() == (old @island, @island) or crossing.banks() == (@island, old @island)
      } else {
        @island == old @island
      }
  }

  // Her timber raises the footbridge that she repairs, and no other. It stands for ten bells,
  // whatever she does meanwhile.
  claim every planks: Footbridge {
    bells = @marsh.time.minutes / 60 - (old @marsh).time.minutes / 60
    left = if succeeds and move == :repair(planks) {
      10
    } else {
      max((old @marsh).hours_left(planks) - bells, 0)
    }

    @marsh.hours_left(planks) == left and @marsh.is_standing(planks) == (left > 0)
  }

  // She wins at the time that she begins the winning move, however long it takes.
  claim if succeeds and @ending() == :boat { @last_earned_at == (old @marsh).time }

  // A game is under way from its first move until it ends.
  claim if succeeds { @is_under_way() == (@ending() is none) }

  if @is_over() { fail Refusal.game_over }
  match move {
    :cross(crossing) => @cross(crossing)
    :buy => @buy()
    :sell(cheese) => @sell(cheese)
    :repair(footbridge) => @repair(footbridge)
    :wait => @pass(@marsh.time.minutes_to_bell())
    :odd_job => @do_odd_job()
  }
}

// Makes the move as many times as the rules allow. All that it buys or sells is one trade.
pub fn Game.play_repeatedly(edit self, move: Move) {
  claim fails == ((old self).after(move) is none)
  claim if fails { identical(self, old self) }
  claim @after(move) is none
  claim if succeeds { @is_under_way() == (@ending() is none) }
  claim if succeeds and move is :buy | :sell(_) { is_one_trade_on(old self, self) }

  @play(move)
  count_with_this_trade = @trades.size
  loop {
    invariant if move is :buy | :sell(_) {
      is_one_trade_on(old self, self) and is_trading_in(self, move)
    }

    @play(move) catch _ { break }

    // Each wheel adds a record. Only the first is kept, since it has how things stood before them
    // all.
    @trades.truncate(count_with_this_trade)
  }
}

// Undoes her latest trade, and returns the cheese that it was in.
pub fn Game.take_back(edit self) -> Cheese {
  claim fails == ((old self).ending() is not none or (old @trades).is_empty())
  claim if fails { identical(self, old self) }

  // It never changes the clock, where she stands, or anything about a troll.
  claim identical(@marsh, old @marsh) and @island == old @island

  claim if succeeds { is_one_trade_on(self, old self) }

  // It can't end a game, or make one look as if it had never begun.
  claim if succeeds { @is_under_way() }

  if @is_over() { fail Refusal.game_over }
  was = @trades.pop() else fail Refusal.no_trade
  @pack = was.pack
  @purse = was.purse
  @earned = was.earned
  @last_earned_at = was.last_earned_at
  @spent_on_cheese = was.spent_on_cheese
  @market.rewind(@marsh.time.day(), @island, was.cheese, was.wheels_sold)
  was.cheese
}

// Returns the game after this move, or none if it's refused.
pub fn Game.after(take self, move: Move) -> Game? {
  @play(move) catch _ { return none }
  self
}

// Returns what keeps the peddler from taking this crossing now.
pub fn Game.obstacle(self, crossing: Crossing) -> Refusal? {
  if not crossing.touches(@island) { return :not_from_here }
  match crossing {
    :bridge(_) => @shortfall(@marsh.toll(crossing))
    :causeway(_) => none
    :ford(_) => if @marsh.time.is_low_water() { none } else { :high_water }
    :footbridge(footbridge) => {
      if not @marsh.is_standing(footbridge) { return :in_ruins }
      if @pack.size > footbridge_load { :too_heavy } else { none }
    }
  }
}

fn Game.shortfall(self, price: Size) -> Refusal? {
  if price > @purse { :too_dear(price) } else { none }
}

fn Game.cross(edit self, crossing: Crossing) {
  if @obstacle(crossing) is some(refusal) { fail refusal }
  bank = crossing.far_bank(@island) else panic("an open crossing starts here")
  @trades.clear()
  paid = @marsh.carry_peddler(crossing, @island, bank)
  spend(edit @purse, paid)
  @spent_on_tolls += paid
  @island = bank
}

fn Game.buy(edit self) {
  proved require not @is_over()

  cheese = made_on(@island) else fail Refusal.no_dairy
  if @pack.size >= pack_room { fail Refusal.pack_full }
  if @shortfall(cheese.cost) is some(refusal) { fail refusal }
  @begin_trade(cheese)
  spend(edit @purse, cheese.cost)
  @spent_on_cheese += cheese.cost
  @pack.push(cheese)
}

fn Game.sell(edit self, cheese: Cheese) {
  proved require not @is_over()

  at = @pack.find(cheese) else fail Refusal.none_to_sell(cheese)
  @begin_trade(cheese)
  _ = @pack.remove(at)
  @earn(@market.sell(@marsh.time.day(), @island, cheese))
}

fn Game.begin_trade(edit self, cheese: Cheese) {
  proved require not @is_over()

  @has_traded = true
  @trades.push(BeforeTrade {
    cheese,
    pack: @pack,
    purse: @purse,
    earned: @earned,
    last_earned_at: @last_earned_at,
    spent_on_cheese: @spent_on_cheese,
    wheels_sold: @market.wheels_sold(@marsh.time.day(), @island, cheese),
  })
}

fn Game.repair(edit self, footbridge: Footbridge) {
  if not Crossing.footbridge(footbridge).touches(@island) { fail Refusal.not_from_here }
  if @marsh.is_standing(footbridge) { fail Refusal.already_standing }
  if @shortfall(timber_price) is some(refusal) { fail refusal }
  @pass(repair_minutes)
  spend(edit @purse, timber_price)
  @spent_on_timber += timber_price
  @marsh.open(footbridge)
}

// She's paid in advance. `earn` notes the time, and a win counts for when she began the move, so a
// job in the last hour of a day wins on that day.
fn Game.do_odd_job(edit self) {
  @earn(odd_job_wage)
  @pass(60)
}

// Her trades are final once any time has passed.
fn Game.pass(edit self, minutes: Size) {
  @trades.clear()
  @marsh.pass(minutes)
}

// Overdrawing the purse would panic, and the claims on `play` only cover calls that return.
fn spend(edit purse: Size, coins: Size) {
  proved require coins <= purse

  purse -= coins
}

fn Game.earn(edit self, coins: Size) {
  @purse += coins
  @earned += coins
  @last_earned_at = @marsh.time
}

// What a move costs her.
spec fn outlay(game: Game, move: Move) -> Int {
  match move {
    :cross(:bridge(bridge)) => game.marsh.troll(bridge).toll
    :buy => Cheese.all.sum(cheese => if cheese.dairy == game.island { cheese.cost } else { 0 })
    :repair(_) => 15
    :cross(_) | :sell(_) | :wait | :odd_job => 0
  }
}

// What a move pays her.
spec fn income(game: Game, move: Move) -> Int {
  match move {
    :sell(cheese) => game.market.price(game.marsh.time.day(), game.island, cheese)
    :odd_job => 2
    :cross(_) | :buy | :repair(_) | :wait => 0
  }
}

spec fn duration(game: Game, move: Move) -> Int {
  match move {
    :buy | :sell(_) => 0
    :cross(:bridge(_)) => 20
    :cross(:ford(_) | :footbridge(_)) => 40
    :cross(:causeway(_)) | :repair(_) | :odd_job => 60
    :wait => 60 - game.marsh.time.minutes % 60
  }
}

// Whether she could make this move if money were no object.
spec fn is_open(game: Game, move: Move) -> Bool {
  match move {
    :cross(:bridge(bridge)) => is_bank(game.island, bridge.banks)
    :cross(:causeway(causeway)) => is_bank(game.island, causeway.banks)
    :cross(:ford(ford)) =>
      is_bank(game.island, ford.beside.banks) and game.marsh.time.is_low_water()
    :cross(:footbridge(planks)) => {
      is_bank(game.island, planks.beside.banks)
        and game.marsh.is_standing(planks)
        and game.pack.size <= 2
    }
    :buy => game.pack.size < 8 and any cheese: Cheese { cheese.dairy == game.island }
    :sell(cheese) => game.pack.has(cheese)
    :repair(planks) =>
      is_bank(game.island, planks.beside.banks) and not game.marsh.is_standing(planks)
    :wait | :odd_job => true
  }
}

// `later` has one more trade than `earlier`, and differs only in what that trade's record holds.
pub spec fn is_one_trade_on(earlier: Game, later: Game) -> Bool {
  (day, island) = (earlier.marsh.time.day(), earlier.island)
  later.trades.last() is some(was)
    and later.trades == earlier.trades + [was]
    and (was.pack, was.purse, was.earned) == (earlier.pack, earlier.purse, earlier.earned)
    and was.last_earned_at == earlier.last_earned_at
    and was.spent_on_cheese == earlier.spent_on_cheese
    and was.wheels_sold == earlier.market.wheels_sold(day, island, was.cheese)
    and later.market.differs_only_in(earlier.market, day, island, was.cheese)
    and identical(later.marsh, earlier.marsh)
    and later.island == island
    and later.spent_on_tolls == earlier.spent_on_tolls
    and later.spent_on_timber == earlier.spent_on_timber
}

// Her latest trade was in the cheese that this move buys or sells.
spec fn is_trading_in(game: Game, move: Move) -> Bool {
  game.trades.last() is some(was)
    and (move == :sell(was.cheese) or (move is :buy and was.cheese.dairy == game.island))
}

// The two are the same game, except that only one may know that she has ever traded.
pub spec fn is_as_it_was(was: Game, now: Game) -> Bool {
  identical(now, Game { ..was, market: now.market, has_traded: now.has_traded })
    and now.market.is_like(was.market)
}

// Two peddlers stand on the same island of the same marsh, with any purses, packs and markets. If
// both can make a move, the marshes that they leave are the same, down to each troll's thoughts.
pub fn trolls_are_blind_to_purse(take one: Game, take other: Game, move: Move) -> ProofOnly<Bool> {
  proved require identical(one.marsh, other.marsh) and one.island == other.island
  claim result

  one.play(move) catch _ { return proof_only(true) }
  other.play(move) catch _ { return proof_only(true) }
  proof_only(identical(one.marsh, other.marsh) and one.island == other.island)
}

// Whatever move she's making when the bell rings, a troll whom she isn't paying posts the toll that
// he would have if she'd sat and waited. Unless she starts or ends on one of his banks, he can't
// tell the two apart at all. A move that ends before the bell is as if she'd done nothing.
pub fn trolls_are_blind_to_plans(game: Game, move: Move, bridge: Bridge) -> ProofOnly<Bool> {
  proved require move != :cross(:bridge(bridge))
  claim if game.marsh.traffic() returns _ { result }

  var moved = copy game, idle = copy game
  moved.play(move) catch _ { return proof_only(true) }
  if moved.marsh.time.hour() != game.marsh.time.hour() {
    idle.play(:wait) catch _ { return proof_only(false) }
  }

  (one, other) = (moved.marsh.troll(bridge), idle.marsh.troll(bridge))
  proof_only(
    if is_bank(game.island, bridge.banks) or is_bank(moved.island, bridge.banks) {
      one.without_sightings() == other.without_sightings()
    } else {
      one == other
    }
  )
}
