// Simple players for the tests, who see only what the screen shows.
import random { Rng }
import ./delta { Crossing, Island, crossings }
import ./game { Game, Move, footbridge_load, pack_room, timber_price }
import ./market { Cheese, made_on }
import ./villagers { Route, cheapest_routes }

// With none of these, she takes the quickest bridges whatever they cost.
pub data Player { detours: Bool = false, wades: Bool = false, repairs: Bool = false }

pub const heedless = Player {}
pub const canny = Player { detours: true, wades: true, repairs: true }

const minutes_per_coin = 5
const toll_worth_a_war = 8

fn Player.cost(self, played: Game, crossing: Crossing) -> Size? {
  time = crossing.minutes() / minutes_per_coin
  match crossing {
    :bridge(_) => if @detours { time + played.marsh.toll(crossing) * 2 } else { time }
    :causeway(_) => time
    :ford(_) => if @wades and played.marsh.time.is_low_water() { time } else { none }
    :footbridge(footbridge) => {
      is_usable = played.marsh.is_standing(footbridge) and played.pack.size <= footbridge_load
      if is_usable { time } else { none }
    }
  }
}

fn Player.routes(self, played: Game, from: Island) -> Map<Island, Route> {
  cheapest_routes(from, crossing => @cost(played, crossing))
}

// What these wheels would fetch on an island, less the cost of getting there.
fn gain(
  played: Game,
  routes: Map<Island, Route>,
  island: Island,
  cheese: Cheese,
  wheels: Int,
) -> Int {
  first = played.market.price(played.marsh.time.day(), island, cheese)
  List.filled_by(wheels, sold => max(first - sold, 1)).sum() - routes[island].cost
}

fn Player.best_dairy(self, played: Game, routes: Map<Island, Route>) -> Island {
  best = Cheese.all.max_by(cheese => {
    wheels = min(pack_room, played.purse / cheese.cost)
    onward = @routes(played, cheese.dairy)
    gains = Island.all.map(island => gain(played, onward, island, cheese, wheels))
    (gains.max() else panic("there are islands")) - wheels * cheese.cost - routes[cheese.dairy].cost
  })

  (best else panic("there are cheeses")).dairy
}

pub fn Player.next_move(self, played: Game) -> Move {
  if made_on(played.island) is some(local) and played.pack.all(wheel => wheel == local) {
    if played.pack.size < pack_room and played.purse >= local.cost + 10 { return :buy }
  }

  routes = @routes(played, played.island)
  var goal = played.island
  if played.pack.first() is some(cheese) {
    best = Island.all.max_by(island => gain(played, routes, island, cheese, played.pack.size))
    goal = best else panic("there are islands")
    day = played.marsh.time.day()
    last_price = played.market.price(day, goal, cheese) - played.pack.size + 1
    is_good_here = played.market.price(day, played.island, cheese) > max(last_price, cheese.cost)
    if goal == played.island and made_on(goal) == cheese { return :odd_job }
    if goal == played.island or is_good_here { return :sell(cheese) }
  } else {
    goal = @best_dairy(played, routes)
  }

  if @repairs and played.purse >= 4 * timber_price and played.island.footbridge() is some(ruin) {
    is_steep = played.marsh.troll(ruin.beside).toll >= toll_worth_a_war
    if is_steep and not played.marsh.is_standing(ruin) { return :repair(ruin) }
  }

  step = routes[goal].steps.first() else return :odd_job
  if played.obstacle(step) is none { return :cross(step) }
  if played.pack.first() is some(cheese) { :sell(cheese) } else { :odd_job }
}

pub fn Player.play(self, seed: Int) -> Game {
  var played = Game.new(seed)
  while not played.is_over() { played.play(@next_move(played)) }
  played
}

// She trades well enough to stay in funds, but often wanders off or starts a price war.
pub fn rowdy_move(edit rng: Rng, played: Game) -> Move {
  if rng.chance(0.3) and played.island.footbridge() is some(planks) { return :repair(planks) }
  ways = crossings.filter(crossing => crossing.touches(played.island))
  if rng.chance(0.3) { :cross(ways[rng.below(ways.size)]) } else { canny.next_move(played) }
}
