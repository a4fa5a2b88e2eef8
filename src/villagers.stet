// The other travelers. They shop around for the cheapest way, which is what makes the trolls
// rivals.
import random { Rng }
import ./delta { Bridge, Crossing, Footbridge, Island, crossings }

const errands_per_hour = 14

// A villager would pay a coin to save this long.
const minutes_per_coin = 10

// `worth` is the most that the trip may cost, in tolls and time together.
pub data Errand { from: Island, to: Island, worth: Int }
pub data Route { steps: List<Crossing> = [], cost: Int = 0 }

// All that the villagers know of the marsh.
pub data Roads { tolls: [Size; Bridge.all.size], is_standing: [Bool; Footbridge.all.size] }

// Every crossing that the villagers take in one hour, and the generator for the hour after.
pub data Traffic { steps: List<Crossing>, rng: Rng }

// Villagers won't get their feet wet.
fn Roads.toll(self, crossing: Crossing) -> Size? {
  match crossing {
    :bridge(bridge) => @tolls[Int(bridge)]
    :causeway(_) => 0
    :footbridge(footbridge) => if @is_standing[Int(footbridge)] { 0 } else { none }
    :ford(_) => none
  }
}

pub fn hour_of_errands(take rng: Rng, roads: Roads) -> Traffic {
  var steps = List<Crossing>()
  for _ in 0..errands_per_hour {
    steps.append(draw_errand(edit rng).steps(crossing => roads.toll(crossing)))
  }

  Traffic { steps, rng }
}

pub fn draw_errand(edit rng: Rng) -> Errand {
  from = Island.all[rng.below(Island.all.size)]
  to = Island.all[rng.below(Island.all.size)]
  Errand { from, to, worth: from.steps_to(to) * rng.between(4, 10) }
}

// Returns the crossings that the villager takes, which is none at all if the trip isn't worth it.
// `toll` returns none for a crossing that villagers don't use.
pub fn Errand.steps(self, toll: fn(Crossing) -> Size?) -> List<Crossing> {
  routes = cheapest_routes(@from, crossing => {
    (try toll(crossing)) + crossing.minutes() / minutes_per_coin
  })

  if routes.get(@to) is some(route) and route.cost <= @worth { route.steps } else { [] }
}

// Returns the cheapest route to each island that can be reached. `cost` returns none for a crossing
// that's closed.
pub fn cheapest_routes(from: Island, cost: fn(Crossing) -> Size?) -> Map<Island, Route> {
  var routes = Map.of_pairs([(from, Route {})]), settled = Set<Island>()
  loop {
    reached = routes.keys().filter(island => not settled.has(island))
    nearest = reached.min_by(island => routes[island].cost) else return routes
    settled.add(nearest)
    route = routes[nearest]
    for crossing in crossings {
      bank = crossing.far_bank(nearest) else continue
      total = route.cost + (cost(crossing) else continue)
      if routes.get(bank) is some(known) and known.cost <= total { continue }
      routes[bank] = Route { steps: route.steps + [crossing], cost: total }
    }
  }
}
