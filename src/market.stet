// What cheese costs at the dairies, and what it fetches on each island.
import bytes { Bytes }
import random
import ./clock { market_days }
import ./delta { Island }

// `markup` is what a wheel gains for each step that it's carried from its dairy.
pub table Cheese | title: Str | dairy: Island | cost: Size | markup: Size {
  curd           | "curd"     | :curdle       | 3          | 2
  smoked         | "smoked"   | :smokeholm    | 6          | 2
  marbled        | "marbled"  | :mouldwarp    | 9          | 3
}

pub type Market {
  // Where each day's market is held.
  pub readonly calendar: List<Island>,
  // The wheels that she has sold, by day and place.
  sold: Map<(Size, Island, Cheese), Size> = Map(),
}

pub Market is Bytes

// The market visits every island that has no dairy, in an order that the seed chooses, and then
// starts round again.
pub fn Market.new(seed: Int) -> Market {
  var rng = random.stream(seed, 1), towns = Island.all.filter(island => made_on(island) is none)
  rng.shuffle(edit towns)
  Market { calendar: List.filled_by(market_days, day => towns[day % towns.size]) }
}

pub fn made_on(island: Island) -> Cheese? {
  try Cheese.all.first_where(cheese => cheese.dairy == island)
}

// Returns what the next wheel fetches. Each sale takes a coin off the price for the rest of the
// day.
pub fn Market.price(self, day: Size, island: Island, cheese: Cheese) -> Size {
  usual = cheese.cost + cheese.markup * island.steps_to(cheese.dairy)
  opening = if @calendar.get(day) == island { usual * 3 / 2 } else { usual }
  max(opening - @wheels_sold(day, island, cheese), 1)
}

pub fn Market.wheels_sold(self, day: Size, island: Island, cheese: Cheese) -> Size {
  @sold.get((day, island, cheese)) else 0
}

// Sells one wheel, and returns what it fetched.
pub fn Market.sell(edit self, day: Size, island: Island, cheese: Cheese) -> Size {
  price = @price(day, island, cheese)
  @sold.get_or_insert((day, island, cheese), 0) += 1
  price
}

// Forgets all but the first `wheels` sales of this cheese, on this day and island.
pub fn Market.rewind(edit self, day: Size, island: Island, cheese: Cheese, wheels: Size) {
  key = (day, island, cheese)
  if wheels == 0 { @sold.swap_remove(key) } else { @sold[key] = wheels }
}

// The two have the same calendar, and have seen the same sales.
pub spec fn Market.is_like(self, other: Market) -> Bool {
  @calendar == other.calendar and every key: (Size, Island, Cheese) {
    (@sold.get(key) else 0) == (other.sold.get(key) else 0)
  }
}

// The same, apart from the sales of this cheese on this day and island.
pub spec fn Market.differs_only_in(
  self,
  other: Market,
  day: Size,
  island: Island,
  cheese: Cheese,
) -> Bool {
  @calendar == other.calendar and every key: (Size, Island, Cheese) {
    key == (day, island, cheese) or (@sold.get(key) else 0) == (other.sold.get(key) else 0)
  }
}
