fn market_at(island: Island) -> Market { Market { calendar: [island, :eelpie] } }

test "cheese fetches more the further it's carried, and half as much again at the market" {
  expect market_at(:midden).price(0, :highmoot, :curd) == 5
  expect market_at(:midden).price(0, :smokeholm, :curd) == 11
  expect market_at(:midden).price(0, :midden, :curd) == 10
  expect market_at(:midden).price(1, :midden, :curd) == 7
}

test "each sale lowers the price there until the next day" {
  var stalls = market_at(:midden)
  expect List.filled_by(6, _ => stalls.sell(0, :highmoot, :curd)) == [5, 4, 3, 2, 1, 1]
  expect stalls.price(1, :highmoot, :curd) == 5 and stalls.price(0, :eelpie, :curd) == 5
}

test "selling a wheel back to its dairy never makes a profit" (seed: Int) {
  stalls = Market.new(seed)
  for cheese in Cheese.all {
    for day in 0..market_days {
      expect stalls.price(day, cheese.dairy, cheese) <= cheese.cost
    }
  }
}

test "the market moves every day" (seed: Int) {
  calendar = Market.new(seed).calendar
  expect calendar.size == 10
  for day in 1..10 { expect calendar[day] != calendar[day - 1] }
}
