fn Marsh.tolls(self) -> List<Int> { @trolls.map(keeper => Int(keeper.toll)) }

test "the toll holds until the bell, however often she crosses" {
  var world = Marsh.new(1)
  expect world.carry_peddler(:bridge(:grub), :curdle, :highmoot) == 3
  expect world.carry_peddler(:bridge(:grub), :highmoot, :curdle) == 3
  expect world.tolls() == Marsh.new(1).tolls()
  expect world.carry_peddler(:bridge(:grub), :curdle, :highmoot) == 3
  expect world.troll(:grub).toll == 3 + world.troll(:grub).temper.greed
}

test "going round three sides of a square fools the troll on the fourth" {
  var world = Marsh.new(1)
  _ = world.carry_peddler(:causeway(:west), :curdle, :eelpie)
  _ = world.carry_peddler(:bridge(:bodkin), :eelpie, :midden)
  _ = world.carry_peddler(:bridge(:ogden), :midden, :highmoot)
  world.pass(20)
  expect world.troll(:grub).reason == :she_went_far_round
  expect world.troll(:bodkin).reason == :she_paid and world.troll(:ogden).reason == :she_paid
}

test "a troll doesn't see what she does on other islands" {
  var visited = Marsh.new(1), quiet = Marsh.new(1)
  _ = visited.carry_peddler(:bridge(:grub), :curdle, :highmoot)
  visited.pass(40)
  quiet.pass(60)
  expect visited.troll(:wort) == quiet.troll(:wort)
}

test "a troll isn't fooled until she turns up on his far bank" {
  var world = Marsh.new(1)
  world.pass(100)
  _ = world.carry_peddler(:ford(:north), :curdle, :highmoot)
  expect world.time.clock_face() == "10:20" and world.troll(:grub).reason != :she_slipped_by
  world.pass(40)
  expect world.troll(:grub).reason == :she_slipped_by
}

test "only the trolls at the two ends of a causeway see her take it" {
  var world = Marsh.new(1)
  _ = world.carry_peddler(:causeway(:east), :heronry, :smokeholm)
  witnesses = Bridge.all.filter(bridge => world.troll(bridge).last_sighting is not none)
  expect witnesses == [:nettle, :murk, :wort]
}

test "every marsh has three trolls of each temper" (seed: Int) {
  expect Temper.all.all(temper => Marsh.new(seed).trolls.count(it => it.temper == temper) == 3)
}

test "left alone, every troll makes a living, and rivalry keeps the tolls modest" {
  var world = Marsh.new(each(0..5))
  for _ in 0..100 {
    world.pass(60)
    expect world.tolls().all(toll => toll <= 9)
  }

  expect world.trolls.all(keeper => keeper.from_villagers > 100 and keeper.from_peddler == 0)
  expect world.trolls.sum(keeper => keeper.takings()) == world.paid_by_villagers
}

test "all game long, a troll's trade is slow just when his takings show that it is" {
  var world = Marsh.new(each(1..=20)), hour_before = [0; bridge_count]
  for _ in 0..100 {
    totals = world.trolls.map(keeper => keeper.takings())
    world.pass(60)
    for at, keeper in world.trolls {
      taken = keeper.takings() - totals[at]
      is_slow = taken == 0 or F64(taken) < F64(hour_before[at]) / 2.0
      expect (keeper.reason is :slow_trade | :holding_out) == is_slow
      hour_before[at] = taken
    }
  }
}

test "a footbridge starts a price war that spreads to the trolls in sight" {
  var peace = Marsh.new(each(0..5))
  for _ in 0..12 {
    _ = peace.carry_peddler(:bridge(:murk), :midden, :heronry)
    _ = peace.carry_peddler(:bridge(:murk), :heronry, :midden)
  }

  var war = copy peace
  war.open(:west)
  war.pass(8 * 60)
  peace.pass(8 * 60)
  expect war.troll(:bodkin).toll == 1 and war.troll(:bodkin).reason == :free_bridge
  expect war.troll(:murk).toll <= peace.troll(:murk).toll - 3
}
