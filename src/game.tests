test "a crossing leads both ways, but only from its own banks" {
  var game = Game.new(1)
  game.play(:cross(:bridge(:grub)))
  expect game.island == :highmoot
  expect game.play(:cross(:bridge(:wort))) fails :not_from_here
  game.play(:cross(:bridge(:grub)))
  expect game.island == :curdle and game.marsh.time.clock_face() == "8:40"
}

test "a ford can be waded only at low water" {
  var game = Game.new(1)
  expect game.play(:cross(:ford(:north))) fails :high_water
  game.play(:wait)
  game.play(:cross(:ford(:north)))
  expect game.island == :highmoot and game.marsh.time.clock_face() == "9:40"
}

test "the game ends after ten days" {
  var game = Game.new(1)
  for _ in 0..100 { game.play(:wait) }
  expect game.is_over()
  expect game.play(:wait) fails :game_over
}

test "a toll goes from her purse to that troll's takings" {
  var game = Game.new(1)
  game.play(:cross(:bridge(:grub)))
  expect game.purse == 37 and game.spent_on_tolls == 3
  expect game.marsh.trolls.map(keeper => keeper.from_peddler) == [3, 0, 0, 0, 0, 0, 0, 0, 0]
}

test "a troll gives no credit, but odd jobs earn his toll" {
  var game = Game { ..Game.new(1), purse: 2, spent_on_tolls: 0 }
  expect game.play(:cross(:bridge(:grub))) fails :too_dear(3)
  game.play(:odd_job)
  expect game.purse == 4 and game.marsh.time.clock_face() == "9:00"
  game.play(:cross(:bridge(:grub)))
}

test "a footbridge is free once it's repaired, until it washes out a day later" {
  var game = Game.new(1)
  expect game.play(:repair(:north)) fails :not_from_here
  game.play(:cross(:bridge(:grub)))
  expect game.play(:cross(:footbridge(:north))) fails :in_ruins
  game.play(:repair(:north))
  expect game.play(:repair(:north)) fails :already_standing
  game.play(:cross(:footbridge(:north)))
  expect game.island == :mouldwarp and game.purse == 40 - 3 - 15

  for _ in 0..8 { game.play(:wait) }
  expect game.obstacle(:footbridge(:north)) is none
  game.play(:wait)
  expect game.obstacle(:footbridge(:north)) == :in_ruins
}
