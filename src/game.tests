test "a crossing leads both ways, but only from its own banks" {
  var game = Game.new()
  game.play(:cross(:bridge(:grub)))
  expect game.island == :highmoot
  expect game.play(:cross(:bridge(:wort))) fails :not_from_here
  game.play(:cross(:bridge(:grub)))
  expect game.island == :curdle and game.time.clock_face() == "8:40"
}

test "a ford can be waded only at low water" {
  var game = Game.new()
  expect game.play(:cross(:ford(:north))) fails :high_water
  game.play(:wait)
  game.play(:cross(:ford(:north)))
  expect game.island == :highmoot and game.time.clock_face() == "9:40"
}

test "the game ends after ten days" {
  var game = Game.new()
  for _ in 0..100 { game.play(:wait) }
  expect game.is_over()
  expect game.play(:wait) fails :game_over
}
