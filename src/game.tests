test "a crossing leads both ways, but only from its own banks" {
  var game = Game.new()
  game.cross(:bridge(:grub))
  expect game.island == :highmoot
  expect game.cross(:bridge(:wort)) fails :not_from_here
  game.cross(:bridge(:grub))
  expect game.island == :curdle
}
