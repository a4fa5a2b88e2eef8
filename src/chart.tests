fn drawn(played: Game) -> Text {
  var frame = Frame.new((columns, rows))
  draw(edit frame, played)
  frame.text()
}

test "the chart names every island and troll" {
  chart = drawn(Game.new(1))
  expect Island.all.all(island => chart.contains(island.title))
  expect Bridge.all.all(bridge => chart.contains(bridge.troll))
  expect ["curd", "smoked", "marbled"].all(cheese => chart.count(cheese) == 1)
    and chart.count("MARKET") == 1
    and chart.count("@ you") == 1
}

test "the chart follows the tide, a repair and the price war" {
  var played = Game.new(1)
  expect not drawn(played).contains("ooo") and not drawn(played).contains("┼┼┼")
  played.play(:cross(:bridge(:grub)))
  played.play(:repair(:north))
  played.play(:wait)
  expect drawn(played).contains("ooo") and drawn(played).contains("┼┼┼")
  expect drawn(played).lines()[1].contains("!{played.marsh.troll(:snag).toll} ═█ Mouldwarp")
}

test "every footbridge runs the way that it's drawn" {
  for crossing in crossings {
    expect crossing is not :footbridge(_) or runs_across(crossing)
  }
}

test "a sign shows the troll's toll, whatever else he has in mind" (keeper: Troll) {
  var frame = Frame.new((columns, rows))
  draw_sign(edit frame, ink, each(Bridge.all), keeper)
  expect frame.text().lines().any(line => line.trim() == "{trend(keeper)}{keeper.toll}")
}
