// What the chart draws, by itself and on the board.
import ./app { App }
import ./players { heedless }
import ./typing { screen_after, sign_on_chart, style_after, toll_on_chart, type_into, with_arrows }

fn drawn(played: Game) -> Text {
  var frame = Frame.new((columns, rows))
  draw(edit frame, played)
  frame.text()
}

test "the chart names every island and troll" {
  chart = drawn(Game.new(1))
  expect Island.all.all(island => chart.contains(island.title))
  expect Bridge.all.all(bridge => chart.contains(bridge.troll))
  expect ["curd", "smoked", "marbled"].all(cheese => chart.count(cheese) == 1)
    and chart.count("MARKET") == 1
    and chart.count("@ you") == 1
}

test "the chart follows the tide, a repair and the price war" {
  var played = Game.new(1)
  expect not drawn(played).contains("ooo") and not drawn(played).contains("┼┼┼")
  played.play(:cross(:bridge(:grub)))
  played.play(:repair(:north))
  played.play(:wait)
  expect drawn(played).contains("ooo") and drawn(played).contains("┼┼┼")
  expect drawn(played).lines()[1].contains("!{played.marsh.troll(:snag).toll} ═█ Mouldwarp")
}

test "every footbridge runs the way that it's drawn" {
  for crossing in crossings {
    expect crossing is not :footbridge(_) or runs_across(crossing)
  }
}

test "a sign shows the troll's toll, whatever else he has in mind" (keeper: Troll) {
  var frame = Frame.new((columns, rows))
  draw_sign(edit frame, ink, each(Bridge.all), keeper)
  expect frame.text().lines().any(line => line.trim() == "{trend(keeper)}{keeper.toll}")
}

test "a sign shows which way its toll went at the last bell" {
  var state = App.new(1), screen = type_into(edit state, "")
  for _ in 0..20 {
    next_screen = type_into(edit state, "w")
    for bridge in Bridge.all {
      (was, now) = (toll_on_chart(screen, bridge), toll_on_chart(next_screen, bridge))
      mark = if now > was { "▲" } else if now < was { "▼" } else { "" }
      expect sign_on_chart(next_screen, bridge) == "{mark}{now}"
    }

    screen = next_screen
  }
}

test "a sign's color tells a modest toll from a steep one, and from a price war" {
  (keys, bridge, sign, color) = each(
    ("^>w", Bridge.grub, "▲6", 215),
    ("^>w", Bridge.snag, "▲4", 187),
    ("^>wrw", Bridge.snag, "!3", 87),
  )

  expect sign_on_chart(screen_after(with_arrows(keys), seed: 2), bridge) == sign
  expect style_after(with_arrows(keys), sign, seed: 2).background == :numbered(u8(color))
}

test "the warning of a failed save hides nothing but water" {
  var state = App.new(1)
  while not state.game.is_over() {
    plain = type_into(edit state, "").lines()
    state.saving = :failed
    warned = type_into(edit state, "").lines()
    expect warned[5].contains("Not saved")
      and warned[..5] == plain[..5]
      and warned[6..] == plain[6..]
    expect warned[5].replace("Not saved", " ".repeat(9)).replace("~", " ")
      == plain[5].replace("~", " ")
    state.play(heedless.next_move(state.game))
  }
}
