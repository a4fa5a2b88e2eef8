const dear_rivals = Signs { lowest_toll: 20 }

// A troll whom the peddler has taught to ask for `toll`.
fn asking(toll: Toll) -> Troll { Troll { temper: :shrewd, toll, floor: toll } }

// Returns his next toll, after she takes this long to get from one of his banks to the other.
fn toll_after_going_round(minutes: Size, toll: Toll = 12) -> Toll {
  var keeper = asking(toll)
  keeper.see_peddler(:curdle, Time {})
  keeper.see_peddler(:highmoot, Time { minutes })
  keeper.revise(dear_rivals)
  keeper.toll
}

test "a troll raises his toll by his greed when she pays it" {
  (temper, expected) = each((Temper.mild, 4), (Temper.shrewd, 5), (Temper.greedy, 6))
  var keeper = Troll.new(temper)
  keeper.see_peddler(:curdle, Time {})
  expect keeper.collect(:peddler) == 3
  keeper.see_peddler(:highmoot, Time { minutes: 20 })
  keeper.revise(dear_rivals)
  expect keeper.toll == expected and keeper.reason == :she_paid
}

test "a long detour fools a troll more than a short one, if he remembers her setting out" {
  expect toll_after_going_round(40) == 8
  expect toll_after_going_round(60) == 6 and toll_after_going_round(180) == 6
  expect toll_after_going_round(200) == 12
}

test "a toll that's cut to two thirds or to half is rounded down" {
  expect toll_after_going_round(40, toll: 7) == 4 and toll_after_going_round(60, toll: 7) == 3
}

test "of two detours in an hour the deeper cut counts, and paying after them wipes out both" {
  (first, second, expected) = each((60, 40, 6), (40, 60, 6), (40, 40, 8))
  var keeper = asking(12)
  keeper.see_peddler(:curdle, Time {})
  keeper.see_peddler(:highmoot, Time { minutes: first })
  keeper.see_peddler(:curdle, Time { minutes: first + second })
  expect keeper.revised(dear_rivals).toll == expected
  _ = keeper.collect(:peddler)
  expect keeper.revised(dear_rivals).toll == 14
}

test "beside a free bridge, a dodge counts unless the troll would post less without it" {
  (toll, expected, is_at_war) =
    each((12, 8, false), (4, 2, false), (3, 1, true), (2, 1, false), (1, 1, false))
  var keeper = asking(toll)
  keeper.see_peddler(:highmoot, Time {})
  keeper.see_peddler(:mouldwarp, Time { minutes: 40 })
  keeper.revise(Signs { lowest_toll: 20, is_beside_free_bridge: true })
  expect keeper.toll == expected and keeper.is_at_war() == is_at_war
}

test "standing on a troll's bank teaches him nothing" {
  var keeper = asking(12)
  keeper.see_peddler(:curdle, Time {})
  keeper.see_peddler(:curdle, Time { minutes: 60 })
  keeper.revise(dear_rivals)
  expect keeper.toll == 12 and keeper.reason == :holding_out
}

test "paying before the bell gives the bluff away" {
  var keeper = asking(12)
  keeper.see_peddler(:curdle, Time {})
  keeper.see_peddler(:highmoot, Time { minutes: 40 })
  _ = keeper.collect(:peddler)
  keeper.revise(dear_rivals)
  expect keeper.toll == 14
}

test "while she stays away, a troll gives up a coin every four hours" {
  var keeper = asking(12)
  for _ in 0..8 { keeper.revise(dear_rivals) }
  expect keeper.toll == 10
}

test "growing takings raise a troll's toll, unless a rival is much cheaper" {
  (lowest_toll, expected) = each((2, 4), (1, 3))
  var keeper = Troll.new(:mild)
  _ = keeper.collect(:villager)
  keeper.revise(Signs { lowest_toll })
  expect keeper.toll == expected
}

test "a troll's trade is slow when he takes nothing, or less than exactly half of the hour before" {
  (takings_last_hour, takings_this_hour, is_slow) =
    each((9, 4, true), (5, 2, true), (25, 12, true), (0, 0, true), (8, 4, false), (15, 8, false))

  var keeper = Troll { temper: :mild, toll: 4, takings_last_hour, takings_this_hour }
  keeper.revise(dear_rivals)
  expect (keeper.reason, keeper.toll) == if is_slow { (:slow_trade, 3) } else { (:steady, 4) }
}

test "a toll stays on the sign's two digits" {
  var dearest = asking(99), cheapest = asking(1)
  _ = dearest.collect(:peddler)
  dearest.revise(dear_rivals)
  cheapest.see_peddler(:curdle, Time {})
  cheapest.see_peddler(:highmoot, Time { minutes: 60 })
  cheapest.revise(dear_rivals)
  expect dearest.toll == 99 and cheapest.toll == 1
}

test "a troll beside a free bridge cuts his toll every hour, whatever his floor" {
  var keeper = asking(12)
  for _ in 0..3 {
    keeper.revise(Signs { lowest_toll: 20, is_beside_free_bridge: true })
  }

  expect keeper.toll == 6 and keeper.floor == 6 and keeper.is_at_war()
}

test "a troll joins a price war if his trade is slow and the cut is deep" {
  (cut_price, has_trade, joins) = each((9, false, true), (10, false, false), (9, true, false))
  var keeper = asking(12)
  if has_trade { _ = keeper.collect(:villager) }
  keeper.revise(Signs { lowest_toll: cut_price, lowest_cut_price: cut_price })
  expect keeper.is_at_war() == joins and keeper.toll == if joins { 11 } else { 12 }
}

// An hour in which she doesn't pay him. She may go round him, and take that many minutes.
data UnpaidHour { detour: u8?, has_villager: Bool, signs: Signs }

test "whatever she does but pay, a troll's floor wears down every fourth hour" (
  toll: Toll,
  hours: [UnpaidHour; 12],
) {
  var keeper = asking(toll)
  _ = keeper.collect(:peddler)
  keeper.revise(dear_rivals)
  for at, hour in hours {
    worn = max(keeper.floor - (if at % 4 == 3 { 1 } else { 0 }), 1)
    if hour.detour is some(minutes) {
      keeper.last_sighting = Sighting { bank: :curdle, time: Time {} }
      keeper.see_peddler(:highmoot, Time { minutes })
    }

    if hour.has_villager { _ = keeper.collect(:villager) }
    keeper.revise(hour.signs)
    expect keeper.floor == min(worn, keeper.toll)
  }
}
