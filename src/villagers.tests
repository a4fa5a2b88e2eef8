// Every toll is 1 but Grub's, and the fords are closed.
fn steps_past_grub(grubs_toll: Size, worth: Int) -> List<Crossing> {
  Errand { from: :curdle, to: :highmoot, worth }.steps(crossing => match crossing {
    :bridge(:grub) => grubs_toll
    :bridge(_) => 1
    :causeway(_) => 0
    else => none
  })
}

test "a villager pays a fair toll, goes round a steep one, or stays at home" {
  expect steps_past_grub(8, 10) == [:bridge(:grub)]
  expect steps_past_grub(11, 20) == [:causeway(:west), :bridge(:bodkin), :bridge(:ogden)]
  expect steps_past_grub(9, 10).is_empty()
}

test "a route leads to its island, and no crossing is a shortcut" (from: Island, costs: [u8; 32]) {
  routes =
    cheapest_routes(from, crossing => Size(costs[crossings.find(crossing) else panic("listed")]))
  expect routes.size == Island.all.size and routes[from].cost == 0
  for island, route in routes {
    var at = from, total = 0
    for step in route.steps {
      at = step.far_bank(at) else panic("the steps don't join up")
      total += costs[crossings.find(step) else panic("listed")]
    }

    expect at == island and total == route.cost
  }

  for at, crossing in crossings {
    (first, second) = crossing.banks()
    expect (routes[first].cost - routes[second].cost).abs() <= costs[at]
  }
}
