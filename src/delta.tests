test "a crossing joins neighbors, and names its north or west bank first" {
  (first, second) = each(crossings).banks()
  expect first.steps_to(second) == 1 and first.direction_to(second) is :south | :east
}

test "there's a road between any two neighbors" {
  (from, to) = (each(Island.all), each(Island.all))
  if from.steps_to(to) == 1 {
    expect from.road(from.direction_to(to))?.far_bank(from) == to
  }
}

test "one key is enough for an island's fords, and one for its footbridges" {
  island = each(Island.all)
  expect crossings.count(crossing => crossing is :ford(_) and crossing.touches(island)) <= 1
  expect Footbridge.all.count(footbridge => Crossing.footbridge(footbridge).touches(island)) <= 1
}

expect Island.curdle.road(:east) == :bridge(:grub)
expect Island.curdle.road(:north) is none
expect Crossing.bridge(:grub).far_bank(:midden) is none
