fn win(seed: Int, minutes: Size) -> Entry { Entry { seed, outcome: :boat(Time { minutes }) } }

const loss = Entry { seed: 1, outcome: :short(5) }

test "her best is her earliest win on that marsh, wherever it is in the log" {
  log = Logbook { entries: [win(1, 5000), win(2, 4000), win(1, 4980), loss, win(1, 5020)] }
  expect log.best(1) == Time { minutes: 4980 } and log.best(3) is none and log.wins() == 4
}

test "only a win that beats every older one on its marsh is a new best" {
  expect Logbook { entries: [win(1, 5000), win(2, 4000), loss, win(1, 4980)] }.has_new_best()
  expect not Logbook {}.has_new_best()
  expect not Logbook { entries: [win(2, 5020), loss, win(1, 5000)] }.has_new_best()
  expect not Logbook { entries: [win(1, 5000), win(1, 5000)] }.has_new_best()
  expect not Logbook { entries: [win(1, 4980), win(1, 5020), win(1, 5000)] }.has_new_best()
  expect not Logbook { entries: [win(1, 5000), win(1, 4980), loss] }.has_new_best()
}
