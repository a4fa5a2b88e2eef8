// The game's balance: outwitting the trolls has to win it, and paying whatever they ask has to lose
// it.
import ./game { boat_price }
import ./players { Player, canny, heedless }

const seeds = 8

// A game that's lost counts as its full ten days.
fn total_minutes(player: Player) -> Int {
  List.filled_by(seeds, seed => player.play(seed).marsh.time.minutes).sum()
}

test "paying whatever the trolls ask doesn't earn half a boat" {
  played = heedless.play(each(0..seeds))
  expect played.ending() == :out_of_time and played.purse < boat_price / 2
}

test "outwitting the trolls earns the boat, though not in the first week" {
  played = canny.play(each(0..seeds))
  expect played.ending() == :boat and played.marsh.time.day() >= 7
}

test "wading and repairing each get her the boat sooner" {
  walking = total_minutes(Player { detours: true })
  expect total_minutes(Player { detours: true, wades: true }) < walking
  expect total_minutes(Player { detours: true, repairs: true }) < walking
}
