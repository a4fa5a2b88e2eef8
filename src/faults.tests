// A kill, a power cut or a disk error strikes while the real main is saving.
import server/scenarios { power_loss, write_file }
import ./app { App }
import ./main
import ./sittings { press, save_file, sit_down }
import ./typing { log_lines, unwrapped }

// Marsh 1 with two hours to go. Playing that far through main would use up a test's budget, and
// leave some faults untried.
const late_save: List<u8> = save_after_waiting(98)

fn save_after_waiting(hours: Size) -> List<u8> {
  var state = App.new(1)
  for _ in 0..hours { state.play(:wait) }
  state.to_saved().encode()
}

// Returns the top line of the board and the log, as the next sitting finds them.
fn what_is_saved() -> List<Text> {
  sitting = sit_down()
  status = unwrapped(press(sitting, "\r").lines()[0])
  [status] + log_lines(press(sitting, "l"))
}

// Has a kill, a power cut or a disk error strike during one of these steps.
fn check_faults_in_step(at: Size) {
  fresh = "Day 1 of 10 8:00 Low water at 9:00 Purse 40 Boat 1500"
  bought = fresh.replace("40", "37")
  (lost, given_up) = ("Marsh 1: 1463 short", "Marsh 1: gave up on day 1")
  last_hour = "Day 10 of 10 17:00 No more low water Purse 40 Boat 1500"

  // Each step's keys and what they show. It leads from one of the states to the next.
  steps = [
    ("b", "Purse 37"),
    ("w", "1463 short"),
    ("ab", "Purse 37"),
    ("u", "Taken back"),
    ("b", "Purse 37"),
    ("ay", "Purse 40"),
  ]
  states: List<List<Text>> = [
    [last_hour, "Played 0, won 0", "No games yet."],
    [last_hour.replace("40", "37"), "Played 0, won 0", "No games yet."],
    [fresh, "Played 1, won 0", lost],
    [bought, "Played 1, won 0", lost],
    [fresh, "Played 1, won 0", lost],
    [bought, "Played 1, won 0", lost],
    [fresh, "Played 2, won 0", given_up, lost],
  ]

  scenarios.run(main.main, autostart: false, () => {
    write_file(save_file, late_save)
    sitting = sit_down("--seed 1")
    _ = press(sitting, "w")
    for (earlier_keys, _) in steps[..at] { _ = press(sitting, earlier_keys) }
    (keys, shows) = steps[at]
    shown = simulate(() => press(sitting, keys))
    is_shown_as_saved = shown.contains(shows) and not shown.contains("Not saved")

    power_loss()
    found = what_is_saved()
    expect found == states[at + 1] or (found == states[at] and not is_shown_as_saved)
  })
}

test "whenever a kill, a power cut or a disk error comes, no game is lost or logged twice"
    with scenarios {
  set_time_limit(120s)
  check_faults_in_step(each(0..6))
}
