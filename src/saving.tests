// When the game is saved, and what the board and q do while saves fail.
import server/scenarios { HostProcess, set_disk_fault }
import ./app { App }
import ./main
import ./sittings { first_board, press, quit, screen, sit_down }
import ./typing { left, log_lines, run_view }

test "each move, taking back and game given up is saved once, and no other key saves" {
  (keys, saves) = each(
    ("\r?tll{left}cna", 0),
    ("B", 1),
    ("wocan", 2),
    ("bay", 2),
    ("baya", 2),
    ("u", 0),
    ("Buu", 2),
    ("bwu", 2),
  )

  var state = App.new(1)
  expect run_view(edit state, keys, can_save: each(true, false)).tries_at_saving == saves
}

test "q quits at once, unless something can't be saved" {
  can_save = each(true, false)
  (keys, quits_unsaved) = each(
    ("q", true),
    ("wq", false),
    ("wqn", false),
    ("wqy", true),
    ("wqny", false),
    ("waq", false),
    ("waqy", true),
    ("wayq", false),
  )

  var state = App.new(1)
  expect run_view(edit state, keys, can_save: can_save).has_quit == (can_save or quits_unsaved)
}

// Plays to 8:20, and then to 9:00 on a disk that's full.
fn fail_to_save() -> HostProcess {
  sitting = first_board()
  expect not press(sitting, ">").contains("Not saved")
  set_disk_fault(:full)
  board = press(sitting, "w")
  expect board.starts_with("Day 1 of 10  9:00") and board.contains("Not saved")
  sitting
}

test "quitting without saving leaves the last good save" with scenarios {
  scenarios.run(main.main, autostart: false, () => {
    sitting = fail_to_save()
    expect press(sitting, each("q", "aq")).contains("Quit without saving?")
    quit(sitting, "y")
    expect screen(sit_down()).starts_with("Day 1 of 10  8:20")
  })
}

test "once saves work again, the next move or q catches up" with scenarios {
  scenarios.run(main.main, autostart: false, () => {
    sitting = fail_to_save()
    expect press(sitting, "qn").contains("Not saved")
    set_disk_fault(:ok)
    plays_on = each(true, false)
    if plays_on { expect not press(sitting, "w").contains("Not saved") }
    quit(sitting)
    expect screen(sit_down()).starts_with("Day 1 of 10  {if plays_on { 10 } else { 9 }}:00")
  })
}

test "games that ended while saves failed are logged by the save that works" with scenarios {
  scenarios.run(main.main, autostart: false, () => {
    sitting = fail_to_save()
    for keys in ["w".repeat(99), "a", "bay"] { expect press(sitting, keys).contains("Not saved") }
    set_disk_fault(:ok)
    quit(sitting, each("q", "bq"))
    expect log_lines(press(sit_down(), "l"))
      == ["Played 2, won 0", "Marsh 1: gave up on day 1", "Marsh 1: 1463 short"]
  })
}
