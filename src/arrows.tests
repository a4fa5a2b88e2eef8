// Arrows whose bytes arrive in pieces, as they can on a slow connection.
import server/scenarios { HostProcess, wait }
import ./main
import ./sittings { check_shows, press, sit_down }

fn send_slowly(sitting: HostProcess, pieces: Str) {
  for piece in pieces.words() {
    sitting.type_text(piece)
    wait(200ms)
  }
}

test "a slow → sells nothing, and the next C does" with scenarios {
  scenarios.run(main.main, autostart: false, () => {
    sitting = sit_down("--seed 1")
    _ = press(sitting, "\rB>")
    send_slowly(sitting, each("\x1b [C", "\x1b[ C", "\x1b [ C").replace("[", each("[", "O")))
    check_shows(sitting, "", ["← Curdle", "8:20", "Purse 13", "Pack 8/8 8 0 0"])
    check_shows(sitting, "C", ["Purse 31"])
  })
}

test "a slow ↓ buys nothing" with scenarios {
  scenarios.run(main.main, autostart: false, () => {
    sitting = sit_down("--seed 1")
    _ = press(sitting, "\r")
    send_slowly(sitting, "\x1b [B")
    check_shows(sitting, "", ["Purse 40", "Pack 0/8 0 0 0"])
  })
}

test "a capital still counts after Esc alone, or after a whole arrow" with scenarios {
  scenarios.run(main.main, autostart: false, () => {
    sitting = sit_down("--seed 1")
    send_slowly(sitting, "\x1b B")
    check_shows(sitting, "", ["Purse 16", "Pack 8/8 8 0 0"])
    check_shows(sitting, "\x1b[CC", ["← Curdle", "8:20", "Purse 31"])
  })
}
