// Arrows whose bytes arrive in pieces, as they can on a slow connection.
import server/scenarios { HostProcess, wait }
import ./app { App }
import ./main
import ./sittings { check_shows, first_board, press, sit_down }
import ./typing { type_into }

fn send_slowly(sitting: HostProcess, pieces: Str) {
  for piece in pieces.words() {
    sitting.type_text(piece)
    wait(200ms)
  }
}

test "a slow → sells nothing, and the next C does" with scenarios {
  scenarios.run(main.main, autostart: false, () => {
    sitting = first_board()
    _ = press(sitting, "B>")
    send_slowly(sitting, each("\x1b [C", "\x1b[ C", "\x1b [ C").replace("[", each("[", "O")))
    check_shows(sitting, "", ["← Curdle", "8:20", "Purse 13", "Pack 8/8 8 0 0"])
    check_shows(sitting, "C", ["Purse 31"])
  })
}

test "a slow ↓ buys nothing" with scenarios {
  scenarios.run(main.main, autostart: false, () => {
    sitting = first_board()
    send_slowly(sitting, "\x1b [B")
    check_shows(sitting, "", ["Purse 40", "Pack 0/8 0 0 0"])
  })
}

test "a capital still counts after Esc alone, or after a whole arrow" with scenarios {
  scenarios.run(main.main, autostart: false, () => {
    sitting = sit_down("--seed 1")
    send_slowly(sitting, "\x1b B")
    check_shows(sitting, "", ["Purse 16", "Pack 8/8 8 0 0"])
    check_shows(sitting, "\x1b[CC", ["← Curdle", "8:20", "Purse 31"])
  })
}

// Sends each piece to one game, and all but the last letters of arrows to its twin. There an x,
// which does nothing, keeps each piece from being taken for part of the next.
fn check_pieces(opening: Str, pieces: [Str]) {
  var state = App.new(1), sent = ""
  _ = type_into(edit state, opening)
  var twin = copy state
  for piece in pieces {
    ends_arrow =
      piece is "A" | "B" | "C" | "D" and (sent.ends_with("\x1b[") or sent.ends_with("\x1bO"))
    if not ends_arrow { _ = type_into(edit twin, piece) }
    expect type_into(edit state, piece) == type_into(edit twin, "x")
    sent.add(piece)
  }
}

// Each leaves her able to buy and to sell: on the board, or behind a page or a question.
const openings: [Str] = ["bb", "bb?", "bbl", "bba"]

const some_keys: [Str] = ["\x1b", "[", "O", "\x1b[", "\x1bO", "B", "C", "c", "\x1b[C"]

test "of any three pieces, just the last letter of an arrow does nothing" {
  check_pieces(each(openings), [each(some_keys), each(some_keys), each(some_keys)])
}

test "in any long run of pieces, just the last letter of an arrow does nothing" (
  choices: [u8; 60],
) {
  keys = some_keys + ["A", "D", "b", "u", "l", "a", "\r", "\x1bOD", "\x1b[D"]
  check_pieces("bb", choices.map(choice => keys[choice % keys.size]))
}
