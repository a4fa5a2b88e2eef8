// A Session runs the view with no terminal.

const up = "\x1b[A"
const right = "\x1b[C"

// Returns the text on the screen after these keys are typed.
fn screen_after(keys: Str) -> Text {
  var state = App.new(1), session = ui.Session.new((80, 24))
  session.send_keys(keys)
  frame = session.render((edit provider) => with ui.View = edit provider { show(edit state) })
  frame.text()
}

test "the screen lists the ways off the island" {
  expect screen_after("").contains("→ Highmoot  Grub's bridge")
  expect screen_after("").contains("↓ Eelpie    causeway")
}

test "an arrow takes the road in its direction" {
  expect screen_after(right).contains("You are on Highmoot")
  expect screen_after(up).contains("There's no such crossing here.")
}

test "w waits for the tide, and f wades the ford" {
  expect screen_after("f").contains("The ford is too deep until low water.")
  expect screen_after("").contains("Day 1 of 10  8:00  Low water at 9:00")
  expect screen_after("w").contains("Low water until 13:00")
  expect screen_after("wf").contains("You are on Highmoot")
  expect screen_after("wwwww").contains("Low water at 10:00 tomorrow")
}

test "the toll on the screen comes out of the purse" {
  expect screen_after("").contains("20 min  toll 3") and screen_after("").contains("Purse 40")
  expect screen_after(right).contains("Purse 37")
  expect screen_after("o").contains("Purse 42")
}

test "r repairs a footbridge, and p takes its planks" {
  expect screen_after("r").contains("There's no such crossing here.")
  expect screen_after("{right}p").contains("The footbridge is in ruins.")
  expect screen_after("{right}rp").contains("You are on Mouldwarp")
}

test "a small letter trades one wheel, and a capital trades all that it can" {
  expect screen_after("b").contains("Pack 1") and screen_after("B").contains("Pack 8")
  expect screen_after("Bc").contains("Pack 7") and screen_after("BC").contains("Pack 0")
  expect not screen_after("B").contains("full")
    and screen_after("BB").contains("Your pack is full.")
  expect screen_after("M").contains("You have no marsh blue to sell.")
}
