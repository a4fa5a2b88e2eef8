// Types into the built program, PROGRAM, on a terminal of its own, and checks what it draws.
// It pays one toll, is killed and restarted, and then waits out the ten days.
import exec
import ./sitting { Sitting }

fn main() {
  var first = Sitting.start()
  first.wait_for("You peddle cheese")
  first.press("\r", "Purse 40")
  first.press("\x1b[C", "Purse 37")

  var rival = Sitting.start()
  rival.wait_for("already running")
  if not exec.wait_for_end(rival.child) is :exited(1) { panic("a second copy didn't exit with 1") }

  _ = Exec.signal(first.child, :kill, false)
  _ = exec.wait_for_end(first.child)
  var second = Sitting.start()
  second.wait_for("Welcome back to marsh")
  second.press("w".repeat(100), "You are 1463 short of a boat.")
  second.press("l", "Played 1, won 0")
  second.type_keys("q")
  if second.finish().0 != 0 { panic("it didn't end cleanly") }
}
