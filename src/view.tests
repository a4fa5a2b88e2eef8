// How the screen is laid out in a window.
import ./typing { right, screen_after, type_into }

test "a small window asks for more room, and takes no moves that she can't see" {
  var state = App.new(1)
  expect type_into(edit state, right, each((79, 24), (80, 23))).contains("Enlarge")
  expect state.game.island == :curdle
}

test "a large window shows the same board" {
  expect screen_after("", (121, 41)).words().list() == screen_after("").words().list()
}

test "the keys are on the last row whenever the news leaves it free" {
  screen = screen_after(each("", "{right}w", "{right}r" + "w".repeat(10)))
  expect screen.lines()[23].starts_with("arrows cross")
}
