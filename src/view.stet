// What the screen shows, and what each key does.
import extra/term_ui as ui
import extra/tui { Key }
import ./app { App }
import ./delta { Crossing, Direction }
import ./game { Game }

table arrow(direction: Direction) -> (Key, Str) {
  :north => (:up, "↑")
  :west  => (:left, "←")
  :east  => (:right, "→")
  :south => (:down, "↓")
}

// This runs again after every key, so the state may change only inside a handler.
pub fn show(edit state: App) {
  ui.label("You are on {state.game.island.title}")
  ways_out(state.game)
  ui.label(state.warning)

  for direction in Direction.all {
    if ui.is_pressed(arrow(direction).0) { state.cross(state.game.island.road(direction)) }
  }

  if ui.is_pressed(:char('q')) { ui.quit() }
}

fn ways_out(played: Game) {
  for direction in Direction.all {
    if played.island.road(direction) is some(road) { way_out(played, arrow(direction).1, road) }
  }
}

fn way_out(played: Game, key: Str, crossing: Crossing) {
  bank = crossing.far_bank(played.island) else panic("a way out starts here")
  name = match crossing {
    :bridge(bridge) => "{bridge.troll}'s bridge"
    :causeway(_) => "causeway"
  }

  ui.label("{key} {bank.title.pad_end(9)} {name}")
}
