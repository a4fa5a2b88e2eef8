// What the screen shows, and what each key does.
import extra/term_ui as ui
import extra/tui { Key }
import ./app { App }
import ./chart
import ./clock { Time, market_days }
import ./delta { Crossing, Direction }
import ./game { Game }
import ./market { Cheese }

table arrow(direction: Direction) -> (Key, Str) {
  :north => (:up, "↑")
  :west  => (:left, "←")
  :east  => (:right, "→")
  :south => (:down, "↓")
}

// The first key sells one wheel, and the second sells them all.
table selling_keys(cheese: Cheese) -> (Char, Char) {
  :curd       => ('c', 'C')
  :smoked     => ('s', 'S')
  :marsh_blue => ('m', 'M')
}

// This runs again after every key, so the state may change only inside a handler.
pub fn show(edit state: App) {
  time = state.game.marsh.time
  ui.label("Day {time.day() + 1} of {market_days}  {time.clock_face()}  {tide(time)}")
  ui.canvas(height: :fixed(chart.rows), (edit frame) => chart.draw(edit frame, state.game))
  ui.label("You are on {state.game.island.title}  Purse {state.game.purse}")
  ui.label("Pack {state.game.pack.size}")
  ways_out(state.game)
  ui.label(state.warning)

  for direction in Direction.all {
    if ui.is_pressed(arrow(direction).0) { state.cross(state.game.island.road(direction)) }
  }

  for cheese in Cheese.all {
    (one, all) = selling_keys(cheese)
    if ui.is_pressed(:char(one)) { state.play(:sell(cheese)) }
    if ui.is_pressed(:char(all)) { state.repeat(:sell(cheese)) }
  }

  if ui.is_pressed(:char('b')) { state.play(:buy) }
  if ui.is_pressed(:char('B')) { state.repeat(:buy) }
  if ui.is_pressed(:char('f')) { state.cross(state.game.island.ford()) }
  if ui.is_pressed(:char('p')) { state.cross(planks(state.game)) }
  if ui.is_pressed(:char('r')) { state.repair() }
  if ui.is_pressed(:char('w')) { state.play(:wait) }
  if ui.is_pressed(:char('o')) { state.play(:odd_job) }
  if ui.is_pressed(:char('q')) { ui.quit() }
}

fn tide(time: Time) -> Text {
  turn = time.turn_of_tide()
  day = if turn.day() > time.day() { " tomorrow" } else { "" }
  "Low water {if time.is_low_water() { "until" } else { "at" }} {turn.clock_face()}{day}"
}

fn ways_out(played: Game) {
  for direction in Direction.all {
    if played.island.road(direction) is some(road) { way_out(played, arrow(direction).1, road) }
  }

  if played.island.ford() is some(ford) { way_out(played, "f", ford) }
  if planks(played) is some(footbridge) { way_out(played, "p", footbridge) }
}

fn planks(played: Game) -> Crossing? { :footbridge(try played.island.footbridge()) }

fn way_out(played: Game, key: Str, crossing: Crossing) {
  bank = crossing.far_bank(played.island) else panic("a way out starts here")
  name = match crossing {
    :bridge(bridge) => "{bridge.troll}'s bridge"
    :causeway(_) => "causeway"
    :ford(_) => "ford"
    :footbridge(_) => "footbridge"
  }

  toll = played.marsh.toll(crossing)
  price = if toll == 0 { "free" } else { "toll {toll}" }
  ui.label("{key} {bank.title.pad_end(9)} {name.pad_end(15)} {crossing.minutes()} min  {price}")
}
