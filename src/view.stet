// How the screen is laid out, and what each key does.
import extra/term_ui as ui
import extra/tui { Key, Run, Style }
import ./app { App, random_seed }
import ./chart
import ./delta { Direction }
import ./market { Cheese }
import ./pages
import ./panels
import ./saved { Store }

const screen_columns = 80
const screen_rows = 24

table arrow_key(direction: Direction) -> Key {
  :north => :up
  :west  => :left
  :east  => :right
  :south => :down
}

// The first key sells one wheel, and the second sells them all.
table selling_keys(cheese: Cheese) -> (Char, Char) {
  :curd    => ('c', 'C')
  :smoked  => ('s', 'S')
  :marbled => ('m', 'M')
}

// This runs again after every key, so the state may change only inside a handler.
pub fn show(edit state: App, edit store: any Store) {
  // The letter that ends a slow arrow does nothing, or it might buy or sell.
  ui.intercept_keys(event => {
    state.arrow = state.arrow.after(event)
    state.arrow == :whole
  })

  ui.with_size((columns, rows) => {
    if columns < screen_columns or rows < screen_rows {
      ui.text(
        "The marsh needs a window of {screen_columns} by {screen_rows}. Enlarge this one, or press q to quit."
      )
    } else {
      margins = ((columns - screen_columns) / 2, (rows - screen_rows) / 2)
      ui.column(height: :fill, padding: margins, () => current_page(edit state))
      if state.question is some(:give_up(next_seed)) {
        give_up_dialog(edit state, next_seed, edit store)
      }
    }
  })

  if ui.is_pressed(:char('q')) { quit_if_saved(edit state, edit store) }
  if state.question == :quit_unsaved { quit_dialog(edit state) }

  // Only a handler makes a save due, so this runs once for each change, before it's painted.
  if state.saving == :due { state.save(edit store) }
}

fn current_page(edit state: App) {
  match state.page {
    :help => pages.help()
    :takings => pages.takings(state.game)
    :log => pages.past_games(state.log)
    :board => {
      if state.game.ending() is some(how) {
        pages.ending(state.game, how, state.seed, state.log, is_unsaved: state.saving == :failed)
      } else {
        board(state)
        handle_moves(edit state)
      }

      if ui.is_pressed(:char('n')) { state.ask_to_start(random_seed()) }
      if ui.is_pressed(:char('a')) { state.ask_to_start(state.seed) }
    }
  }

  if ui.is_pressed(:char('?')) { state.toggle(:help) }
  if ui.is_pressed(:char('t')) { state.toggle(:takings) }
  if ui.is_pressed(:char('l')) { state.toggle(:log) }
  if ui.is_pressed(:enter) or ui.is_pressed(:escape) { state.page = :board }
}

fn quit_if_saved(edit state: App, edit store: any Store) {
  state.make_sure_saved(edit store)
  if state.saving == :done { ui.quit() } else { state.question = :quit_unsaved }
}

fn give_up_dialog(edit state: App, next_seed: Int, edit store: any Store) {
  title = "Give up marsh {state.seed} on day {state.game.marsh.time.day() + 1}?"
  ui.dialog("give up", title, () => {
    if ui.is_pressed(:char('y'), help: "give up") { state.start(next_seed) }
    handle_no(edit state)
    if ui.is_pressed(:char('q'), help: "quit") { quit_if_saved(edit state, edit store) }
    ui.key_help()
  })
}

fn quit_dialog(edit state: App) {
  ui.dialog("quit", "Quit without saving?", () => {
    if ui.is_pressed(:char('y'), help: "quit") { ui.quit() }
    handle_no(edit state)
    ui.key_help()
  })
}

fn handle_no(edit state: App) {
  if ui.is_pressed(:char('n'), help: "play on") or ui.is_pressed(:escape) { state.question = none }
}

fn board(state: App) {
  panels.status(state.game)
  ui.row(height: :fixed(chart.rows), gap: 2, () => {
    ui.canvas(width: :fixed(chart.columns), (edit frame) => {
      chart.draw(edit frame, state.game)
      if state.saving == :failed { chart.draw_not_saved(edit frame) }
    })

    ui.column(width: :fill, () => panels.prices(state.game))
  })

  panels.ways_out(state.game)
  ui.styled_text([
    Run {
      text: "{state.message} ",
      style: Style { color: if state.is_refusal { :red } else { :green } },
    },
    Run { text: state.marsh_news, style: Style { color: :cyan } },
  ])

  // The keys get what room is left, since a busy hour's news can need the last row.
  ui.with_size((_, rows) => if rows > 0 {
    ui.spacer()
    ui.label(
      "arrows cross  b/B buy  c/s/m sell  w wait  o odd job  t trolls  ? help  q quit",
      style: panels.muted,
    )
  })
}

fn handle_moves(edit state: App) {
  for direction in Direction.all {
    if ui.is_pressed(arrow_key(direction)) { state.cross(state.game.island.road(direction)) }
  }

  for cheese in Cheese.all {
    (one, all) = selling_keys(cheese)
    if ui.is_pressed(:char(one)) { state.play(:sell(cheese)) }
    if ui.is_pressed(:char(all)) { state.play(:sell(cheese), repeats: true) }
  }

  if ui.is_pressed(:char('b')) { state.play(:buy) }
  if ui.is_pressed(:char('B')) { state.play(:buy, repeats: true) }
  if ui.is_pressed(:char('u')) { state.take_back() }
  if ui.is_pressed(:char('f')) { state.cross(state.game.island.ford()) }
  if ui.is_pressed(:char('p')) {
    state.cross(state.game.island.footbridge().map(planks => :footbridge(planks)))
  }

  if ui.is_pressed(:char('r')) { state.repair() }
  if ui.is_pressed(:char('w')) { state.play(:wait) }
  if ui.is_pressed(:char('o')) { state.play(:odd_job) }
}
