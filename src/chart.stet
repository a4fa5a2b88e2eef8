// Draws the delta: water, islands, crossings and the trolls' signs. The shapes tell everything
// apart, so the chart can be read without color.
import extra/tui { Color, Frame, Style }
import ./delta { Bridge, Crossing, Island, crossings }
import ./game { Game }
import ./market { made_on }
import ./troll { Troll }

const island_columns = 13
const island_rows = 3
const channel_columns = 7
const channel_rows = 3

pub const columns = 3 * island_columns + 2 * channel_columns
pub const rows = 3 * island_rows + 2 * channel_rows

const grass = Color.numbered(22)
const gold = Color.numbered(220)
const ink = Color.numbered(16)
const chalk = Color.numbered(231)
const mud = Color.numbered(143)
const sand = Color.numbered(222)
const stone = Color.numbered(250)
const timber = Color.numbered(173)

// What a crossing looks like in a channel that it crosses from west to east, or from north to
// south.
data Picture { across: [Str; channel_rows], down: [Str; channel_rows], color: Color }

const bridge_picture = Picture {
  across: ["", "═══════", ""],
  down: ["      ║", "      ║", "      ║"],
  color: stone,
}

const causeway_picture = Picture {
  across: [" ╭─╮", "─╯ │ ╭─", "   ╰─╯"],
  down: ["    ╰───╮", "   ╭────╯", "   ╰──╮"],
  color: mud,
}

const open_ford_picture = Picture {
  across: ["", "", "ooooooo"],
  down: ["  o", "  o", "  o"],
  color: sand,
}

const drowned_ford_picture = Picture {
  across: ["", "", "·······"],
  down: ["  :", "  :", "  :"],
  color: :numbered(67),
}

// All of the footbridges run from west to east.
const planks_picture = Picture { across: ["", "", "┼┼┼┼┼┼┼"], down: ["", "", ""], color: timber }
const ruin_picture = Picture { across: ["", "", "┼╴ ╷ ╶┼"], down: ["", "", ""], color: timber }

pub fn draw(edit frame: Frame, played: Game) {
  water = Color.numbered(if played.marsh.time.is_low_water() { 24 } else { 17 })
  draw_water(edit frame, water, played.marsh.time.hour())
  for island in Island.all { draw_island(edit frame, water, played, island) }
  for crossing in crossings { draw_crossing(edit frame, water, played, crossing) }
  for bridge in Bridge.all {
    draw_sign(edit frame, water, bridge, played.marsh.troll(bridge))
  }
}

// The board has no row to spare in a busy hour, so this floats on open water south of Curdle.
pub fn draw_not_saved(edit frame: Frame) {
  style = Style { color: :red, bold: true, reverse: true }
  frame.put(island_columns - 2, island_rows + 1, " Not saved ", style)
}

// The ripples drift with each hour, in the pools where the channels meet.
fn draw_water(edit frame: Frame, water: Color, hour: Size) {
  style = Style { color: :numbered(32), background: water }
  for row in 0..rows {
    frame.put(0, row, " ".repeat(columns), style)
    if row % (island_rows + channel_rows) < island_rows { continue }
    for column in 0..columns {
      is_pool = column % (island_columns + channel_columns) > island_columns + 1
      if is_pool and (column + 3 * row + hour) % 5 == 0 { frame.put(column, row, "~", style) }
    }
  }
}

fn draw_island(edit frame: Frame, water: Color, played: Game, island: Island) {
  (left, top) = corner(island)
  shore = Style { color: grass, background: water }
  for row, line in ["▗▟█████████▙▖", "█████████████", "▝▜█████████▛▘"] {
    frame.put(left, top + row, line, shore)
  }

  land = Style { color: chalk, background: grass }
  is_market = played.market.calendar.get(played.marsh.time.day()) == island
  banner = if made_on(island) is some(cheese) {
    cheese.title
  } else if is_market {
    "MARKET"
  } else {
    ""
  }

  frame.put(left + 2, top, centered(banner, 9), Style { ..land, color: gold, bold: is_market })
  frame.put(left + 1, top + 1, centered(island.title, 11), Style { ..land, bold: true })
  frame.put(left + 2, top + 2, centered("", 9), land)
  if played.island == island {
    frame.put(left + 3, top + 2, " @ you ", Style { color: ink, background: gold, bold: true })
  }
}

fn draw_crossing(edit frame: Frame, water: Color, played: Game, crossing: Crossing) {
  picture = match crossing {
    :bridge(_) => bridge_picture
    :causeway(_) => causeway_picture
    :ford(_) => if played.marsh.time.is_low_water() {
      open_ford_picture
    } else {
      drowned_ford_picture
    }
    :footbridge(planks) => if played.marsh.is_standing(planks) {
      planks_picture
    } else {
      ruin_picture
    }
  }

  (left, top) = channel(crossing)
  style = Style { color: picture.color, background: water }
  for row, line in if runs_across(crossing) { picture.across } else { picture.down } {
    // The indent isn't drawn, since a bridge and a ford share a channel.
    marks = line.trim_start()
    frame.put(left + line.size - marks.size, top + row, marks, style)
  }
}

fn draw_sign(edit frame: Frame, water: Color, bridge: Bridge, keeper: Troll) {
  (left, top) = channel(:bridge(bridge))
  name_style = Style { color: stone, background: water }
  sign = "{trend(keeper)}{keeper.toll}".pad_start(3) + " "
  sign_style = Style { color: ink, background: sign_color(keeper), bold: true }
  if runs_across(:bridge(bridge)) {
    frame.put(left, top, centered(bridge.troll, channel_columns), name_style)
    frame.put(left + 1, top + 1, " {sign}", sign_style)
  } else {
    frame.put(left + 7, top, bridge.troll, name_style)
    frame.put(left + 4, top + 1, " {sign}", sign_style)
  }
}

// Shows which way his toll went at the last bell, or that he's in a price war.
pub fn trend(keeper: Troll) -> Str {
  if keeper.is_at_war() { return "!" }
  if keeper.toll > keeper.last_toll {
    "▲"
  } else if keeper.toll < keeper.last_toll {
    "▼"
  } else {
    ""
  }
}

fn sign_color(keeper: Troll) -> Color {
  if keeper.is_at_war() { return :numbered(87) }
  match keeper.toll {
    1..=5 => :numbered(187)
    6..=9 => :numbered(215)
    else => :numbered(203)
  }
}

fn corner(island: Island) -> (Int, Int) {
  (island.column * (island_columns + channel_columns), island.row * (island_rows + channel_rows))
}

fn runs_across(crossing: Crossing) -> Bool { crossing.banks().0.row == crossing.banks().1.row }

// Returns the top left corner of the water between a crossing's banks.
fn channel(crossing: Crossing) -> (Int, Int) {
  (left, top) = corner(crossing.banks().0)
  if runs_across(crossing) { (left + island_columns, top) } else { (left, top + island_rows) }
}

fn centered(text: Str, width: Size) -> Text {
  text.pad_start((width + text.size) / 2).pad_end(width)
}
