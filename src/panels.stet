// The text around the chart: the day and the purse, the prices, and the ways off this island.
import extra/term_ui as ui
import extra/tui { Run, Style }
import ./chart
import ./clock { Time, market_days }
import ./delta { Crossing, Direction, Island }
import ./game { Game, boat_price, footbridge_load, pack_room, repair_minutes, timber_price }
import ./market { Cheese, made_on }
import ./troll { Reason }

pub const strong = Style { bold: true }
pub const muted = Style { dim: true }
pub const golden = Style { color: :yellow, bold: true }

table arrow(direction: Direction) -> Str {
  :north => "↑"
  :west  => "←"
  :east  => "→"
  :south => "↓"
}

// Each cheese's heading begins with the key that sells it.
table heading(cheese: Cheese) -> Str {
  :curd    => "curd"
  :smoked  => "smok"
  :marbled => "marb"
}

// What a troll says about his toll.
pub table remark(reason: Reason) -> Str {
  :opening            => "Fair price. For now."
  :she_paid           => "She paid, so she'll pay more."
  :she_slipped_by     => "Slipped past me, did she?"
  :she_went_far_round => "All that way, just to spite me!"
  :free_bridge        => "Who mended that blasted plank?"
  :undercut           => "Two can play at cutting prices."
  :brisk_trade        => "Trade's brisk. Up it goes."
  :slow_trade         => "Bit quiet. Try a coin less."
  :holding_out        => "She'll be back. I can wait."
  :steady             => "Mustn't grumble."
}

fn line(take runs: List<Run>) { ui.styled_text(runs, wraps: false) }

pub fn status(played: Game) {
  time = played.marsh.time
  ui.row(() => {
    ui.label("Day {time.day() + 1} of {market_days}  {time.clock_face()}  ", style: strong)
    ui.label(tide(time), style: if time.is_low_water() { Style { color: :cyan } } else { muted })
    ui.spacer()
    ui.label("Purse {played.purse}", style: golden)
    ui.label("  Boat {boat_price}")
  })
}

fn tide(time: Time) -> Text {
  turn = time.turn_of_tide()

  // The water is high at the last dusk, so this never hides a ford that's open.
  if turn.is_past_last_day() { return "No more low water" }
  "Low water {if time.is_low_water() { "until" } else { "at" }} {coming_time(turn, now: time)}"
}

// Neither planks nor tides last beyond tomorrow.
fn coming_time(time: Time, now: Time) -> Text {
  "{time.clock_face()}{if time.day() > now.day() { " tomorrow" } else { "" }}"
}

pub fn prices(played: Game) {
  day = played.marsh.time.day()
  ui.label(price_row("Sells for", Cheese.all.map(cheese => Text(heading(cheese)))), style: muted)
  for island in Island.all {
    cells = Cheese.all.map(cheese => "{played.market.price(day, island, cheese)}")
    style = if played.market.calendar.get(day) == island { golden } else { Style {} }
    ui.label(price_row(island.title, cells), style: Style {
      ..style,
      reverse: island == played.island,
    })
  }

  ui.label(price_row("Costs", Cheese.all.map(cheese => "{cheese.cost}")), style: muted)
  wheels = Cheese.all.map(cheese => "{played.wheels_of(cheese)}")
  ui.label(price_row("Pack {played.pack.size}/{pack_room}", wheels), style: strong)
  ui.label(if made_on(played.island) is some(cheese) { "Buy {cheese.title} here (b)" } else { "" })
  if played.market.calendar.get(day) is some(today) {
    ui.label("Market today: {today.title}", style: golden)
  }

  if played.market.calendar.get(day + 1) is some(next) { ui.label("    tomorrow: {next.title}") }
}

fn price_row(title: Str, cells: [Text]) -> Text {
  title.pad_end(10) + cells.map(cell => cell.pad_start(5)).join("")
}

pub fn ways_out(played: Game) {
  for direction in Direction.all {
    if played.island.road(direction) is some(road) { way_out(played, arrow(direction), road) }
  }

  if played.island.ford() is some(ford) { way_out(played, "f", ford) }
  if played.island.footbridge() is some(planks) { way_out(played, "p", :footbridge(planks)) }
}

fn way_out(played: Game, key: Str, crossing: Crossing) {
  bank = crossing.far_bank(played.island) else panic("a way out starts here")
  (name, price) = match crossing {
    :bridge(bridge) => {
      keeper = played.marsh.troll(bridge)
      ("{bridge.troll}'s bridge", "toll {keeper.toll}{chart.trend(keeper)}")
    }
    :causeway(_) => ("causeway", "free")
    :ford(_) => ("ford", "free")
    :footbridge(_) => ("footbridge", "free")
  }

  dim = played.obstacle(crossing) is not none
  line([
    Run { text: "{key} {bank.title.pad_end(10)}", style: Style { bold: not dim, dim } },
    Run {
      text: "{name.pad_end(16)}{crossing.minutes()} min  {price.pad_end(9)}",
      style: Style { dim },
    },
    Run { text: note(played, crossing), style: Style { italic: true, dim } },
  ])
}

fn note(played: Game, crossing: Crossing) -> Text {
  match crossing {
    :bridge(bridge) => "\"{remark(played.marsh.troll(bridge).reason)}\""
    :causeway(_) => "The long way, through the reeds."
    :ford(_) => if played.marsh.time.is_low_water() {
      "Shallow enough to wade."
    } else {
      "Too deep."
    }
    :footbridge(planks) => {
      if not played.marsh.is_standing(planks) {
        return "Ruined. r: {timber_price} coins and {repair_minutes} min."
      }

      end = played.marsh.washout_time(planks)
      till = if end.is_past_last_day() { "dusk" } else { coming_time(end, now: played.marsh.time) }
      "Bears {footbridge_load} wheels till {till}."
    }
  }
}
