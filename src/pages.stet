// The pages that take the place of the board: the rules, the takings, the log and the ending.
import extra/term_ui as ui
import extra/tui { Style }
import ./clock { Time, market_days }
import ./delta { Bridge }
import ./game { Ending, Game, boat_price, footbridge_load, odd_job_wage, starting_purse }
import ./logbook { Logbook }
import ./panels { golden, muted, strong }

const games_listed = 15

const advice = [
  (
    "Trade",
    "Buy at a dairy and sell far from it. The day's market pays half as much again. Each wheel that you sell lowers the price until dawn.",
  ),
  (
    "Trolls",
    "Each hour, every troll repaints his sign. He sees only his own banks, his takings and the signs nearby. Pay him, and he asks for more.",
  ),
  (
    "Bluff",
    "Leave one of his banks and turn up on the other within three hours, unpaid. A quick dodge takes a third off his toll, an hour's walk half.",
  ),
  ("Wade", "The fords (ooo) are free, but only at low water."),
  (
    "Repair",
    "A mended footbridge bears only {footbridge_load} wheels, but it steals the villagers' custom for a day, and starts a price war (!).",
  ),
]

const keys = [
  "arrows  take a bridge or causeway     b B    buy one wheel, or a packful",
  "f       wade the ford                 c s m  sell curd, smoked or marbled",
  "p       take the footbridge's planks  C S M  sell all of it",
  "r       repair the footbridge         t      see the trolls' takings",
  "w       wait for the hour to change   o      work an hour for {odd_job_wage} coins",
  "n       start a new marsh             l      see the log of past games",
  "a       start this marsh again        q      quit",
  "u       take back your latest trade, if no time has passed since",
]

const boat = [
  "              |\\",
  "              | \\",
  "           /| |  \\",
  "          /_| |___\\    @",
  "        ______|______ /|\\ __",
  "        \\   o    o    o    /",
  "   ~~~~~~~~~~~~~~~~~~~~~~~~~~~~~~~",
]

const bridge_at_dusk = [
  "",
  "                         @",
  "   _____________________/|\\_______",
  "   |_|_|_|_.-'''''''''-._|_|_|_|_|",
  "   |_|_|_/    (o) (o)    \\_|_|_|_|",
  "   |_|_|_|     \\vvv/     |_|_|_|_|",
  "   ~~~~~~~~~~~~~~~~~~~~~~~~~~~~~~~",
]

// `key_lines` stay at the foot of the page.
fn page(title: Str, key_lines: [Str], body: fn()) {
  ui.panel(title, height: :fill, padding: (1, 0), () => {
    body()
    ui.spacer()
    for line in key_lines { ui.label(line, style: muted, align: :center) }
  })
}

pub fn help() {
  page("The Price of Bridges", ["Enter or Esc: to the marsh"], () => {
    ui.label(
      "You peddle cheese. You have {market_days} market days to save {boat_price} coins for a boat.",
      style: strong,
    )
    for (topic, text) in advice {
      ui.row(() => {
        ui.label(topic, style: golden, width: :fixed(7))
        ui.column(width: :fill, () => ui.text(text))
      })
    }

    ui.label("")
    for line in keys { ui.label(line, style: Style { color: :cyan }) }
    ui.label("Every move is saved for next time. n and a ask before giving up a game.")
  })
}

pub fn takings(played: Game) {
  page("The trolls' takings", ["Enter or Esc: back"], () => {
    ui.label(takings_row("Troll", "Temper", ["Toll", "From you", "Villagers"]), style: muted)
    for bridge in Bridge.all {
      keeper = played.marsh.troll(bridge)
      figures = ["{keeper.toll}", "{keeper.from_peddler}", "{keeper.from_villagers}"]
      ui.label(takings_row(bridge.troll, keeper.temper.name, figures))
    }

    totals = ["", "{played.spent_on_tolls}", "{played.marsh.paid_by_villagers}"]
    ui.label(takings_row("Paid", "", totals), style: strong)
    ui.label("")
    ui.text(
      "After an hour in which you pay him, a mild troll asks for 1 more, a shrewd one 2 and a greedy one 3."
    )
  })
}

fn takings_row(troll: Str, temper: Str, figures: [Str]) -> Text {
  troll.pad_end(10) + temper.pad_end(8) + figures.map(figure => figure.pad_start(12)).join("")
}

pub fn past_games(log: Logbook) {
  page("Your log", ["Enter or Esc: back"], () => {
    ui.label("Played {log.entries.size}, won {log.wins()}", style: strong)
    ui.label("")
    if log.entries.is_empty() { ui.label("No games yet.") }
    for entry in reverse log.entries.last_items(games_listed) {
      outcome = match entry.outcome {
        :boat(time) => "boat on {day_and_time(time)}"
        :short(coins) => "{coins} short"
        :gave_up(day) => "gave up on day {day + 1}"
      }

      ui.label("Marsh {entry.seed}: {outcome}")
    }
  })
}

fn day_and_time(time: Time) -> Text { "day {time.day() + 1} at {time.clock_face()}" }

// This game is the latest in `log`.
pub fn ending(played: Game, how: Ending, seed: Int, log: Logbook, is_unsaved: Bool) {
  (title, picture, story) = match how {
    :boat => (
      "A boat of your own",
      boat,
      "You push off on day {played.last_earned_at.day() + 1}, and wave to every troll from underneath.",
    )
    :out_of_time => (
      "The last market closes",
      bridge_at_dusk,
      "You are {boat_price - played.purse} short of a boat. The trolls will see you next season.",
    )
  }

  // With the longest seed, the keys don't fit on one line.
  page(title, ["n: new marsh   a: marsh {seed} again", "t: takings   l: log   q: quit"], () => {
    for line in picture { ui.label(line, style: Style { color: :cyan }) }
    ui.label("")
    ui.text(story, style: strong)
    if log.best(seed) is some(best) {
      heading = if log.has_new_best() { "A new best here" } else { "Your best here" }
      ui.label("{heading}: {day_and_time(best)}.", style: golden)
    }

    ui.label("")
    accounts(played)
    ui.label("")
    ui.label(best_paid_troll(played))
    if is_unsaved {
      ui.label("Not saved", style: Style { color: :red, bold: true })
    }
  })
}

fn accounts(played: Game) {
  entries = [
    ("You set out with", starting_purse),
    ("Sales and odd jobs", Int(played.earned)),
    ("Cheese", -played.spent_on_cheese),
    ("Tolls", -played.spent_on_tolls),
    ("Timber", -played.spent_on_timber),
  ]

  for (title, amount) in entries { ui.label(account_row(title, amount)) }
  ui.label(account_row("Purse", played.purse), style: golden)
}

fn account_row(title: Str, amount: Int) -> Text { title.pad_end(20) + "{amount}".pad_start(7) }

fn best_paid_troll(played: Game) -> Text {
  if played.spent_on_tolls == 0 { return "No troll ever had a coin from you." }
  richest = Bridge.all.max_by(bridge => played.marsh.troll(bridge).from_peddler)
    else panic("there are trolls")
  "{richest.troll} did best out of you, with {played.marsh.troll(richest).from_peddler} in tolls."
}
