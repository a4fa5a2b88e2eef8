// Tells the player what a move did, by comparing the game before and after it.
import ./delta { Bridge, Crossing, Footbridge }
import ./game { Game, Move, Refusal, footbridge_load, odd_job_wage }
import ./market { Cheese, made_on }

fn coins(count: Int) -> Text { count.with_noun("coin", "coins") }

fn wheels(count: Int) -> Text { count.with_noun("wheel", "wheels") }

fn money(before: Game, after: Game) -> Text { coins((after.purse - before.purse).abs()) }

fn deal(cheese: Cheese, before: Game, after: Game) -> Text {
  load = wheels((after.pack.size - before.pack.size).abs())
  "{load} of {cheese.title} for {money(before, after)}"
}

// The move may have been made several times, as when she fills her pack.
pub fn of_move(move: Move, before: Game, after: Game) -> Text {
  match move {
    :cross(crossing) => "You {manner(crossing, money(before, after))}."
    :buy => {
      cheese = made_on(after.island) else panic("she bought at a dairy")
      "You buy {deal(cheese, before, after)}."
    }
    :sell(cheese) => "You sell {deal(cheese, before, after)}."
    :repair(planks) => "You lay new planks and put up a sign: FREE. {planks.beside.troll} glowers."
    :wait => "You sit on your pack and look as if you had all day."
    :odd_job => "You gut eels for an hour, and earn {coins(odd_job_wage)}."
  }
}

pub fn of_taking_back(cheese: Cheese, traded: Game, restored: Game) -> Text {
  verb = if traded.pack.size > restored.pack.size { "bought" } else { "sold" }
  "Taken back: you {verb} {deal(cheese, restored, traded)}."
}

fn manner(crossing: Crossing, toll: Str) -> Text {
  match crossing {
    :bridge(bridge) => "pay {bridge.troll} {toll}"
    :causeway(_) => "trudge through the reeds"
    :ford(_) => "hitch up your skirts and wade"
    :footbridge(_) => "tiptoe over the planks"
  }
}

// What has changed in the marsh that she'd care about. It's empty unless the hour has changed.
pub fn of_marsh(before: Game, after: Game) -> Text {
  if after.marsh.time.hour() == before.marsh.time.hour() or after.is_over() { return "" }
  var items = List<Text>()
  if after.marsh.time.day() > before.marsh.time.day() { items.push("Dawn.") }
  for planks in Footbridge.all {
    if before.marsh.is_standing(planks) and not after.marsh.is_standing(planks) {
      items.push("Your planks by {planks.beside.troll} wash out.")
    }
  }

  reactions = [
    roll_call(
      "Fooled",
      after,
      bridge => after.marsh.troll(bridge).reason is :she_slipped_by | :she_went_far_round,
    ),
    roll_call("Greedier", after, bridge => after.marsh.troll(bridge).reason is :she_paid),
    roll_call("Price war", after, bridge => {
      after.marsh.troll(bridge).is_at_war() and not before.marsh.troll(bridge).is_at_war()
    }),
  ]

  (items + reactions.filter_map(reaction => reaction)).join(" ")
}

// Lists some trolls with the changes in their tolls. It's terse, so that a busy hour fits on
// screen.
fn roll_call(title: Str, played: Game, is_listed: fn(Bridge) -> Bool) -> Text? {
  entries = Bridge.all.filter(bridge => is_listed(bridge)).map(bridge => {
    keeper = played.marsh.troll(bridge)
    change = keeper.toll - keeper.last_toll
    if change == 0 {
      Text(bridge.troll)
    } else {
      "{bridge.troll} {if change > 0 { "+" } else { "" }}{change}"
    }
  })

  if entries.is_empty() { none } else { "{title}: {entries.join(", ")}." }
}

pub fn of_refusal(refusal: Refusal) -> Text {
  match refusal {
    :game_over => "The game is over."
    :not_from_here => "There's no such crossing here."
    :high_water => "The ford is too deep until low water."
    :in_ruins => "The footbridge is in ruins. Press r to repair it."
    :already_standing => "The footbridge doesn't need repair."
    :too_heavy => "The footbridge won't bear more than {footbridge_load} wheels."
    :no_dairy => "There's no dairy here."
    :pack_full => "Your pack is full."
    :none_to_sell(cheese) => "You have no {cheese.title} to sell."
    :no_trade => "There's no trade to take back."
    :too_dear(price) => "That costs {coins(price)}, which you don't have."
  }
}
