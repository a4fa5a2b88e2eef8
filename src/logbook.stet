// How each game ended, and her best on each marsh.
import ./clock { Time }
import ./game { Game, boat_price }

// A win holds the time at which she began the winning move. The first day is 0.
pub type Outcome = boat(at: Time) | short(coins: Size) | gave_up(day: Size)

pub data Entry { seed: Int, outcome: Outcome }

// Every game that has ever ended, oldest first.
pub data Logbook { entries: List<Entry> = [] }

// How this game goes down in the log if it's played no further.
pub fn outcome_of(played: Game) -> Outcome {
  claim match result {
    :boat(time) => played.purse >= 1500 and time == played.last_earned_at
    :short(coins) =>
      coins > 0 and played.purse + coins == 1500 and played.marsh.time.minutes >= 6000
    :gave_up(day) => played.purse < 1500 and day < 10 and day == played.marsh.time.minutes / 600
  }

  match played.ending() {
    some(:boat) => :boat(played.last_earned_at)
    some(:out_of_time) => :short(boat_price - played.purse)
    none => :gave_up(played.marsh.time.day())
  }
}

pub fn Logbook.record(edit self, seed: Int, played: Game) {
  @entries.push(Entry { seed, outcome: outcome_of(played) })
}

pub fn Logbook.wins(self) -> Size { @entries.count(entry => entry.outcome is :boat(_)) }

pub fn Logbook.best(self, seed: Int) -> Time? {
  claim is_earliest_win(result, @entries, seed)

  earliest_win(@entries, seed)
}

// Whether the latest game beat an older win on its marsh.
pub fn Logbook.has_new_best(self) -> Bool {
  latest = @entries.last() else return false
  older = earliest_win(@entries[..@entries.size - 1], latest.seed) else return false
  latest.outcome is :boat(time) and time.minutes < older.minutes
}

fn earliest_win(entries: [Entry], seed: Int) -> Time? {
  claim is_earliest_win(result, entries, seed)

  var earliest: Time? = none
  for entry in entries {
    if entry.seed == seed and entry.outcome is :boat(time) {
      if earliest is some(best) and best.minutes <= time.minutes { continue }
      earliest = time
    }
  }

  earliest
}

// She won this marsh at that time and never sooner, or if it's none, she has never won it.
spec fn is_earliest_win(best: Time?, entries: [Entry], seed: Int) -> Bool {
  (if best is some(time) { entries.has(Entry { seed, outcome: :boat(time) }) } else { true })
    and every entry in entries {
      if entry.seed == seed and entry.outcome is :boat(other) {
        best is some(time) and time.minutes <= other.minutes
      }
    }
}
