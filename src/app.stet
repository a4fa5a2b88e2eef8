// The state of the interface around a game.
import ./arrows { ArrowSoFar }
import ./delta { Crossing, Footbridge, Island }
import ./game { Game, Move, Refusal, is_as_it_was, is_one_trade_on }
import ./logbook { Entry, Logbook, outcome_of }
import ./market { Cheese }
import ./marsh { is_bank }
import ./news
import ./saved { Saved, Store, UnderWay }

// A random seed is kept short, so that it's easy to pass to a friend.
const random_seeds = 100_000

// `board` gives way to the ending once the game is over.
pub type Page = board | help | takings | log

// While she's being asked one of these, no move counts.
pub type Question = give_up(next_seed: Int) | quit_unsaved

// How the latest change stands. One that's `due` is tried before the screen shows it.
pub type Saving = done | due | failed

pub data App {
  seed: Int,
  game: Game,
  log: Logbook = Logbook {},
  saving: Saving = :done,
  page: Page = :board,
  question: Question? = none,
  arrow: ArrowSoFar = :nothing,
  // What the last key did, or why it did nothing.
  message: Text = "",
  is_refusal: Bool = false,
  // What the trolls did at the last bell, until her next move that takes time.
  marsh_news: Text = "",
}

pub fn App.new(seed: Int) -> App { App { seed, game: Game.new(seed) } }

// How a sitting begins. `spare_seed` is for when she has neither chosen a marsh nor left a game
// under way.
pub fn App.open(take saved: Saved, chosen_seed: Int?, spare_seed: Int) -> App {
  // Whatever seed she chose, nothing is lost or changed, and no game that ended comes back.
  claim identical(result.to_saved(), old saved)

  kept = saved.under_way
    else return App { ..App.new(chosen_seed else spare_seed), log: saved.log, page: :help }

  App {
    seed: kept.seed,
    game: kept.game,
    log: saved.log,
    question: if chosen_seed is some(seed) and seed != kept.seed { :give_up(seed) } else { none },
    message: "Welcome back to marsh {kept.seed}.",
    marsh_news: kept.marsh_news,
  }
}

pub fn App.to_saved(self) -> Saved {
  claim result.log == @log
  claim if result.under_way is some(kept) {
    identical(kept.game, @game)
      and kept.seed == @seed
      and kept.marsh_news == @marsh_news
      and @game.ending() is none
  } else {
    not @game.is_under_way()
  }

  if not @game.is_under_way() { return Saved { log: @log } }
  Saved { under_way: UnderWay { seed: @seed, game: @game, marsh_news: @marsh_news }, log: @log }
}

// Saves everything, unless it's saved already.
pub fn App.save(edit self, edit store: any Store) {
  if @saving != :done {
    @saving = if store.write(@to_saved()) { :done } else { :failed }
  }
}

// Like `save`, but doesn't trust that the latest save is still there.
pub fn App.make_sure_saved(edit self, edit store: any Store) {
  has_anything_to_keep = @game.is_under_way() or not @log.entries.is_empty()
  if @saving == :done and has_anything_to_keep and not store.reclaim() { @saving = :due }
  @save(edit store)
}

pub fn random_seed() -> Int { Random.below(random_seeds) }

// Opens a new board, unless she would have to give up a game for it.
pub fn App.ask_to_start(edit self, seed: Int) {
  // Until she agrees, there's no change to what's saved.
  claim identical(@to_saved(), (old self).to_saved())

  if @game.is_under_way() { @question = :give_up(seed) } else { @start(seed) }
}

// Opens a new board, and gives up any game that's under way.
pub fn App.start(edit self, seed: Int) {
  claim @seed == seed and not @game.is_under_way()
  claim if (old @game).is_under_way() {
    has_logged(old @log, @log, old @seed, old @game) and @saving == :due
  } else {
    @log == old @log and @saving == old @saving
  }

  if @game.is_under_way() {
    @log.record(@seed, @game)
    @saving = :due
  }

  self = App { ..App.new(seed), log: @log, saving: @saving }
}

pub fn App.toggle(edit self, page: Page) {
  @page = if @page == page { :board } else { page }
}

// With `repeats`, she makes the move as many times as the rules allow.
pub fn App.play(edit self, move: Move, repeats: Bool = false) {
  // A move that she's told is refused has cost her nothing.
  claim if @is_refusal { identical(@game, old @game) }
  claim if (old @game).ending() is not none { @is_refusal }

  // It refuses just what the rules do, and repeats a move until they refuse it.
  claim @is_refusal == ((old @game).after(move) is none)
  claim if repeats { @game.after(move) is none } else { has_tried(old self, self, move) }

  // However many wheels it moves, it's one trade.
  claim if not @is_refusal and move is :buy | :sell(_) { is_one_trade_on(old @game, @game) }

  claim has_kept_track(old self, self)

  before = copy @game
  {
    if repeats { @game.play_repeatedly(move) } else { @game.play(move) }
  } catch refusal {
    return @refuse(refusal)
  }

  @message = news.of_move(move, before, @game)
  @is_refusal = false

  // The news stays up while she trades. Any move that takes time replaces it, and so clears it if
  // the hour hasn't changed.
  has_taken_time = @game.marsh.time != before.marsh.time
  if has_taken_time { @marsh_news = news.of_marsh(before, @game) }

  if @game.is_over() { @log.record(@seed, @game) }
  @saving = :due
}

pub fn App.cross(edit self, crossing: Crossing?) {
  claim has_kept_track(old self, self)
  claim if @is_refusal { identical(@game, old @game) }
  claim if crossing is some(chosen) {
    has_tried(old self, self, :cross(chosen))
  } else {
    @is_refusal
  }

  if crossing is some(chosen) { @play(:cross(chosen)) } else { @refuse(:not_from_here) }
}

pub fn App.repair(edit self) {
  claim has_kept_track(old self, self)
  claim if @is_refusal { identical(@game, old @game) }
  claim every planks: Footbridge {
    if is_bank((old @game).island, planks.beside.banks) {
      has_tried(old self, self, :repair(planks))
    }
  }

  if @game.island.footbridge() is some(ruin) {
    @play(:repair(ruin))
  } else {
    @refuse(:not_from_here)
  }
}

pub fn App.take_back(edit self) {
  claim has_kept_track(old self, self) and @marsh_news == old @marsh_news
  claim @is_refusal == ((old @game).ending() is not none or (old @game).trades.is_empty())
  claim if @is_refusal { identical(@game, old @game) } else { is_one_trade_on(@game, old @game) }

  traded = copy @game
  cheese = @game.take_back() catch refusal { return @refuse(refusal) }
  @message = news.of_taking_back(cheese, traded, @game)
  @is_refusal = false
  @saving = :due
}

fn App.refuse(edit self, refusal: Refusal) {
  @message = news.of_refusal(refusal)
  @is_refusal = true
}

// This move was made once if the rules allow it, and otherwise she was told that it's refused.
spec fn has_tried(was: App, now: App, move: Move) -> Bool {
  if was.game.after(move) is some(next) {
    not now.is_refusal and identical(now.game, next)
  } else {
    now.is_refusal
  }
}

// A move that counts leaves a save due, and the game either under way or logged, but not both.
spec fn has_kept_track(was: App, now: App) -> Bool {
  now.seed == was.seed
    and now.saving == (if now.is_refusal { was.saving } else { :due })
    and if now.is_refusal or now.game.is_under_way() {
      now.log == was.log
    } else {
      now.game.ending() is not none and has_logged(was.log, now.log, was.seed, now.game)
    }
}

// The log has gained this game, once, and has kept all that it had.
spec fn has_logged(was: Logbook, now: Logbook, seed: Int, played: Game) -> Bool {
  now.entries == was.entries + [Entry { seed, outcome: outcome_of(played) }]
}

// Unless it won the boat, a trade can be taken back, and that leaves the game as it was. `later` is
// just after the trade, or after more trades that were themselves taken back, so this holds however
// far back she goes.
pub fn trade_is_undone(start: App, move: Move, repeats: Bool, take later: App) -> ProofOnly<Bool> {
  proved require move is :buy | :sell(_)
  claim result

  var traded = copy start
  traded.play(move, repeats)
  if traded.is_refusal or traded.game.purse >= 1500 { return proof_only(true) }

  later.take_back()
  (was, now) = (start.game, later.game)
  proof_only(
    if is_as_it_was(traded.game, (old later).game) {
      not later.is_refusal
        and is_as_it_was(was, now)
        and (now.purse, now.pack) == (was.purse, was.pack)
        and every day: Size {
          every island: Island {
            every cheese: Cheese {
              now.market.price(day, island, cheese) == was.market.price(day, island, cheese)
            }
          }
        }
    }
  )
}
