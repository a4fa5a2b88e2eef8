// The state of the interface around a game.
import ./delta { Crossing }
import ./game { Game, Move, Refusal }
import ./news

// A random seed is kept short, so that it's easy to pass to a friend.
const random_seeds = 100_000

// `board` gives way to the ending once the game is over.
pub type Page = board | help | takings

pub data App {
  seed: Int,
  game: Game,
  page: Page = :board,
  is_confirming_quit: Bool = false,
  // What the last key did, or why it did nothing.
  message: Text = "",
  is_refusal: Bool = false,
  // What the trolls did at the last bell. It stays up while she trades.
  marsh_news: Text = "",
}

pub fn App.new(seed: Int) -> App { App { seed, game: Game.new(seed) } }

pub fn random_seed() -> Int { Random.below(random_seeds) }

pub fn App.toggle(edit self, page: Page) {
  @page = if @page == page { :board } else { page }
}

// With `repeats`, she makes the move as many times as the rules allow.
pub fn App.play(edit self, move: Move, repeats: Bool = false) {
  // A move that she's told is refused has cost her nothing.
  claim if @is_refusal { identical(@game, old @game) }
  claim if (old @game).ending() is not none { @is_refusal }

  before = copy @game
  @game.play(move) catch refusal { return @refuse(refusal) }
  while repeats {
    @game.play(move) catch _ { break }
  }

  @message = news.of_move(move, before, @game)
  @is_refusal = false
  if @game.marsh.time != before.marsh.time { @marsh_news = news.of_marsh(before, @game) }
}

pub fn App.cross(edit self, crossing: Crossing?) {
  claim if @is_refusal { identical(@game, old @game) }

  if crossing is some(chosen) { @play(:cross(chosen)) } else { @refuse(:not_from_here) }
}

pub fn App.repair(edit self) {
  claim if @is_refusal { identical(@game, old @game) }

  if @game.island.footbridge() is some(ruin) {
    @play(:repair(ruin))
  } else {
    @refuse(:not_from_here)
  }
}

fn App.refuse(edit self, refusal: Refusal) {
  @message = news.of_refusal(refusal)
  @is_refusal = true
}
