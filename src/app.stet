// The state of the interface around a game.
import ./delta { Crossing }
import ./game { Game, Move, Refusal }
import ./news

pub data App {
  game: Game,
  // What the last key did, or why it did nothing.
  message: Text = "",
  is_refusal: Bool = false,
  // What the trolls did at the last bell. It stays up while she trades.
  marsh_news: Text = "",
}

pub fn App.new(seed: Int) -> App { App { game: Game.new(seed) } }

// With `repeats`, she makes the move as many times as the rules allow.
pub fn App.play(edit self, move: Move, repeats: Bool = false) {
  before = copy @game
  @game.play(move) catch refusal { return @refuse(refusal) }
  while repeats {
    @game.play(move) catch _ { break }
  }

  @message = news.of_move(move, before, @game)
  @is_refusal = false
  if @game.marsh.time != before.marsh.time { @marsh_news = news.of_marsh(before, @game) }
}

pub fn App.cross(edit self, crossing: Crossing?) {
  if crossing is some(chosen) { @play(:cross(chosen)) } else { @refuse(:not_from_here) }
}

pub fn App.repair(edit self) {
  if @game.island.footbridge() is some(ruin) {
    @play(:repair(ruin))
  } else {
    @refuse(:not_from_here)
  }
}

fn App.refuse(edit self, refusal: Refusal) {
  @message = news.of_refusal(refusal)
  @is_refusal = true
}
