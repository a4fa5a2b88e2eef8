// The state of the interface around a game.
import ./delta { Crossing }
import ./game { Game, Move, Refusal, footbridge_load }

pub data App {
  game: Game,
  // Why the last key did nothing, or empty.
  warning: Text = "",
}

pub fn App.new(seed: Int) -> App { App { game: Game.new(seed) } }

pub fn App.play(edit self, move: Move) {
  @warning.clear()
  @game.play(move) catch refusal { @warning = explain(refusal) }
}

// Makes the move as many times as the rules allow. Only a refusal of the first is worth a warning.
pub fn App.repeat(edit self, move: Move) {
  @play(move)
  if not @warning.is_empty() { return }
  loop {
    @game.play(move) catch _ { return }
  }
}

pub fn App.cross(edit self, crossing: Crossing?) {
  if crossing is some(chosen) { @play(:cross(chosen)) } else { @warning = explain(:not_from_here) }
}

pub fn App.repair(edit self) {
  footbridge = @game.island.footbridge()
  if footbridge is some(ruin) { @play(:repair(ruin)) } else { @warning = explain(:not_from_here) }
}

fn explain(refusal: Refusal) -> Text {
  match refusal {
    :game_over => "The game is over."
    :not_from_here => "There's no such crossing here."
    :high_water => "The ford is too deep until low water."
    :in_ruins => "The footbridge is in ruins. Press r to repair it."
    :already_standing => "The footbridge doesn't need repair."
    :too_heavy => "The footbridge won't bear more than {footbridge_load} wheels."
    :no_dairy => "There's no dairy here."
    :pack_full => "Your pack is full."
    :none_to_sell(cheese) => "You have no {cheese.title} to sell."
    :too_dear(price) => "That costs {price.with_noun("coin", "coins")}, which you don't have."
  }
}
