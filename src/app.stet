// The state of the interface around a game.
import ./delta { Crossing }
import ./game { Game, Refusal }

pub data App {
  game: Game,
  // Why the last key did nothing, or empty.
  warning: Text = "",
}

pub fn App.new() -> App { App { game: Game.new() } }

pub fn App.cross(edit self, crossing: Crossing?) {
  @warning.clear()
  chosen = crossing else return @warning.add(explain(:not_from_here))
  @game.cross(chosen) catch refusal { @warning = explain(refusal) }
}

fn explain(refusal: Refusal) -> Text {
  match refusal {
    :not_from_here => "There's no such crossing here."
  }
}
