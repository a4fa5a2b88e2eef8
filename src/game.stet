// One game: where the peddler is, and what she may do. This knows nothing about the screen.
import ./delta { Crossing, Island }

pub type Refusal = not_from_here

pub type Game { pub readonly island: Island = :curdle }

pub fn Game.new() -> Game { Game {} }

pub fn Game.cross(edit self, crossing: Crossing) {
  @island = crossing.far_bank(@island) else fail Refusal.not_from_here
}
