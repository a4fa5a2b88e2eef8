// One game: where the peddler is, and what she may do. This knows nothing about the screen.
import ./clock { Time }
import ./delta { Crossing, Island }

pub type Move = cross(Crossing) | wait
pub type Refusal = game_over | not_from_here | high_water

pub type Game { pub readonly island: Island = :curdle, pub readonly time: Time = Time {} }

pub fn Game.new() -> Game { Game {} }

pub fn Game.is_over(self) -> Bool { @time.is_past_last_day() }

pub fn Game.play(edit self, move: Move) {
  if @is_over() { fail Refusal.game_over }
  match move {
    :cross(crossing) => @cross(crossing)
    :wait => @time = @time.after(@time.minutes_to_bell())
  }
}

// Returns what keeps the peddler from taking this crossing now.
pub fn Game.obstacle(self, crossing: Crossing) -> Refusal? {
  if not crossing.touches(@island) { return :not_from_here }
  match crossing {
    :bridge(_) | :causeway(_) => none
    :ford(_) => if @time.is_low_water() { none } else { :high_water }
  }
}

fn Game.cross(edit self, crossing: Crossing) {
  if @obstacle(crossing) is some(refusal) { fail refusal }
  @island = crossing.far_bank(@island) else panic("an open crossing starts here")
  @time = @time.after(crossing.minutes())
}
