// One game: the peddler, and what she may do. This knows nothing about the screen.
import ./delta { Crossing, Footbridge, Island }
import ./marsh { Marsh }

pub const starting_purse = 40

// Odd jobs take an hour. They're the way back for a peddler with no coins and nothing to sell.
pub const odd_job_wage = 2

pub const timber_price = 15
pub const repair_minutes = 60

pub type Move = cross(Crossing) | repair(Footbridge) | wait | odd_job

pub type Refusal =
  | game_over
  | not_from_here
  | high_water
  | in_ruins
  | already_standing
  | too_dear(Size)

pub type Game {
  pub readonly marsh: Marsh,
  pub readonly island: Island = :curdle,
  pub readonly purse: Size = starting_purse,
  pub readonly earned: Size = 0,
  pub readonly spent_on_tolls: Size = 0,
  pub readonly spent_on_timber: Size = 0,
}

pub fn Game.new(seed: Int) -> Game { Game { marsh: Marsh.new(seed) } }

pub fn Game.is_over(self) -> Bool { @marsh.time.is_past_last_day() }

pub fn Game.play(edit self, move: Move) {
  if @is_over() { fail Refusal.game_over }
  match move {
    :cross(crossing) => @cross(crossing)
    :repair(footbridge) => @repair(footbridge)
    :wait => @marsh.pass(@marsh.time.minutes_to_bell())
    :odd_job => @do_odd_job()
  }
}

// Returns what keeps the peddler from taking this crossing now.
pub fn Game.obstacle(self, crossing: Crossing) -> Refusal? {
  if not crossing.touches(@island) { return :not_from_here }
  match crossing {
    :bridge(_) => @shortfall(@marsh.toll(crossing))
    :causeway(_) => none
    :ford(_) => if @marsh.time.is_low_water() { none } else { :high_water }
    :footbridge(footbridge) => if @marsh.is_standing(footbridge) { none } else { :in_ruins }
  }
}

fn Game.shortfall(self, price: Size) -> Refusal? {
  if price > @purse { :too_dear(price) } else { none }
}

fn Game.cross(edit self, crossing: Crossing) {
  if @obstacle(crossing) is some(refusal) { fail refusal }
  bank = crossing.far_bank(@island) else panic("an open crossing starts here")
  paid = @marsh.carry_peddler(crossing, @island, bank)
  @purse -= paid
  @spent_on_tolls += paid
  @island = bank
}

fn Game.repair(edit self, footbridge: Footbridge) {
  if not Crossing.footbridge(footbridge).touches(@island) { fail Refusal.not_from_here }
  if @marsh.is_standing(footbridge) { fail Refusal.already_standing }
  if @shortfall(timber_price) is some(refusal) { fail refusal }
  @purse -= timber_price
  @spent_on_timber += timber_price
  @marsh.pass(repair_minutes)
  @marsh.open(footbridge)
}

fn Game.do_odd_job(edit self) {
  @marsh.pass(60)
  @purse += odd_job_wage
  @earned += odd_job_wage
}
