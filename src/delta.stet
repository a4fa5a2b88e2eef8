// The geography: nine islands, three by three, and the crossings that join them.

pub table Island | title: Str  | column: Size | row: Size {
  curdle         | "Curdle"    | 0            | 0
  highmoot       | "Highmoot"  | 1            | 0
  mouldwarp      | "Mouldwarp" | 2            | 0
  eelpie         | "Eelpie"    | 0            | 1
  midden         | "Midden"    | 1            | 1
  heronry        | "Heronry"   | 2            | 1
  gullrock       | "Gullrock"  | 0            | 2
  saltquay       | "Saltquay"  | 1            | 2
  smokeholm      | "Smokeholm" | 2            | 2
}

// Each bridge is known by its troll. Here and below, the north or west bank comes first.
pub table Bridge | troll: Str | banks: (Island, Island) {
  grub           | "Grub"     | (:curdle, :highmoot)
  snag           | "Snag"     | (:highmoot, :mouldwarp)
  ogden          | "Ogden"    | (:highmoot, :midden)
  nettle         | "Nettle"   | (:mouldwarp, :heronry)
  bodkin         | "Bodkin"   | (:eelpie, :midden)
  murk           | "Murk"     | (:midden, :heronry)
  tusk           | "Tusk"     | (:eelpie, :gullrock)
  gammon         | "Gammon"   | (:midden, :saltquay)
  wort           | "Wort"     | (:saltquay, :smokeholm)
}

// The long ways round, through the reeds.
pub table Causeway | banks: (Island, Island) {
  west             | (:curdle, :eelpie)
  east             | (:heronry, :smokeholm)
  south            | (:gullrock, :saltquay)
}

// Each ford lies beside a troll's bridge.
pub table Ford | beside: Bridge {
  north        | :grub
  east         | :nettle
  west         | :tusk
}

// So does each footbridge, which is in ruins until it's repaired.
pub table Footbridge | beside: Bridge {
  north              | :snag
  west               | :bodkin
  south              | :wort
}

pub type Crossing = bridge(Bridge) | causeway(Causeway) | ford(Ford) | footbridge(Footbridge)
pub type Direction = north | west | east | south

pub const crossings: List<Crossing> = Bridge.all.map(bridge => Crossing.bridge(bridge))
  + Causeway.all.map(causeway => Crossing.causeway(causeway))
  + Ford.all.map(ford => Crossing.ford(ford))
  + Footbridge.all.map(footbridge => Crossing.footbridge(footbridge))

pub fn Crossing.banks(self) -> (Island, Island) {
  match self {
    :bridge(bridge) => bridge.banks
    :causeway(causeway) => causeway.banks
    :ford(ford) => ford.beside.banks
    :footbridge(footbridge) => footbridge.beside.banks
  }
}

pub fn Crossing.minutes(self) -> Size {
  match self {
    :bridge(_) => 20
    :ford(_) | :footbridge(_) => 40
    :causeway(_) => 60
  }
}

// Returns where this crossing leads from `island`, or none if it doesn't touch that island.
pub fn Crossing.far_bank(self, island: Island) -> Island? {
  (first, second) = @banks()
  if island == first { second } else if island == second { first } else { none }
}

pub fn Crossing.touches(self, island: Island) -> Bool { @far_bank(island) is not none }

// A troll can see whatever touches one of his own banks.
pub fn Bridge.is_in_sight_of(self, other: Bridge) -> Bool {
  Crossing.bridge(other).touches(@banks.0) or Crossing.bridge(other).touches(@banks.1)
}

pub fn Island.steps_to(self, other: Island) -> Size {
  (@column - other.column).abs() + (@row - other.row).abs()
}

fn Island.direction_to(self, neighbor: Island) -> Direction {
  if neighbor.row < @row { return :north }
  if neighbor.row > @row { return :south }
  if neighbor.column < @column { :west } else { :east }
}

// Returns the bridge or causeway that leaves this island in that direction.
pub fn Island.road(self, direction: Direction) -> Crossing? {
  try crossings.first_where(crossing => {
    crossing is :bridge(_) | :causeway(_)
      and crossing.far_bank(self) is some(bank)
      and @direction_to(bank) == direction
  })
}

pub fn Island.ford(self) -> Crossing? {
  try crossings.first_where(crossing => crossing is :ford(_) and crossing.touches(self))
}

pub fn Island.footbridge(self) -> Footbridge? {
  try Footbridge.all.first_where(footbridge => Crossing.footbridge(footbridge).touches(self))
}
