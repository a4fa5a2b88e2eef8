// One troll: his sign and his takings.

// A sign has room for two digits.
pub const max_toll = 99
pub const opening_toll = 3

pub type Toll = Int where 1 <= it <= max_toll
pub type Payer = peddler | villager

pub type Troll {
  pub readonly toll: Toll = opening_toll,
  pub readonly from_peddler: Size = 0,
  pub readonly from_villagers: Size = 0,
}

pub fn Troll.new() -> Troll { Troll {} }

pub fn Troll.takings(self) -> Int { @from_peddler + @from_villagers }

// Takes the posted toll, and returns it.
pub fn Troll.collect(edit self, payer: Payer) -> Toll {
  match payer {
    :peddler => @from_peddler += @toll
    :villager => @from_villagers += @toll
  }

  @toll
}
