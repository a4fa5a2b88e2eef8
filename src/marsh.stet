// The world that the peddler moves through: the time and the trolls. It holds nothing of hers, so
// no toll can depend on her purse or her pack.
import ./clock { Time }
import ./delta { Bridge, Crossing }
import ./troll { Troll }

const bridge_count = Bridge.all.size

pub type Marsh { pub readonly time: Time = Time {}, pub readonly trolls: [Troll; bridge_count] }

pub fn Marsh.new() -> Marsh { Marsh { trolls: [Troll.new(); bridge_count] } }

pub fn Marsh.troll(self, bridge: Bridge) -> read Troll { @trolls[Int(bridge)] }

// Returns what it costs to take this crossing now.
pub fn Marsh.toll(self, crossing: Crossing) -> Size {
  if crossing is :bridge(bridge) { @troll(bridge).toll } else { 0 }
}

// Takes the peddler across, and returns what she paid.
pub fn Marsh.carry_peddler(edit self, crossing: Crossing) -> Size {
  var paid: Size = 0
  if crossing is :bridge(bridge) { paid = @trolls[Int(bridge)].collect(:peddler) }
  @pass(crossing.minutes())
  paid
}

pub fn Marsh.pass(edit self, minutes: Size) { @time = @time.after(minutes) }
