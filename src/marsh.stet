// The world that the peddler moves through: the time, the trolls and the villagers. It holds
// nothing of hers, so no toll can depend on her purse or her pack.
import bytes { Bytes }
import random { Rng }
import ./clock { Time }
import ./delta { Bridge, Crossing, Footbridge, Island }
import ./troll {
  Sighting, Signs, Temper, Troll, has_not_revised, has_revised_once, has_seen, max_toll,
}
import ./villagers { Roads, Traffic }

const bridge_count = Bridge.all.size
const footbridge_count = Footbridge.all.size

// A repaired footbridge stands this long before the river takes its planks.
pub const footbridge_hours = 10

pub type Marsh {
  pub readonly time: Time = Time {},
  pub readonly trolls: [Troll; bridge_count],
  pub readonly paid_by_villagers: Size = 0,
  // The hour in which each footbridge is a ruin again.
  washed_out_at: [Size; footbridge_count] = [0; footbridge_count],
  rng: Rng,
}
  claim @trolls.sum(keeper => keeper.from_villagers) == @paid_by_villagers
  // A posted toll holds until the hour changes.
  claim every method {
    if @time.hour() == (old @time).hour() { same_tolls(old @trolls, @trolls) }
  }

pub Marsh is Bytes

// The seed deals out the tempers, three of each, and then the villagers' errands.
pub fn Marsh.new(seed: Int) -> Marsh {
  var rng = random.new(seed), trolls = [Troll.new(:mild); bridge_count]
  for at in 0..bridge_count { trolls[at] = Troll.new(Temper.all[at % Temper.all.size]) }
  rng.shuffle(edit trolls)
  Marsh { trolls, rng }
}

pub fn Marsh.troll(self, bridge: Bridge) -> read Troll { @trolls[Int(bridge)] }

// Returns what it costs to take this crossing now.
pub fn Marsh.toll(self, crossing: Crossing) -> Size {
  if crossing is :bridge(bridge) { @troll(bridge).toll } else { 0 }
}

// Returns how many more bells this footbridge will stand for, which is 0 for a ruin.
pub fn Marsh.hours_left(self, footbridge: Footbridge) -> Size {
  max(@washed_out_at[Int(footbridge)] - @time.hour(), 0)
}

pub fn Marsh.is_standing(self, footbridge: Footbridge) -> Bool { @hours_left(footbridge) > 0 }

// Returns when a standing footbridge will be a ruin again.
pub fn Marsh.washout_time(self, footbridge: Footbridge) -> Time {
  Time { minutes: @washed_out_at[Int(footbridge)] * 60 }
}

pub fn Marsh.open(edit self, footbridge: Footbridge) {
  @washed_out_at[Int(footbridge)] = @time.hour() + footbridge_hours
}

// Takes the peddler across, and returns what she paid. She pays as she sets out.
pub fn Marsh.carry_peddler(edit self, crossing: Crossing, from: Island, to: Island) -> Size {
  claim result == (old self).toll(crossing)
  claim @time.minutes == old @time.minutes + crossing.minutes()
  claim every bridge: Bridge {
    share = if crossing == :bridge(bridge) { result } else { 0 }
    @troll(bridge).from_peddler == (old self).troll(bridge).from_peddler + share
  }

  claim if @time.hour() == (old @time).hour() { is_paid_for([], old @trolls, @trolls) }
  claim if @time.hour() != (old @time).hour() and (old self).traffic() returns traffic {
    is_paid_for(traffic.steps, old @trolls, @trolls)
  }

  claim if (old self).has_her_on(from) { has_seen_her_go(old self, self, from, to) }

  claim if @time.hour() == (old @time).hour() { none_revised(old @trolls, @trolls) }
  claim if @time.hour() != (old @time).hour() and (old self).has_her_on(from) {
    all_revised_once(old self, self)
  }

  @show_peddler(from)
  var paid: Size = 0
  if crossing is :bridge(bridge) { paid = @trolls[Int(bridge)].collect(:peddler) }
  prove @roads() == (old self).roads()
  proof same_signs(old self, self)
  @pass(crossing.minutes())

  // The trolls have revised their tolls before any of them sees her arrive.
  prove if @time.hour() != (old @time).hour() and (old self).has_her_on(from) {
    all_revised_once(old self, self)
  }

  @show_peddler(to)
  paid
}

pub fn Marsh.pass(edit self, minutes: Size) {
  claim @time.minutes == old @time.minutes + minutes
  claim same_from_peddler(old @trolls, @trolls)
  claim if @time.hour() == (old @time).hour() { identical(self, Marsh { ..old self, time: @time }) }
  claim if @time.hour() == (old @time).hour() + 1 {
    is_paid_for((old self).traffic().steps, old @trolls, @trolls)
      and all_revised_once(old self, self)
  }

  claim has_seen_nothing(old self, self)

  end = @time.after(minutes)
  while @time.hour() < end.hour() {
    // A bell shows her to nobody. The prover can find this for itself, but only by a long search.
    invariant has_seen_nothing(old self, self)
    invariant if @time.hour() == (old @time).hour() { identical(self, old self) }
    invariant if @time.hour() == (old @time).hour() + 1 {
      is_paid_for((old self).traffic().steps, old @trolls, @trolls)
        and all_revised_once(old self, self)
    }

    @ring_bell()
  }

  @time = end
}

// Only the trolls whose bridges touch an island can see who is on it.
fn Marsh.show_peddler(edit self, island: Island) {
  claim identical(self, Marsh { ..old self, trolls: @trolls })
  claim same_from_peddler(old @trolls, @trolls) and is_paid_for([], old @trolls, @trolls)
  claim none_revised(old @trolls, @trolls)
  claim every bridge: Bridge {
    island == bridge.banks.0
      or island == bridge.banks.1
      or @troll(bridge) == (old self).troll(bridge)
  }

  claim every bridge: Bridge {
    has_seen((old self).troll(bridge), @troll(bridge), none, sighting(bridge, island, @time), false)
  }

  for bridge in Bridge.all {
    if Crossing.bridge(bridge).touches(island) { @trolls[Int(bridge)].see_peddler(island, @time) }
  }
}

// Ends the hour.
fn Marsh.ring_bell(edit self) {
  claim @time.hour() == (old @time).hour() + 1
  claim same_from_peddler(old @trolls, @trolls)
  claim is_paid_for((old self).traffic().steps, old @trolls, @trolls)
  claim has_seen_nothing(old self, self) and all_revised_once(old self, self)

  @run_errands()
  proof same_signs(old self, self)
  prove every bridge: Bridge {
    has_revised_once(
      (old self).troll(bridge),
      @revised_troll(bridge),
      (old self).signs_near(bridge),
    )
  }

  @trolls = @revised_trolls()
  @time = @time.after(@time.minutes_to_bell())
}

// All of the trolls read the signs before any of them repaints his own.
fn Marsh.revised_trolls(self) -> [Troll; bridge_count] {
  claim every bridge: Bridge { result[Int(bridge)] == @revised_troll(bridge) }
  claim same_from_peddler(@trolls, result)
  claim result.sum(keeper => keeper.from_villagers) == @paid_by_villagers

  var trolls = @trolls
  for bridge in Bridge.all { trolls[Int(bridge)] = @revised_troll(bridge) }
  trolls
}

fn Marsh.revised_troll(self, bridge: Bridge) -> Troll {
  @troll(bridge).revised(@signs_near(bridge))
}

// Where the villagers go in this hour. They pay when it ends.
pub fn Marsh.traffic(self) -> Traffic { villagers.hour_of_errands(@rng, @roads()) }

fn Marsh.roads(self) -> Roads {
  claim every at in 0..bridge_count { result.tolls[at] == @trolls[at].toll }
  claim every at in 0..footbridge_count {
    result.is_standing[at] == @is_standing(Footbridge.all[at])
  }

  var roads = Roads { tolls: [0; bridge_count], is_standing: [false; footbridge_count] }
  for at, keeper in @trolls { roads.tolls[at] = keeper.toll }
  for at, footbridge in Footbridge.all { roads.is_standing[at] = @is_standing(footbridge) }
  roads
}

fn Marsh.run_errands(edit self) {
  claim @time == old @time and same_from_peddler(old @trolls, @trolls)
  claim is_paid_for((old self).traffic().steps, old @trolls, @trolls)
  claim same_sightings(old @trolls, @trolls) and none_revised(old @trolls, @trolls)
  claim @washed_out_at == old @washed_out_at

  traffic = @traffic()
  @rng = traffic.rng
  for done, step in traffic.steps {
    invariant is_paid_for(traffic.steps[..done], old @trolls, @trolls)

    @paid_by_villagers += @toll(step)
    if step is :bridge(bridge) { _ = @trolls[Int(bridge)].collect(:villager) }
  }
}

fn Marsh.signs_near(self, bridge: Bridge) -> Signs {
  var signs = Signs { lowest_toll: max_toll }
  for rival in Bridge.all {
    if rival == bridge or not bridge.is_in_sight_of(rival) { continue }
    toll = @troll(rival).toll
    signs.lowest_toll = min(signs.lowest_toll, toll)
    if @troll(rival).is_at_war() {
      signs.lowest_cut_price = min(signs.lowest_cut_price else toll, toll)
    }
  }

  signs.is_beside_free_bridge =
    Footbridge.all.any(footbridge => footbridge.beside == bridge and @is_standing(footbridge))

  signs
}

// The terms that the claims use.

spec fn same_tolls(before: [Troll; bridge_count], after: [Troll; bridge_count]) -> Bool {
  every at in 0..bridge_count { after[at].toll == before[at].toll }
}

spec fn same_from_peddler(before: [Troll; bridge_count], after: [Troll; bridge_count]) -> Bool {
  every at in 0..bridge_count { after[at].from_peddler == before[at].from_peddler }
}

// Each troll has had his posted toll for each of these villagers' steps that's over his own bridge,
// and nothing else from any villager.
pub spec fn is_paid_for(
  steps: [Crossing],
  before: [Troll; bridge_count],
  after: [Troll; bridge_count],
) -> Bool {
  every bridge: Bridge {
    trips = steps.count(step => step == :bridge(bridge))
    after[Int(bridge)].from_villagers
      == before[Int(bridge)].from_villagers + trips * before[Int(bridge)].toll
  }
}

pub spec fn is_bank(island: Island, banks: (Island, Island)) -> Bool {
  island == banks.0 or island == banks.1
}

// What this bridge's troll sees of a peddler who stands on an island at some time.
pub spec fn sighting(bridge: Bridge, island: Island, time: Time) -> Sighting? {
  if is_bank(island, bridge.banks) { Sighting { bank: island, time } } else { none }
}

// No troll believes that she's on his far bank while she stands on this one. It goes over a list,
// so that a saved game can be tested for it as it's read.
pub spec fn Marsh.has_her_on(self, island: Island) -> Bool {
  every bridge in Bridge.all {
    if is_bank(island, bridge.banks) { @troll(bridge).knows_she_is_on(island) }
  }
}

// No troll has seen anything of her.
pub spec fn has_seen_nothing(before: Marsh, after: Marsh) -> Bool {
  every bridge: Bridge {
    has_seen(
      before.troll(bridge),
      after.troll(bridge),
      none,
      none,
      after.time.hour() != before.time.hour(),
    )
  }
}

// The trolls at one end saw her as she set out, those at the other as she arrived, and the rest saw
// nothing.
pub spec fn has_seen_her_go(before: Marsh, after: Marsh, from: Island, to: Island) -> Bool {
  every bridge: Bridge {
    has_seen(
      before.troll(bridge),
      after.troll(bridge),
      sighting(bridge, from, before.time),
      sighting(bridge, to, after.time),
      after.time.hour() != before.time.hour(),
    )
  }
}

pub spec fn none_revised(before: [Troll; bridge_count], after: [Troll; bridge_count]) -> Bool {
  every at in 0..bridge_count { has_not_revised(before[at], after[at]) }
}

// Each troll went by the signs as they stood before any was repainted.
pub spec fn all_revised_once(before: Marsh, after: Marsh) -> Bool {
  every bridge: Bridge {
    has_revised_once(before.troll(bridge), after.troll(bridge), before.signs_near(bridge))
  }
}

spec fn same_sightings(before: [Troll; bridge_count], after: [Troll; bridge_count]) -> Bool {
  every at in 0..bridge_count {
    after[at].last_sighting == before[at].last_sighting and after[at].lesson == before[at].lesson
  }
}

spec fn share_a_bank(one: Bridge, other: Bridge) -> Bool {
  one.banks.0 == other.banks.0
    or one.banks.0 == other.banks.1
    or one.banks.1 == other.banks.0
    or one.banks.1 == other.banks.1
}

// If a troll has the same memories in two marshes, and the signs on his own banks read the same,
// then he posts the same toll in both, whatever else differs.
pub proof fn troll_goes_by_what_he_sees(one: Marsh, other: Marsh, bridge: Bridge) {
  require one.troll(bridge) == other.troll(bridge)
  require every rival: Bridge {
    if share_a_bank(bridge, rival) {
      one.troll(rival).toll == other.troll(rival).toll
        and one.troll(rival).is_at_war() == other.troll(rival).is_at_war()
    }
  }

  require every planks: Footbridge {
    if planks.beside == bridge { one.is_standing(planks) == other.is_standing(planks) }
  }

  claim one.revised_trolls()[Int(bridge)] == other.revised_trolls()[Int(bridge)]

  prove one.signs_near(bridge) == other.signs_near(bridge) by { cases bridge }
  prove one.revised_troll(bridge) == other.revised_troll(bridge)
}

// The signs read the same until the trolls revise them.
proof fn same_signs(before: Marsh, after: Marsh) {
  require none_revised(before.trolls, after.trolls)
  require before.time == after.time and before.washed_out_at == after.washed_out_at
  claim every bridge: Bridge { before.signs_near(bridge) == after.signs_near(bridge) } by {
    cases bridge
  }
}
