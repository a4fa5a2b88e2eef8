// One troll: what he sees, what he takes, and how he sets his toll. He is told about his own two
// banks and the signs nearby, and nothing else reaches this module.
import bytes { Bytes }
import ./clock { Time }
import ./delta { Island }

// A sign has room for two digits.
pub const max_toll = 99
pub const opening_toll = 3

// If she takes longer than this from one bank to the other, he supposes that she had errands.
const memory_minutes = 180
const long_detour_minutes = 60

// Until she pays him again, his floor drops by a coin this often.
const patience_hours = 4

// He ignores a rival's cut price until it's this far below his own toll, so a war fades as it
// spreads.
const war_margin = 2

pub type Toll = Int where 1 <= it <= max_toll
pub type Payer = peddler | villager

// `greed` is what he adds to his toll after an hour in which she paid it.
pub table Temper | greed: Size {
  mild           | 1
  shrewd         | 2
  greedy         | 3
}

// What he can read from his bridge.
pub data Signs {
  lowest_toll: Toll,
  // The lowest toll on a sign that says CUT PRICE.
  lowest_cut_price: Toll? = none,
  is_beside_free_bridge: Bool = false,
}

// Why he last set his toll as he did.
pub type Reason =
  | opening
  | she_paid
  | she_slipped_by
  | she_went_far_round
  | free_bridge
  | undercut
  | brisk_trade
  | slow_trade
  | holding_out
  | steady

pub data Sighting { bank: Island, time: Time }

pub type Troll {
  pub readonly temper: Temper,
  pub readonly toll: Toll = opening_toll,
  pub readonly last_toll: Toll = opening_toll,
  pub readonly reason: Reason = :opening,
  pub readonly from_peddler: Size = 0,
  pub readonly from_villagers: Size = 0,
  // What he thinks that the peddler will pay. Slow trade alone won't take his toll below it.
  pub readonly floor: Toll = 1,
  pub readonly last_sighting: Sighting? = none,
  // What she has done about his bridge in this hour: paid, or else her longest way round. She can't
  // pay and then get round him before the bell, since the two take at least an hour.
  pub readonly lesson: Reason? = none,
  // It starts again from 0 each time that his patience runs out.
  hours_unpaid: Size = 0,
  takings_this_hour: Size = 0,
  takings_last_hour: Size = 0,
}
  claim @lesson is none | some(:she_paid | :she_slipped_by | :she_went_far_round)
  claim @floor <= @toll
  // Only paying him raises his floor.
  claim every method { @floor <= old @floor or old @lesson == :she_paid }

// Saves have the floor under its first name.
pub Troll is Bytes { floor as "hunch" }

pub fn Troll.new(temper: Temper) -> Troll { Troll { temper } }

pub fn Troll.takings(self) -> Int { @from_peddler + @from_villagers }

// A troll in a price war says so on his sign, which is how the war spreads.
pub fn Troll.is_at_war(self) -> Bool { @reason is :free_bridge | :undercut }

// Takes the posted toll, and returns it.
pub fn Troll.collect(edit self, payer: Payer) -> Toll {
  claim result == old @toll and @toll == old @toll
  claim @from_peddler == old @from_peddler + if payer is :peddler { result } else { 0 }
  claim @from_villagers == old @from_villagers + if payer is :villager { result } else { 0 }
  claim @takings_this_hour == old @takings_this_hour + result
  claim @takings_last_hour == old @takings_last_hour and @floor == old @floor

  @takings_this_hour += @toll
  match payer {
    :peddler => {
      @from_peddler += @toll
      @lesson = :she_paid
      @last_sighting = none
    }
    :villager => @from_villagers += @toll
  }

  @toll
}

// He sees the peddler on one of his banks. If she was just on the other, and hasn't paid since,
// then she went round him. Nothing cuts deeper than a long detour, so he keeps that one in mind.
pub fn Troll.see_peddler(edit self, bank: Island, time: Time) {
  claim self == Troll { ..old self, lesson: @lesson, last_sighting: @last_sighting }

  if @last_sighting is some(last) and last.bank != bank {
    minutes = time.minutes - last.time.minutes
    if minutes <= memory_minutes and @lesson != :she_went_far_round {
      @lesson = if minutes >= long_detour_minutes { :she_went_far_round } else { :she_slipped_by }
    }
  }

  @last_sighting = Sighting { bank, time }
}

// Posts the toll for the next hour.
pub fn Troll.revise(edit self, signs: Signs) {
  claim @from_peddler == old @from_peddler and @from_villagers == old @from_villagers

  // Going round him lowers his toll, if it can go any lower.
  claim if old @lesson is some(:she_slipped_by | :she_went_far_round) {
    @toll < old @toll or @toll == 1
  }

  // Unless she or a free bridge gave him more to think about, he goes by his trade. It's slow just
  // when he took nothing, or when his takings fell by more than what's left of them.
  claim @takings_last_hour == old @takings_this_hour and @takings_this_hour == 0
  claim if old @lesson is none and not signs.is_beside_free_bridge {
    taken = old @takings_this_hour
    fall = old @takings_last_hour - taken
    if taken > 0 and fall <= taken {
      @reason is :brisk_trade | :steady and @toll >= old @toll
    } else if signs.lowest_cut_price is some(rival) and old @toll - rival >= 3 {
      @reason is :undercut and @toll == old @toll - 1
    } else if old @toll > @floor {
      @reason is :slow_trade and @toll == old @toll - 1
    } else {
      @reason is :holding_out and @toll == old @toll
    }
  }

  // Paying him sets his floor, which wears down by a coin in every fourth hour after that. If she
  // leaves him alone, only a price war takes his toll below it.
  claim if old @lesson == :she_paid {
    @floor == @toll and @hours_unpaid == 0
  } else {
    @hours_unpaid == (old @hours_unpaid + 1) % 4
  }

  claim if old @lesson is none {
    wear = if old @hours_unpaid % 4 == 3 { 1 } else { 0 }
    worn = max(old @floor - wear, 1)
    if @reason is :free_bridge | :undercut {
      @floor == min(worn, @toll)
    } else {
      @toll >= min(old @toll, @floor) and @floor == worn
    }
  }

  is_paid = @lesson == :she_paid
  @hours_unpaid = if is_paid { 0 } else { (@hours_unpaid + 1) % patience_hours }
  if not is_paid and @hours_unpaid == 0 { @floor = max(@floor - 1, 1) }

  @reason = @next_reason(signs)
  @last_toll = @toll
  @toll = @toll_for(@reason)
  @floor = if is_paid { @toll } else { min(@floor, @toll) }

  @lesson = none
  @takings_last_hour = @takings_this_hour
  @takings_this_hour = 0
}

pub fn Troll.revised(take self, signs: Signs) -> Troll {
  @revise(signs)
  self
}

// Cuts never add up: he ignores a bluff if he would post less without it.
fn Troll.next_reason(self, signs: Signs) -> Reason {
  trade = @reading_of_trade(signs)
  lesson = @lesson else return trade
  if lesson == :she_paid or @toll_for(lesson) <= @toll_for(trade) { lesson } else { trade }
}

fn Troll.reading_of_trade(self, signs: Signs) -> Reason {
  if signs.is_beside_free_bridge { return :free_bridge }
  if @takings_this_hour == 0 or 2 * @takings_this_hour < @takings_last_hour {
    if signs.lowest_cut_price is some(rival) and @toll > rival + war_margin { return :undercut }
    return if @toll > @floor { :slow_trade } else { :holding_out }
  }

  // However good trade is, he won't risk getting far ahead of his rivals.
  is_growing = @takings_this_hour > @takings_last_hour
  if is_growing and @toll <= signs.lowest_toll + 1 { :brisk_trade } else { :steady }
}

fn Troll.toll_for(self, reason: Reason) -> Toll {
  wanted = match reason {
    :she_paid => @toll + @temper.greed
    :she_slipped_by => @toll * 2 / 3
    :she_went_far_round => @toll / 2
    :free_bridge => @toll - 2
    :undercut => @toll - 1
    :brisk_trade => @toll + 1
    :slow_trade => @toll - 1
    :opening | :holding_out | :steady => @toll
  }

  wanted.clamp(1, max_toll)
}

// He hasn't lost track of a peddler who's on one of his banks.
pub spec fn Troll.knows_she_is_on(self, bank: Island) -> Bool {
  if @last_sighting is some(last) { last.bank == bank } else { true }
}

// What he makes of one of her moves. `departure` and `arrival` are none where he can't see her.
pub spec fn has_seen(
  was: Troll,
  now: Troll,
  departure: Sighting?,
  arrival: Sighting?,
  is_new_hour: Bool,
) -> Bool {
  is_paid = now.from_peddler > was.from_peddler
  earlier = if is_paid { none } else { departure else was.last_sighting }
  so_far: Reason? = if is_new_hour { none } else if is_paid { :she_paid } else { was.lesson }
  now.last_sighting == (arrival else earlier)
    and if earlier is some(start)
        and arrival is some(end)
        and start.bank != end.bank
        and end.time.minutes - start.time.minutes <= 180 {
          is_far = end.time.minutes - start.time.minutes >= 60 or so_far == :she_went_far_round
          now.lesson == if is_far { :she_went_far_round } else { :she_slipped_by }
        } else {
          now.lesson == so_far
        }
}

// All that he goes by but his sightings of her.
pub spec fn Troll.without_sightings(self) -> Troll {
  Troll { ..self, last_sighting: none, lesson: none }
}

// He has done nothing but watch and collect, and has counted each coin in this hour's takings.
pub spec fn has_not_revised(was: Troll, now: Troll) -> Bool {
  now.takings_this_hour - was.takings_this_hour == now.takings() - was.takings()
    and now.without_sightings() == Troll {
      ..was.without_sightings(),
      from_peddler: now.from_peddler,
      from_villagers: now.from_villagers,
      takings_this_hour: now.takings_this_hour,
    }
}

// He has revised his toll once, by these signs, the hour's takings and what he knew before, and by
// her paying him if she did.
pub spec fn has_revised_once(was: Troll, now: Troll, signs: Signs) -> Bool {
  at_bell = Troll {
    ..was.without_sightings(),
    lesson: if now.from_peddler > was.from_peddler { :she_paid } else { was.lesson },
    from_peddler: now.from_peddler,
    from_villagers: now.from_villagers,
    takings_this_hour: now.takings_last_hour,
  }

  now.takings_last_hour - was.takings_this_hour == now.takings() - was.takings()
    and now.without_sightings() == at_bell.revised(signs).without_sightings()
}

// If he would have posted less without her bluff, he's just as if he hadn't seen it. Otherwise he
// posts the bluff's toll and says why, and his floor comes down to that toll if it would be above.
pub proof fn deepest_cut_counts(keeper: Troll, bluff: Reason, signs: Signs) {
  require keeper.lesson == bluff and bluff is :she_slipped_by | :she_went_far_round

  spec unfooled = Troll { ..keeper, lesson: none }.revised(signs)
  spec toll = max(if bluff is :she_slipped_by { keeper.toll * 2 / 3 } else { keeper.toll / 2 }, 1)
  claim keeper.revised(signs)
    == if unfooled.toll < toll {
      unfooled
    } else {
      Troll { ..unfooled, toll, reason: bluff, floor: min(toll, unfooled.floor) }
    }
}

// All that can happen to him between two bells.
pub type Event = sees(Sighting) | collects(Payer)

// One troll sees her arrive, and his twin makes nothing of how she got there. Whatever else happens
// to them before the bell, neither the first's toll nor his floor is then higher than his twin's.
pub fn bluffs_never_backfire(
  keeper: Troll,
  arrival: Sighting,
  rest_of_hour: [Event],
  signs: Signs,
) -> Bool {
  claim result

  var fooled = keeper
  fooled.see_peddler(arrival.bank, arrival.time)
  var twin = Troll { ..keeper, last_sighting: arrival }
  for event in rest_of_hour {
    // They differ only in that the first may have seen the longer way round.
    invariant fooled == Troll { ..twin, lesson: fooled.lesson }
    invariant fooled.lesson == twin.lesson
      or fooled.lesson == :she_went_far_round
      or (fooled.lesson == :she_slipped_by and twin.lesson != :she_went_far_round)

    match event {
      :sees(sighting) => {
        fooled.see_peddler(sighting.bank, sighting.time)
        twin.see_peddler(sighting.bank, sighting.time)
      }
      :collects(payer) => {
        _ = fooled.collect(payer)
        _ = twin.collect(payer)
      }
    }
  }

  fooled.revise(signs)
  twin.revise(signs)
  fooled.toll <= twin.toll and fooled.floor <= twin.floor
}
