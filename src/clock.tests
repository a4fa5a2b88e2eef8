test "dusk runs into the next dawn" {
  dusk = Time { minutes: 580 }
  expect dusk.day() == 0 and dusk.clock_face() == "17:40" and dusk.minutes_to_bell() == 20
  expect dusk.after(20).day() == 1 and dusk.after(20).clock_face() == "8:00"
}

test "low water lasts four hours, and comes an hour later each day" {
  ebb = Time {}.turn_of_tide()
  flood = ebb.turn_of_tide()
  expect ebb.is_low_water() and ebb.clock_face() == "9:00"
  expect not flood.is_low_water() and flood.clock_face() == "13:00"
  expect flood.turn_of_tide().day() == 1 and flood.turn_of_tide().clock_face() == "10:00"
}

expect not Time { minutes: 5999 }.is_past_last_day()
expect Time { minutes: 6000 }.is_past_last_day()
