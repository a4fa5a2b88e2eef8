// The marsh's time. Only daylight counts, so the minute after dusk is the next dawn.

pub const market_days = 10
pub const hours_per_day = 10
const dawn_hour = 8

// The cycle is an hour longer than the day, so low water comes an hour later each day.
const tide_hours = hours_per_day + 1

// Counted from the first dawn.
pub data Time { minutes: Size = 0 }

pub fn Time.hour(self) -> Size { @minutes / 60 }

// The first day is 0.
pub fn Time.day(self) -> Size { @hour() / hours_per_day }

pub fn Time.is_past_last_day(self) -> Bool { @day() >= market_days }

pub fn Time.after(self, minutes: Size) -> Time { Time { minutes: @minutes + minutes } }

pub fn Time.minutes_to_bell(self) -> Size { 60 - @minutes % 60 }

pub fn Time.is_low_water(self) -> Bool { @hour() % tide_hours is 1..=4 }

// Returns when the fords next open, or close if they're open.
pub fn Time.turn_of_tide(self) -> Time {
  var turn = @after(@minutes_to_bell())
  while turn.is_low_water() == @is_low_water() { turn = turn.after(60) }
  turn
}

pub fn Time.clock_face(self) -> Text {
  "{dawn_hour + @hour() % hours_per_day}:{(@minutes % 60).zero_pad(2)}"
}
