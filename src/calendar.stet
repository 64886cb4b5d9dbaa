// How ticks relate to the bird's days and to the player's seconds.

pub const ticks_per_second = 10
const ticks_per_day = 600

// A flight starts at 8 in the morning.
const start_minute = 8 * 60
const minutes_per_day = 24 * 60

fn minutes(ticks: Size) -> Int { ticks * minutes_per_day / ticks_per_day }

// Returns the hours since midnight.
pub fn hour_at(tick: Size) -> F64 { F64((start_minute + minutes(tick)) % minutes_per_day) / 60.0 }

pub fn day_and_hour(tick: Size) -> Text {
  minute = start_minute + minutes(tick)
  "day {minute / minutes_per_day + 1}, {(minute % minutes_per_day / 60).zero_pad(2)}:00"
}

// Returns how long this many ticks last for the bird, in its two largest units.
pub fn span(ticks: Size) -> Text {
  hours = minutes(ticks) / 60
  if hours < 24 { return "{hours} h {minutes(ticks) % 60} min" }
  "{(hours / 24).with_noun("day", "days")} {hours % 24} h"
}

expect span(0) == "0 h 0 min" and span(30) == "1 h 12 min" and span(1250) == "2 days 2 h"
expect day_and_hour(0) == "day 1, 08:00" and day_and_hour(425) == "day 2, 01:00"
expect hour_at(0) == 8.0 and hour_at(100) == 12.0 and hour_at(400) == 0.0
