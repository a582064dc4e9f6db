// The railway's clock. A time is a count of ten-minute ticks since six in the morning.

pub const ticks_an_hour = 6
pub const noon = 36

const opening_minute = 360
const minutes_a_tick = 10

pub fn label(time: Int) -> Text {
  minute = opening_minute + time * minutes_a_tick
  "{minute / 60}:{(minute % 60).zero_pad(2)}"
}

expect label(0) == "6:00"
expect label(-2) == "5:40"
expect label(noon) == "12:00"
