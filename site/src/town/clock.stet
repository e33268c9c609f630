// The world's time, which moves in whole ticks.

pub type Tick = Int

pub const second: Tick = 20

pub fn seconds(time: Tick) -> F32 { F32(time) / F32(second) }

pub fn ticks(time: F32) -> Tick { max((time * F32(second)).to_int_clamped(), 0) }

// The time of day, on which a second of ours is a minute. Work starts before dawn.
pub fn time_of_day(time: Tick) -> Text {
  minutes = 2 * 60 + time / second
  "{(minutes / 60 % 24).zero_pad(2)}:{(minutes % 60).zero_pad(2)}"
}

expect time_of_day(65 * second) == "03:05"
expect time_of_day(22 * 60 * second) == "00:00"
