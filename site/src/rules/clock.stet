// The time of day. A season's time is the number of steps since midnight on its first day.
import math { pi }
import ./units { steps_per_day, steps_per_hour }

// The gardener comes out at seven.
pub const morning = 7 * steps_per_hour

// These are long summer days.
const sunrise: F32 = 4.5
const hours_of_sun: F32 = 17

// The first day is day 1.
pub fn day(time: Int) -> Int { time / steps_per_day + 1 }

// The first time from this one on that's seven in the morning.
pub fn next_morning(time: Int) -> Int {
  claim time <= result < time + steps_per_day and result.floor_mod(steps_per_day) == morning

  time + (morning - time).floor_mod(steps_per_day)
}

pub fn hour(time: Int) -> F32 { F32(time % steps_per_day) / steps_per_hour }

pub fn describe_to_the_minute(time: Int) -> Text {
  (hours, minutes) = (time % steps_per_day / steps_per_hour, time % steps_per_hour)
  "Day {day(time)}, {hours.zero_pad(2)}:{minutes.zero_pad(2)}"
}

pub fn describe(time: Int) -> Text { describe_to_the_minute(time - time % steps_per_hour) }

// How far the sun has gone, from 0.0 at sunrise to 1.0 at sunset. At night it's outside that range.
pub fn sun_progress(time: Int) -> F32 { (hour(time) - sunrise) / hours_of_sun }

// How thirsty the air is, compared with the day's average.
pub fn drying_power(time: Int) -> F32 { 0.1 + 2 * max((sun_progress(time) * F32(pi)).sin(), 0) }

expect describe(morning) == "Day 1, 07:00" and describe(2 * steps_per_day - 1) == "Day 2, 23:00"
expect describe_to_the_minute(steps_per_day + morning + 5) == "Day 2, 07:05"
expect [0, 420, 421, 1860].map(next_morning) == [420, 420, 1860, 1860]

test "the air is thirstiest at one in the afternoon, and its average is 1" {
  expect drying_power(13 * steps_per_hour).is_near(2.1, 0.001) and drying_power(0) == 0.1
  day_total = List.filled_by(steps_per_day, time => drying_power(time)).sum()
  expect (day_total / steps_per_day).is_near(1, 0.01)
}
