// Local days, which are numbered from 1 January 1970.

import ./readings { Time }
import ./settings { Settings }

pub const seconds_per_day = 86_400

// Every Time is in one of these days, in every time zone.
pub type DayNumber = Int where -1 <= it <= 2_932_897

pub fn day_of(time: Time, settings: Settings) -> DayNumber {
  // The time is within that day, on the local clock.
  claim result * 86_400 <= time + settings.utc_offset_seconds < (result + 1) * 86_400

  (time + settings.utc_offset_seconds).floor_div(seconds_per_day)
}

// The day's local midnight, in seconds since 1970 in UTC.
pub fn start_of(day: DayNumber, settings: Settings) -> Int {
  day * seconds_per_day - settings.utc_offset_seconds
}

test "an Indian day begins at 18:30 UTC" {
  india = Settings { healthy_leak: 3.0, healthy_cooling: 2.2 }
  expect day_of(66_599, india) == 0 and day_of(66_600, india) == 1
  expect start_of(1, india) == 66_600
  expect day_of(0, Settings { ..india, utc_offset_seconds: -1 }) == -1
}
