// Settings, logs and days that several modules' tests share.

import ./readings { Sample }
import ./sensors { Sensor }
import ./settings { Settings }
import ./stretches { Stretch }

pub const usual = Settings { healthy_leak: 3.0, healthy_cooling: 2.2 }

// The exact solution for 200 liters in air at 32 C, with a leak of 4 and a cooling strength of 2.
// The compressor draws 600 W for the first hour of three.
pub fn exact_curve() -> List<Sample> {
  decay = -4.0 / (30_000.0 + 200.0 * 4048.0)
  limit = 32.0 - 2.0 * 600.0 / 4.0
  coldest = limit + (10.0 - limit) * (decay * 3600.0).exp()
  List.filled_by(180, minute => {
    seconds = F64(60 * minute)
    (tank, watts) = if minute < 60 {
      (limit + (10.0 - limit) * (decay * seconds).exp(), 600.0)
    } else {
      (32.0 + (coldest - 32.0) * (decay * (seconds - 3600.0)).exp(), 0.0)
    }

    Sample { time: 60 * minute, tank, air: 32.0, liters: 200.0, watts }
  })
}

// Samples that are 15 minutes apart, in which nothing changes.
pub fn still(count: Size) -> List<Sample> {
  List.filled_by(count, i => Sample {
    time: 900 * i,
    tank: 4.0,
    air: 30.0,
    liters: 100.0,
    watts: 0.0,
  })
}

pub fn quiet(first: Size, end: Size) -> Stretch { Stretch { first, end, activity: :quiet } }

// The sensor that's found stuck, if the samples from the time `from` up to `to` are one day's.
pub fn stuck_in(samples: [Sample], from: Int = 0, to: Int = Int.max_value()) -> Sensor? {
  all = stretches.cut(samples, usual)
  own = all.filter(stretch => from <= samples[stretch.first].time < to)
  readable = samples.filter(sample => from <= sample.time < to and sample.is_readable())
  sensors.find_stuck(samples, all, own, readable, usual)
}
