// Settings, logs and days that several modules' tests share.

import ./days { Day }
import ./fit { Estimate, Measurement }
import ./readings { Sample }
import ./sensors { Sensor }
import ./settings { Settings }
import ./stretches { Stretch }
import ./verdict { Verdict }
import ./village { new_year }

pub const usual = Settings { healthy_leak: 3.0, healthy_cooling: 2.2 }

// README.md asks for a tolerance that's above the probe's rounding.
pub const coarse = Settings { ..usual, temperature_tolerance: 0.6 }

// The limits are a leak of 6 and a cooling strength of 1.5.
pub const round_limits = Settings {
  healthy_leak: 4.0,
  healthy_cooling: 2.0,
  min_cooling_ratio: 0.75,
}

// The exact solution for 200 liters in air at 32 C, with a leak of 4 and a cooling strength of 2.
// The compressor draws 600 W for the first hour of three.
pub fn exact_curve() -> List<Sample> {
  decay = -4.0 / (30_000.0 + 200.0 * 4048.0)
  limit = 32.0 - 2.0 * 600.0 / 4.0
  coldest = limit + (10.0 - limit) * (decay * 3600.0).exp()
  List.filled_by(180, minute => {
    seconds = F64(60 * minute)
    (tank, watts) = if minute < 60 {
      (limit + (10.0 - limit) * (decay * seconds).exp(), 600.0)
    } else {
      (32.0 + (coldest - 32.0) * (decay * (seconds - 3600.0)).exp(), 0.0)
    }

    Sample { time: 60 * minute, tank, air: 32.0, liters: 200.0, watts }
  })
}

// Samples that are 15 minutes apart, in which nothing changes.
pub fn still(count: Size) -> List<Sample> {
  List.filled_by(count, i => Sample {
    time: 900 * i,
    tank: 4.0,
    air: 30.0,
    liters: 100.0,
    watts: 0.0,
  })
}

// A log from midnight through `last_hour`, in which the tank and the air only flicker, and the
// compressor runs through 01:30.
pub fn flickering_log(step_minutes: Int, last_hour: Int) -> List<Sample> {
  List.filled_by(60 * last_hour / step_minutes + 1, i => Sample {
    time: new_year + 60 * step_minutes * i,
    tank: if i % 2 == 0 { 4.0 } else { 4.01 },
    air: if i % 2 == 0 { 30.0 } else { 30.3 },
    liters: 100.0,
    watts: if step_minutes * i <= 90 { 700.0 } else { 0.0 },
  })
}

pub fn quiet(first: Size, end: Size) -> Stretch { Stretch { first, end, activity: :quiet } }

// The sensor that's found stuck, if the samples from the time `from` up to `to` are one day's.
pub fn stuck_in(samples: [Sample], from: Int = 0, to: Int = Int.max_value()) -> Sensor? {
  all = stretches.cut(samples, usual)
  own = all.filter(stretch => from <= samples[stretch.first].time < to)
  readable = samples.filter(sample => from <= sample.time < to and sample.is_readable())
  sensors.find_stuck(samples, all, own, readable, usual)
}

// An estimate whose ranges reach 0.5 either side of its leak, and 0.25 of its cooling strength.
pub fn roughly(leak: F64, cooling: F64) -> Estimate {
  Estimate {
    leak: Measurement { value: leak, low: leak - 0.5, high: leak + 0.5 },
    cooling: Measurement { value: cooling, low: cooling - 0.25, high: cooling + 0.25 },
    misfit: 0.05,
  }
}

// A day with 12 quiet hours.
pub fn day_with(
  verdict: Verdict,
  leak: F64 = 3.0,
  cooling: F64 = 2.2,
  warm_seconds: Int = 0,
) -> Day {
  Day {
    start: 0,
    first_stretch: 0,
    end_stretch: 0,
    on_seconds: 6 * 3600,
    off_seconds: 6 * 3600,
    estimate: roughly(leak, cooling),
    verdict,
    quiet_seconds: 12 * 3600,
    warm_seconds,
    is_tank_probe_stuck: verdict == :undetermined(:stuck_tank_probe),
  }
}
