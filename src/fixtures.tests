// Settings, logs and days that several modules' tests share.

import ./readings { Sample }
import ./settings { Settings }

pub const usual = Settings { healthy_leak: 3.0, healthy_cooling: 2.2 }

// The exact solution for 200 liters in air at 32 C, with a leak of 4 and a cooling strength of 2.
// The compressor draws 600 W for the first hour of three.
pub fn exact_curve() -> List<Sample> {
  decay = -4.0 / (30_000.0 + 200.0 * 4048.0)
  limit = 32.0 - 2.0 * 600.0 / 4.0
  coldest = limit + (10.0 - limit) * (decay * 3600.0).exp()
  List.filled_by(180, minute => {
    seconds = F64(60 * minute)
    (tank, watts) = if minute < 60 {
      (limit + (10.0 - limit) * (decay * seconds).exp(), 600.0)
    } else {
      (32.0 + (coldest - 32.0) * (decay * (seconds - 3600.0)).exp(), 0.0)
    }

    Sample { time: 60 * minute, tank, air: 32.0, liters: 200.0, watts }
  })
}
